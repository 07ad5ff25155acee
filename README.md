# Banquet department sheets

This command turns a hotel's event orders for one day into a timed sheet for each of five
departments: the **kitchen**, the **bar**, the **setup** crew, the **linen** room and the **service**
staff. It compares each function's setup with the one before, to see what stays in the room and what
must be moved. If a room is late, its doors, meal and bar are held until it's ready. A sixth sheet
tells the **manager** of shortages and tight turnovers.

## Running it
The program reads one file that describes the hotel, and one with the day's orders. From the top of
this project, these commands build it and print the manager's sheet for a seminar and a wedding:

    stet build
    tmp/main example/hotel.json example/orders.json --sheet manager

The second command prints this:

    MANAGER SHEET: Harbour Hotel, Saturday 2027-06-12
    =================================================

    Shortages
    ---------
    17:36  Short of ivory napkins by 6: 186 needed at 17:36, and the hotel has 180
             186  Wedding dinner (Grand Ballroom)
    19:40  No gluten-free Dessert on the menu for Wedding dinner (Grand Ballroom): 5 guests

    Tight turnovers
    ---------------
    18:00  Wedding dinner (Grand Ballroom) is ready at 17:36: 24 minutes to spare
             Follows Surveyors' seminar (Grand Ballroom A+B), which ends at 13:30
             Follows Wedding ceremony (Grand Ballroom B+C), which ends at 16:30
             The crew can start at 16:30, and needs 66 minutes

    Functions
    ---------
    09:00 to 13:30    Surveyors' seminar  Grand Ballroom A+B  90 guests
    15:30 to 16:30    Wedding ceremony    Grand Ballroom B+C  180 guests
    16:30 to 18:00    Wedding drinks      Garden Room         170 guests
    18:00 to 00:30+1  Wedding dinner      Grand Ballroom      180 guests

You can repeat `--sheet` with any of `kitchen`, `bar`, `setup`, `linen`, `service` and `manager`.
Without it, you get [all six sheets](example/sheets.txt).

The setup crew has up to four jobs for each function. Beforehand it **takes out** the furniture that
the function can't use, and **sets** the room. Afterwards it **divides** a ballroom by closing walls,
and **clears** the sections that aren't used again. This is one job from the example's setup sheet:

    14:34    Set Grand Ballroom B+C for Wedding ceremony: theatre, 180 guests (by 15:00)
               Open the wall between B and C
                               Found  Out  Stays   In  Total  in B  in C
               trestle tables     21   21      0    0      0     0     0
               chairs             53    0     53  127    180   100    80
               stage decks         0    0      0    4      4     4     0
               lecterns            0    0      0    1      1     1     0

A room is *due* at the hotel's margin before its function starts, or at its `ready_by` if that's
earlier. A room that's ready after it's due is a *tight turnover*.

### Planning for the porters that you have
At the *usual times*, each job has a crew of its own, and the manager is told if that takes more
porters than the hotel has. This command moves the jobs to suit the crews that its porters make up:

    tmp/main example/hotel.json example/orders.json --crews

The setup sheet then names a crew for each job and gives each crew its own list, and the other sheets
follow the new times. A hotel with too few porters for one crew is refused.

### Limits
- **One day's work is never checked against another day's guests.** An early set can send the crew
  into a room during the last night's party, and neither day's sheets warn of it.
- **A room that's late for want of porters is a tight turnover only with `--crews`.** Without it, the
  manager is only told of a shortage of porters.
- **`--crews` doesn't always find the best plan.** If the work between functions has to move, a room
  can be late even though the crews could have had it ready in time.

### Exit codes
The program writes no files. It exits with one of these codes:

| Code | Meaning |
|-|-|
| 0 | The sheets were printed, even if they list shortages or tight turnovers |
| 1 | There's a mistake in a file, such as a double booking, and no sheet is printed |
| 2 | The command line is wrong, or a file can't be read |
| 3 | The output can't be written |

## The two files
Both are JSON, and the quickest start is to copy those in [example/](example). A field that isn't
listed here is refused. Fields marked ? can be left out.

| The hotel | |
|-|-|
| `name` | |
| `rooms` | Each has a `name`, and either an `area` in m² or `sections`. Sections have a `name` and an `area`, and are listed from one end of the ballroom to the other |
| `menus`? | Each has a `name` and `courses`. A course has a `name`, a `dish`, `special`? (the dish for each diet), `prep_minutes`? (60) and the `minutes`? that it lasts (30) |
| `furniture` | How many it has of `round_table`, `trestle_table`, `cocktail_table`, `chair`, `bar_counter`, `stage_deck`, `dance_floor_panel` and `lectern` |
| `linen`? | For each colour, how many of `round_cloth`, `trestle_cloth`, `cocktail_cloth` and `napkin` |
| `cellar`? | Bottles of `soft`, `beer`, `wine` and `spirits` |
| `staff` | How many `porters`, `servers` and `bartenders` |
| `crew_size`? | How many porters work on each job (2) |
| `margin_minutes`? | How long before its start a room should be ready (30). A turnover that leaves less is tight |

The orders have a `date` and a list of `functions`.

| A function | |
|-|-|
| `name`, `guests` | |
| `room`, `sections`? | Sections have to be side by side. Without any, it books the whole room |
| `start`, `end` | As in `18:30`, or `01:00+1` for after midnight |
| `ready_by`? | A time to have the room set by, such as for a florist. It can't be after the `start`, or 24 hours or more before it, and one inside the hotel's margin moves nothing. The setup sheet says `Wanted by 14:00` under the job, and a room that misses it is a tight turnover |
| `seating` | `rounds` (10 to a table), `cabaret` (6), `classroom` (3), `boardroom` (4), `theatre` (chairs only) or `reception` (standing, 8 to a cocktail table) |
| `extras`? | More furniture, counted as the hotel's is |
| `linen`? | A colour (`white`) |
| `meal`? | A `menu`, a `style` (`plated`, `family`, `buffet` or `passed`), the time to `serve`, `spares`? and `special`? (how many guests are on each diet) |
| `bar`? | A `package` (`soft`, `beer_and_wine` or `full`), and times to `open`? and `close`? (the function's own) |

[NOTES.md](NOTES.md) has the other house rules that the sheets follow.

## What's proved
`stet prove` proves these rules of the day's plan, from which the sheets are printed. They hold with
or without `--crews`, unless they say which. The times are the planned ones, which assume that the
furniture is in stock and, without `--crews`, that there are porters enough.

**Orders**
- The plan has every function that was ordered and no others, each with its name, hours, `ready_by`,
  guests, seating, linen colour and bar.
- A function takes just the sections that it names, or all of its room if it names none. No section
  holds two functions at once.
- No function's `ready_by` is 24 hours or more before its start.

**Meals, furniture and linen**
- A meal has each of its menu's courses once. A course's standard and special portions add up to the
  guests plus the spares.
- Each diet gets the number of portions that was ordered, of the menu's dish for that diet. If the
  menu has none, they're marked as having no dish.
- A function has exactly the furniture that its seating, buffet, bar and extras call for, so every
  guest has a place. It has a cloth for each table and, with a meal, a napkin for each guest and spare.
- All of that furniture is shared among its sections. Only the last section can get more stage,
  lecterns, dance floor and bars than its floor holds.

**Changing a room**
- For each kind of furniture, what was left in the room, plus what comes in, minus what goes out,
  equals the next setup. Nothing goes out that isn't there, or only to come back.
- After a function, the crew empties just the sections that aren't used again.
- Every job with something to carry in or out, or a wall to move, is given some time.
- The crew starts on a room only when every earlier function in its sections is over and any
  dividing after it is finished. It divides or clears a room only when its own function is over.
- The crew only moves a wall if the function has the sections on both sides of it.

**When a room is ready**
- If a function is the first of the day in all of its sections, its room is ready by the time it's due.
- Without `--crews`, no room is ready before it's due. One is ready later only if the crew starts as
  soon as an earlier function gives it up, and never pauses.
- The manager's tight turnovers have an entry at the start of each function whose room is ready after
  it's due, and no others.

**When a room is late**
- The doors open at the function's start, or when its room is ready if that's later.
- The meal is held just long enough for the guests to keep the time that the order gave them between
  the start and the meal, up to 15 minutes of it.
- A function is over at its ordered end, or later if its doors open or its meal is cleared after that.
- The service sheet has the doors, each course, the clearing and seeing the guests out at those times.
  So none comes before the room is ready, or after the guests have gone.
- A bar isn't stocked, opened or closed until its room is ready and every earlier function there is
  over. It's held no longer than that, and its bartenders are on duty until it closes.

**With `--crews`**
- The number of crews is the porters divided by the crew size, rounded down. Every job keeps its
  contents and its length, and is done once, by one of those crews. No crew has two jobs at once.
- If the crews can already do the day at the usual times, no time changes.
- If they can do just the work between functions at its usual times, no room is ready later than
  without `--crews`. That work is the take-outs and sets of functions that follow another, and the
  divides that they wait for.

**Counting a shortage**
- Given a stock, and when it goes out and comes back, a shortage is found at exactly the minutes when
  too much is out, with its true peak.
- Given what each function uses and when, borrowing is only taken to cure a shortage if the functions
  never use more than the stock while it lasts. When it's taken to fall short, they do use more at
  the minute that's given, and the amount is the true one.

## What's only tested
No proof covers the things in this list, but `stet test --scripts` tests them.
- **Reading and printing:** reading the command line and the two files, never refusing good orders,
  giving every sheet the same plan, and wording and ordering its lines.
- **The kitchen, service and bar:** the courses' times before any hold, the kitchen's times, and the
  numbers of servers, bartenders and bottles.
- **The setup:** how long each job takes, that the right walls are moved, and which section each
  piece of furniture goes in.
- **Early rooms:** that a `ready_by` changes no job's contents or length.
- **`--crews`:** that jobs which have to move follow the three rounds in NOTES.md, and which free crew
  gets each job.
- **Shortages:** the stock, amounts and times that are counted, that every shortage reaches the
  manager's sheet, that the sheet offers borrowing just when it cures one, and that it otherwise
  names the worst minute.
- **The rest of the manager's sheet:** what each tight turnover says, and the lists of crowded rooms,
  overfilled sections and missing dishes.

### Where the tests are
A module's own tests are beside it. Among them, src/rebooking.tests compares the times for `--crews`
with a slow model of the three rounds, and src/setups.tests and src/sheets/manager.tests share out
furniture in generated ballrooms. The other tests are in [src/tests/](src/tests) and [test/](test).
- **src/tests/whole_sheets/** has examples by subject, each with its sheets written out. They start
  from the example's hotel, and use the helpers in src/tests/samples.tests.
- **src/tests/readback/** prints the sheets for generated days and reads the text back. It compares
  the kitchen, service, bar and linen sheets with the orders, carries out the setup sheet in a model
  of the rooms, and follows the guests from the doors until they're seen out. It expects the manager
  to hear of just what the other five sheets would meet, and tries each offer of borrowing minute by
  minute. It also compares each day with the same day without any `ready_by`.
- **src/tests/walkthrough.tests** carries out the plan itself, in a model of the rooms and the store.
- **src/tests/scenes.tests** generates the days. They vary the orders, the crew and the margin, in one
  small hotel with a ballroom of three sections, another room and two menus. Each is tried without
  `--crews`, and with it for one to three crews.
- **test/** runs the built program on the example, on 10,000 functions, which takes about a second,
  and on the largest numbers allowed.

## What's checked at run time
The limits on names, numbers, times and rooms are checked as the files are read, and so are the rules
that a meal's ordered times are within its function's, and that a `ready_by` isn't after its start.
Indexes and overflow are checked where they aren't proved, so it isn't proved that the program never
stops with a panic.
