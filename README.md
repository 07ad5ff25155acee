# Banquet department sheets

Expands a day's event orders into a timed sheet for the **kitchen**, **bar**, **setup** crew,
**linen** room and **service** staff. It compares consecutive setups to see what stays in each room
and what must be moved. If a room is late, its doors, meal and bar are held until it's ready. The
**manager** gets a list of shortages and tight turnovers.

    stet build
    tmp/main example/hotel.json example/orders.json
    tmp/main example/hotel.json example/orders.json --sheet kitchen --sheet manager
    tmp/main example/hotel.json example/orders.json --crews

The first run prints [all six sheets](example/sheets.txt) for a seminar and a wedding. Part of the
setup sheet reads:

    14:34    Set Grand Ballroom B+C for Wedding ceremony: theatre, 180 guests (by 15:00)
               Open the wall between B and C
                               Found  Out  Stays   In  Total  in B  in C
               trestle tables     21   21      0    0      0     0     0
               chairs             53    0     53  127    180   100    80

Usually each setup job has a crew of its own, and the manager is told if that takes more porters than
the hotel has. With `--crews`, the jobs are moved to suit the crews that its porters make up. The
setup sheet then names a crew for each job and gives each crew its own list, and the other sheets
follow the new times. A hotel with too few porters for one crew is refused.

Two limits:
- **One day's work is never checked against another day's guests.** An early set can send the crew
  into a room during the last night's party, and neither day's sheets warn of it.
- **A room that's late for want of porters is a tight turnover only with `--crews`.** Without it, the
  manager is only told of a shortage of porters.

It exits with 0 when the sheets are printed, even if they list shortages. It exits with 1 for a
mistake in a file, such as a double booking, with 2 for a wrong command line or a file that can't be
read, and with 3 if the output can't be written. It writes no files.

## The two files
Both are JSON, and the quickest start is to copy those in [example/](example). A field that isn't
listed here is refused. Fields marked ? can be left out.

| The hotel | |
|-|-|
| `name` | |
| `rooms` | Each has a `name`, and either an `area` in m² or `sections`. Sections have a `name` and an `area`, and are listed from one end of the ballroom to the other |
| `menus`? | Each has a `name` and `courses`. A course has a `name`, a `dish`, `special`? (the dish for each diet), `prep_minutes`? (60) and the `minutes`? that it lasts (30) |
| `furniture` | How many it has of `round_table`, `trestle_table`, `cocktail_table`, `chair`, `bar_counter`, `stage_deck`, `dance_floor_panel` and `lectern` |
| `linen`? | For each colour, how many of `round_cloth`, `trestle_cloth`, `cocktail_cloth` and `napkin` |
| `cellar`? | Bottles of `soft`, `beer`, `wine` and `spirits` |
| `staff` | How many `porters`, `servers` and `bartenders` |
| `crew_size`? | How many porters work on each job (2) |
| `margin_minutes`? | How long before its start a room should be ready (30). A turnover that leaves less is tight |

The orders have a `date` and a list of `functions`.

| A function | |
|-|-|
| `name`, `guests` | |
| `room`, `sections`? | Sections have to be side by side. Without any, it books the whole room |
| `start`, `end` | As in `18:30`, or `01:00+1` for after midnight |
| `ready_by`? | A time to have the room set by, such as for a florist. It can't be after the `start`, or 24 hours or more before it, and one inside the hotel's margin moves nothing. The setup sheet says `Wanted by 14:00` under the job, and a room that misses it is a tight turnover |
| `seating` | `rounds` (10 to a table), `cabaret` (6), `classroom` (3), `boardroom` (4), `theatre` (chairs only) or `reception` (standing, 8 to a cocktail table) |
| `extras`? | More furniture, counted as the hotel's is |
| `linen`? | A colour (`white`) |
| `meal`? | A `menu`, a `style` (`plated`, `family`, `buffet` or `passed`), the time to `serve`, `spares`? and `special`? (how many guests are on each diet) |
| `bar`? | A `package` (`soft`, `beer_and_wine` or `full`), and times to `open`? and `close`? (the function's own) |

[NOTES.md](NOTES.md) has the house rules that the sheets follow.

## What's proved
These rules are proved of the day's plan, with or without `--crews` unless they say which. They all
share two gaps:
- Reading the command line and the files, giving every sheet the same plan, and wording and ordering
  its lines are only tested.
- The times are the planned ones. They assume that the furniture is in stock and, without `--crews`,
  that there are porters enough. Working out how long each job takes is only tested.

**Orders**
- The plan has every function that was ordered and no others, each with its name, hours, `ready_by`,
  guests, seating, linen colour and bar. That good orders are never refused is only tested.
- A function takes just the sections that it names, or all of its room if it names none. No section
  holds two functions at once.
- No function's `ready_by` is 24 hours or more before its start.

**Meals, furniture and linen**
- A meal has each of its menu's courses once. A course's standard and special portions add up to the
  guests plus the spares.
- Each diet gets the number of portions that was ordered, of the menu's dish for that diet. If the
  menu has none, they're marked as having no dish.
- A function has exactly the furniture that its seating, buffet, bar and extras call for, so every
  guest has a place. It has a cloth for each table and, with a meal, a napkin for each guest and spare.
- All of that furniture is shared among its sections. Only the last section can get more stage,
  lecterns, dance floor and bars than its floor holds. How it's shared is otherwise only tested.

**Changing a room**
- For each kind of furniture, what was left in the room, plus what comes in, minus what goes out,
  equals the next setup. Nothing goes out that isn't there, or only to come back.
- After a function, the crew empties just the sections that aren't used again.
- Every job with something to carry in or out, or a wall to move, is given some time.
- The crew starts on a room only when every earlier function in its sections is over and any
  dividing after it is finished. It divides or clears a room only when its own function is over.
- The crew only moves a wall if the function has the sections on both sides of it. That it moves the
  right ones is only tested.

**When a room is ready**

A room is *due* at the hotel's margin before its function starts, or at its `ready_by` if that's earlier.
- If a function is the first of the day in all of its sections, its room is ready by the time it's due.
- Without `--crews`, no room is ready before it's due. One is ready later only if the crew starts as
  soon as an earlier function gives it up, and never pauses.
- The manager's tight turnovers list just the functions whose rooms are ready after they're due. What
  each entry says is only tested.
- That a `ready_by` changes no job's contents or length is only tested.

**When a room is late**
- The doors open at the function's start, or when its room is ready if that's later.
- The meal is held just long enough for the guests to keep their time between the doors and the meal,
  up to 15 minutes of it. Working out the courses' times before any hold is only tested.
- A function is over at its ordered end, or later if its doors open or its meal is cleared after that.
- The service sheet has the doors, each course, the clearing and seeing the guests out at those times.
  So none comes before the room is ready, or after the guests have gone. The kitchen's times are only
  tested.
- A bar isn't stocked, opened or closed until its room is ready and every earlier function there is
  over. It's held no longer than that, and its bartenders are on duty until it closes.

**With `--crews`**
- The hotel has as many crews as its porters make up. Every job keeps its contents and its length, and
  is done once, by one of those crews. No crew has two jobs at once.
- If the crews can already do the day as it's planned without `--crews`, no time changes.
- If they can do just the work between functions at its usual times, no room is ready later than
  without `--crews`. That work is the take-outs and sets of functions that follow another, and the
  divides that they wait for.
- Otherwise, where the jobs go is only tested. They follow the three rounds in NOTES.md. If the work
  between functions has to move, those can leave a room late even when the crews could have had it
  ready in time.
- Which free crew gets each job is only tested.

**Shortages**
- Only the counting is proved. Given a stock, and when it goes out and comes back, a shortage is found
  at exactly the minutes when too much is out, with its true peak.
- Given what each function uses and when, it's known whether borrowing can cure a shortage: either the
  functions never use more than the stock while it lasts, or a minute is found at which they do, with
  the true amount. That it's the right minute, and that the sheet only offers borrowing when it
  cures, are only tested.
- So is the rest: the stock, amounts and times that are counted, that every shortage reaches the
  manager's sheet, and the lists of crowded rooms, overfilled sections and missing dishes.

## What's only tested
Besides examples, the tests in [src/tests/readback/](src/tests/readback) print the sheets for generated days and
read the text back. The days vary the orders, the crew and the margin, in one small hotel with a
ballroom of three sections, another room and two menus. Each day is printed without `--crews`, and
again with it for one to three crews.
- The kitchen and service sheets are compared with the orders and the time that each room is ready,
  line for line: portions, diets, serving times and servers. So are the bar's bottles, counters and
  bartenders. The servers' dishes are also compared with the kitchen's.
- The guests are followed from the doors until they're seen out. They never meet the crew or another
  function, and they're there for all of their meal and their bar.
- The setup sheet is carried out in a model of the rooms, which checks the furniture, the walls, each
  job's start and length, and that the rooms end the day empty. With `--crews` it only checks that
  a job doesn't start too soon. Each job's crew and each crew's list are checked too.
- Each day is compared with the same day without any `ready_by`. Its jobs have the same contents and
  lengths. Without `--crews` no job but a set moves, the kitchen and service sheets are the same, and
  so are the turnovers that miss the margin, apart from the line for a missed `ready_by`.
- The linen sheet is compared with the tables on the setup sheet.
- The manager's shortages and tight turnovers are compared with what the other five sheets would
  meet, in a hotel with just enough or too little furniture, linen, drink and staff. Space and
  missing dishes are checked with them. Each offer of borrowing is tried, minute by minute.

src/tests/walkthrough.tests follows the plan and the printed bar sheet's times through the same kind of
day, and src/rebooking.tests compares the times for `--crews` with a slow model of the three rounds.
In generated ballrooms, src/setups.tests checks each section's share of the furniture, and
src/sheets/manager.tests that the manager hears of each section that's given more than it holds.
A script runs 10,000 functions, which takes about a second, and the largest numbers allowed, with and
without `--crews` and `ready_by`.

## What's checked at run time
The limits on names, numbers, times and rooms are checked as the files are read, and so are the rules
that a meal's ordered times are within its function's, and that a `ready_by` isn't after its start.
Indexes and overflow are checked where they aren't proved, so it isn't proved that the program never
stops with a panic.
