# Notes

## Rules that must always hold
1. Standard and special meals add up exactly to the guest count plus the stated spares.
2. A guest on a special diet is never given the standard dish just because the menu is silent.
3. Furniture left in a room, plus what comes in, minus what goes out, equals the next setup.
4. Booking a whole ballroom occupies all of its sections, and no section holds two functions at once.
5. Every guest has a place, and every table has a cloth.
6. No section but a function's last is given more stage, lecterns, dance floor and bars than its
   floor holds.
7. The crew is never sent to move furniture or a wall in a room until its guests are seen out, and
   they're never seen out before their meal is cleared.
8. No doors open, no course is served and the bar sheet sends nobody in until the room is set for
   that function and every earlier one has left its sections. Nothing is held longer than that and
   the rules for late rooms need.
9. Asking for a room early changes nothing about what's set in it, or how long any job takes.
10. The manager hears of every shortage that following the sheets would meet, every section that's
    given more than it holds and every room that's ready after it's due, and of no others.
11. Furniture is never offered for borrowing in a shortage that borrowing can't cure.
12. With `--crews`, every job is done whole by exactly one crew that the hotel has, and no crew has
    two jobs at once. All the rules above hold with it too.
13. With `--crews`, a day that the crews can already do keeps all its times. If they can do just the
    work between functions at its usual times, no room is ready later than without `--crews`.

## Other rules
The figures below are the house standards. They're fixed in the code, apart from those that README.md
lists in the hotel file.

**Orders**
- Names, colours and diets have to match exactly, case included. No number may be above a billion.
- A name can't have a tab, a line break, or an invisible mark that sets the direction of its text.
- A field, a diet or a kind of furniture that's listed twice in one object is a mistake.
- Only the first mistake is reported. A meal or a bar outside its function's hours is a mistake, and
  so are more special meals than guests, and a plated or family meal without seats at tables.
- One function may start at the minute that another ends, which makes a tight turnover.
- A time on the evening before the day is printed as `23:30-1`. No time in the orders can be on that
  evening, not even a `ready_by`.

**Kitchen and service**
- A special meal replaces a standard one, and spares are standard meals. If that leaves no standard
  meals, no sheet names the standard dish.
- A course has to name a dish for each diet, even if it's the standard dish. Otherwise the sheets say
  NO DISH ON THE MENU, and the manager is told.
- Courses follow one another from the time to serve. A buffet puts them all out then, and stays for
  their total minutes.
- The kitchen sends a course 10 minutes before it's served, 20 for a buffet and 5 if it's passed.
- There's a server for every 16 guests if plated, 20 if family, 25 if passed, 30 at a buffet and 100
  with no meal. Servers and bartenders are on duty from 30 minutes before they're due to begin.

**Late rooms**
- All of a held meal moves by the same minutes: each course, the kitchen's starting and sending of
  it, the clearing, and the manager's line for a missing dish.
- Guests are seen out and linen is collected when the function is over, even if the crew comes later.
- Servers are briefed as ordered, and stay on duty until the function is over.
- A kitchen, service or bar line that moved ends with its usual time, as in `(held from 15:50)`.
  Lines are listed by their new times. Those at the same minute go in the order of their functions
  (by start, and then as in the orders file), and within a function in the order of its steps.
- Mistakes in the orders, double bookings included, go by the ordered hours. So do the list of
  functions, and the times at which a tight turnover or a shortage of space is listed.

**Early rooms**
- A set's `Wanted by` line comes before its walls and its table, and is there even if that time moves
  nothing or is missed. The crews' own lists don't have it.
- An early room brings nothing before its usual time: not the doors, the meal, the bar or the staff's
  hours.

**Bar and linen**
- A guest has two drinks in the first hour, and one in each hour after. Beer and wine is 25% soft
  drinks, 30% beer and 45% wine. A full bar is 25%, 20% and 30%, and 25% spirits.
- A bottle holds 4 soft drinks, 1 beer, 5 glasses of wine or 16 of spirits.
- There's a bartender for every 75 guests, and a counter for every two bartenders.
- A bar is usually stocked 30 minutes before its ordered opening. Each of its three lines (stock,
  open and close) is at the later of its usual time and the time that its room is ready.
- Bottles follow the hours that were ordered, even if the bar is held. Bartenders come on duty, and
  drink leaves the cellar, 30 minutes before the ordered opening. Duty ends when the bar really
  closes.
- Linen is laid when the room is ready. Every function has fresh cloths, and neither linen nor drink
  is used twice in a day.

**Setup**
- Every room begins and ends the day empty, with its walls closed.
- A buffet has three trestle tables for every 75 guests.
- Each of a function's sections in turn, from its first, takes as many whole pieces as still fit its
  floor: stage decks, then lecterns, then dance floor panels, then bar counters. Its last section
  takes whatever remains.
- Each kind of table is shared out by the floor that this leaves in each section, which is never
  below nothing. What doesn't divide evenly goes in the later sections that have some. If none has
  any left, the tables and chairs go in the last.
- Chairs follow the seating's own tables. Those that it has no seats for are shared out by the floor.
- When a function is over, the crew closes the walls that no next function wants open, and then
  clears the sections that aren't used again.
- At the usual times, what a function can't use goes out once all of its sections are free. The rest
  is set so as to finish when the room is due, or as soon after as it can. A late room delays those
  that follow it.
- A wall takes 10 minutes. Other work is shared by the crew, at the seconds for each piece in
  src/furniture.stet. A piece that stays takes a little time too, to put in its new spot.

**The manager's sheet**
- The hotel has none of what its file doesn't list, and no job is moved to suit the stock. A shortage
  goes by the times on the other sheets, and says who has the stock at its peak.
- Furniture is in use from the start of its function's set until that function is over. Any that's
  idle at a shortage's peak `could be borrowed`, unless more is in use than the hotel owns at some
  minute of that shortage. Then the lines under the heading are like `Even with borrowing, short by
  70: 390 in use at 12:25`, for the first minute at which the most is in use, and the functions that
  are using it then. A shortage with nothing idle at its peak has neither line.
- A guest or a chair needs 0.7 m², and other furniture what src/setups.stet gives. A setup that
  needs more than its sections have between them is a shortage of space, and has only that line.
- Otherwise each section whose own share doesn't fit has a line at the same place, in section order,
  like `Short of space for Lunch (Grand Ballroom) in B: 27 m² needed, and the section has 15`. That
  counts its chairs and other furniture, rounded up to a whole m², and no standing guests.
- The lines under a tight turnover come in this order:
  1. If its `ready_by` is missed, a line like `Wanted by 14:00, and misses that by 196 minutes`.
     Ready at that very minute isn't a miss.
  2. When each function that it follows is over.
  3. `The crew can start at`, with the start of its take-out, or of its set if nothing goes out, and
     `needs`, with those two jobs' minutes without any waiting.
  4. With `--crews`, if the room would be ready sooner at the usual times, a line like `With enough
     crews it would be ready at 12:29`.
  5. If the function is over after its ordered end, a line like `It runs over until 13:30`.

**With `--crews`**
- Too few porters for one crew is a mistake in the hotel file, whichever sheets are asked for and
  whatever is in the orders.
- A job with nothing to do takes no time and no crew. A job fits at a time if, with the others booked
  so far, no minute of it has more jobs than crews.
- If the usual times ever have more jobs at once than crews, all jobs are booked afresh in three
  rounds, with the functions in their usual order.
  1. This books the work between functions: the take-outs and sets of those that follow another, and
     the divides that they wait for. If those jobs alone, at their usual times, never outnumber the
     crews, they go at those times. Otherwise, from the first function to the last, these go at the
     earliest time that fits: any unbooked divides of earlier functions in its sections, in order,
     then its take-out, then its set. A divide waits until its function is over, a take-out for those
     divides, and a set for the take-out. A function that's the first in all its sections is skipped,
     since it's always ready in time.
  2. From the last to the first, each set goes at the latest time that fits and ends by when its room
     is due, however early that is. A set that already ends after its room is due stays.
  3. From the first to the last, each function's take-out, divide and clear go, in turn, at the
     earliest time that fits, booked already or not. A clear waits for its divide.
- Crews are numbered from 1. Going down the setup schedule, each job goes to the crew that last worked
  for its function if that one is free, and otherwise to the lowest-numbered free crew. A crew is free
  from the minute that its job ends. A take-out is work for the function that it comes before.
- Each job's line ends like `(crew 1, by 08:12)`. After the schedule, each crew that has work gets a
  list, in number order, headed like `Crew 1: 08:06 to 12:24, 48 minutes of work`. It has the first
  line of each of its jobs, without the crew's number.
