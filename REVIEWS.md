# Reviews

## 2027-01-08, a second look
**One bug found.** The inputs use example/hotel.json, and "Ballroom" is all of the Grand Ballroom.

### Bug: the manager is told to borrow chairs that guests will be sitting on
Run these orders with `--sheet manager`, with or without `--crews`. The hotel has 320 chairs.

    {"date": "2027-06-12", "functions": [
      {"name": "Talk", "room": "Grand Ballroom", "start": "09:00", "end": "11:00", "guests": 240, "seating": "theatre"},
      {"name": "Class", "room": "Garden Room", "start": "13:00", "end": "17:00", "guests": 150, "seating": "theatre"},
      {"name": "Lecture", "room": "Grand Ballroom", "start": "13:00", "end": "17:00", "guests": 240, "seating": "theatre"}
    ]}

**The right answer** shows that Class and Lecture need 390 chairs between them, and doesn't offer
Lecture's 240 for borrowing. Both run from 13:00 to 17:00, so 70 guests stand unless chairs are hired.
Without Talk, the sheet does list `150  Class` and `240  Lecture`.

**The program** prints only this, and never names Lecture in a shortage:

    12:20  Short of chairs by 70 until 17:10: 390 needed at 12:20, and the hotel has 320
             150  Class (Garden Room)
             240  in rooms between functions, and could be borrowed

The chairs are idle at 12:20, but Lecture's room has to be set with them by 12:30. Move Lecture to
19:00 to 21:00, when borrowing does work, and the entry is the same word for word. So the manager can't
tell a day that needs chairs hired from one that doesn't, and is told that the hotel's own will do.

On 3,000 random, ordinary days, 40 shortages offered enough idle furniture to cover them. In 10 of
those, functions that were running at the same time needed more than the hotel owns.

### What was tried
The last review checked that the sheets follow the rules. This one asked whether someone who acts on
them is misled, and tried the gaps in README.md and NOTES.md that it hadn't listed.
- The 3,000 days above, also with `--crews` for one, two and three crews. None panicked, and another
  crew never added to a day's minutes of lateness.
- Two days back to back, shortages that run into each other, and ballrooms that are freed in parts.
- Names in other scripts, with emoji, joiners or control characters, and diets that nearly match.
- Values of the wrong JSON type, a key repeated through an escape, the weekdays of 500 dates, and
  repeated, misspelled and missing options.

### For the owner to decide
Each of these follows NOTES.md or README.md, but could hurt. They're listed worst first.

1. **One day's crew can be sent in among the last day's guests.** With a `crew_size` of 2, book the
   ballroom for rounds for 240 from 20:00 to `02:00+1`. In the next day's orders, book the same from
   06:00 to 09:00 with a `ready_by` of 03:00. That set begins at 01:22, during the party, and the first
   day's sheet clears the room from 02:20 to 03:38. Neither manager's sheet lists anything. Should
   work that runs into another day carry a warning?

2. **Without `--crews`, a room that the porters can't have ready isn't a tight turnover.** With 2
   porters and a `crew_size` of 2, book both rooms from 09:00 to 12:00 and from 13:30 to 15:00. The
   ballroom has a theatre and then rounds, each for 200. The Garden Room has a classroom for 90 and
   then rounds for 100. The manager reads `Short of porters`, but the tight turnovers say `None.` With
   `--crews`, the Garden Room is `14 minutes LATE`.

3. **A room is late for work that could have been done hours before.** Book a classroom for 100 in A+B
   from 09:00 to 11:00, a boardroom for 10 in C from 15:00 to 17:00, and a theatre for 160 in the
   ballroom at 17:30. The classroom's 34 tables stay until 17:00 and take 17 minutes to remove, so the
   theatre is `5 minutes LATE`. Should a section be emptied as soon as it's free?

4. **A room is late for a wall that isn't its own.** Follow a theatre for 100 in the ballroom, ending at
   12:00, with a theatre for 30 in A at 12:15. Its set takes 1 minute, but waits until the wall between
   B and C is closed too, so it's `6 minutes LATE`. It could be ready at 12:11.

5. **The last review's first case doesn't need a `ready_by`.** Leave that out and start Meeting at
   08:00, and Talk is still `34 minutes LATE`. So mending it only for `ready_by` wouldn't be enough.

## 2027-01-08, after `ready_by` was added
**No bug found.**

### What was tried
- A separate model, written from README.md and NOTES.md, agreed with the printed sheets on 4,000
  random days, with and without `--crews` and `ready_by`. They had up to four rooms of up to six
  sections, many ties, late rooms and times past midnight. It compared the jobs, walls, furniture
  tables, crews, each sheet's times and order, shortages and tight turnovers. It took each section's
  share of the furniture, and the seconds and floor for each piece, from the program.
- The 30 given cases, 10,000 functions (about a second) and the largest numbers.
- Odd times, dates, numbers and names, and repeated, misspelled and null fields.
- Files that were cut short, empty, doubled, swapped, linked, piped or not UTF-8, one with a byte order
  mark, the sheets piped back in, and a full or closed output.

### For the owner to decide
Each of these follows the tickets or NOTES.md, but could hurt. They're listed worst first, and use
example/hotel.json with the changes named. "Ballroom" is all of the Grand Ballroom.

1. **With `--crews`, one room's `ready_by` can make another room late, hours afterwards.** With 1
   porter and a `crew_size` of 1, this day has no tight turnover:

   | Function | Room | Hours | Seating |
   |-|-|-|-|
   | Class | Ballroom | 08:00 to 10:00 | 120, classroom |
   | Meeting | Garden Room | 09:00 to 11:15 | 10, theatre |
   | Lunch | Garden Room | 13:00 to 15:00 | 100, rounds |
   | Talk | Ballroom | 13:15 to 17:00 | 120, theatre |

   Give Meeting a `ready_by` of 07:00, and Talk is `34 minutes LATE`. The porter is idle from 10:00 to
   11:15 while the ballroom stands free. The manager reads `With enough crews it would be ready at
   12:45`, though one crew can do that. Should the three rounds be allowed to make a room late when
   its usual times still fit?

2. **With `--crews`, a `ready_by` that could be kept is missed, and the manager isn't told.** With 2
   porters and a `crew_size` of 2:

   | Function | Room | Hours | Seating |
   |-|-|-|-|
   | Talk | Ballroom | 09:00 to 13:00 | 100, theatre |
   | Class | Garden Room | 09:00 to 13:00 | 90, classroom |
   | Dinner | Garden Room | 17:30 to 21:00 | 100, rounds |
   | Wedding, `ready_by` 14:00 | Ballroom | 18:00 to 23:00 | 180, rounds |

   Wedding is set from 13:55 to 14:46, and the manager's shortages and tight turnovers both say `None.`
   Starting at 13:00 would have it ready at 13:51, with time to spare for Dinner. The crew is even idle
   from 13:30 to 13:55. Should a set that misses its `ready_by` move into such a gap, or go first?

3. **Nor is the manager told of a `ready_by` that can't be kept.** Book the ballroom from 12:00 to
   15:00, and for an 18:00 wedding with a `ready_by` of 14:00. The florist arrives during the other
   function, and only the setup sheet shows it. This is NOTES.md's open question.

4. **A late room can leave a function no time at all, and no sheet says so outright.** Follow a
   classroom for 120 in the ballroom, ending at 12:00, with a reception for 150 from 12:00 to 12:20,
   with a bar. At 12:36 the doors open, the bar is stocked, opened and closed, and the guests are seen
   out. The manager reads `36 minutes LATE` and `It runs over until 12:36`. Should a function with no
   meal keep its length, or be flagged as lost?

5. **The kitchen can send food to a room that other guests are still in.** In the Garden Room, follow
   a theatre for 60, ending at 12:00, with rounds for 60 from 12:00 and the Working lunch as a buffet
   at 12:00. The kitchen sheet says `Send Main to Lunch (Garden Room)` at 11:49, and the room is ready
   at 12:09. That's fine if food waits outside the room. The bar's stocking is held in the same case.

6. **A small last section can get more tables than it holds, with no shortage of space.** Make the
   ballroom's sections 110 and 15 m², and order rounds for 80 with a buffet and a bar. The small one
   gets 2 round tables, a trestle table and 20 chairs, which need 27 m². Space is only checked for
   the sections together, and what doesn't divide evenly goes in the later ones.

7. **A `ready_by` that lacks its `+1` is taken as a day earlier.** A party at `00:30+1` with a
   `ready_by` of `00:00` is set at `23:58-1`, and holds its furniture all day, with no warning.
