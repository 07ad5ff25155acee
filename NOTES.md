# Notes

## Open questions
- **Which five departments?** SPEC.md names kitchen, bar and setup. It also asks for linen and
  serving times, so the other two are taken to be linen and service.
- **Whose house standards?** SPEC.md gives no figures for guests to a table, drinks to a guest or
  minutes to carry a chair. The program uses common ones, which the hotel should check.
- **Does a double booking stop the sheets?** It does here, since no turnover between two functions
  that share a room at once would mean anything. Shortages and tight turnovers never stop them.

## Rules that must always hold
1. Standard and special meals add up exactly to the guest count plus the stated spares.
2. A guest on a special diet is never given the standard dish just because the menu is silent.
3. Furniture left in a room, plus what comes in, minus what goes out, equals the next setup.
4. Booking a whole ballroom occupies all of its sections, and no section holds two functions at once.
5. The crew is never sent to move furniture or a wall in a room that guests are still using.
6. Every guest has a place, and every table has a cloth.
7. The manager hears of every shortage and every tight turnover, and of none that isn't real.
