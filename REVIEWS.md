# Reviews

## 2027-01-06, after the cables' timers (a08847a)
**No bug found.**

### What was tried, on the built server
- The ticket's cases 1 to 6, timers of 1 and 10080 minutes, and the shortest timer that a stop allows.
- 400 random exercises of 40 steps, against a second server whose cables were switched off by hand. After each `ADVANCE` or `WAIT`, every slug and meter agreed, the liters balanced, and no stopped loop had ice. About 5,900 timers ran out. Refusals changed nothing, and each `STOP` agreed with the poll before it. At the exercises' ends, 169 warnings, 854 silences and 14 estimates all came true.
- Timers, a stop and scheduled faults on the running clock at `--speed 6000`, against one `ADVANCE`. One fault fell due as a timer ran out, and one as the stop ended.
- A stop and too short a timer from two clients at once, 200 times. Exactly one was accepted each time.
- The largest and smallest numbers, signs, leading zeros, tabs, bad UTF-8, lines of 256 and 257 bytes, a line cut short by a hang-up, an HTTP request, and a client that never reads.
- Freezing solid at -60 °C and thawing at 30 °C, a full schedule, a full log, two years of the clock, and a restart of the server. The slowest reply that was timed took 0.14 s.

### For the owner to decide
These all follow README.md and NOTES.md, but could catch a user out. Each example starts paused, after `RESET 1` and `ADVANCE 600`.

1. **A timer can thaw a loop and then let it freeze again, with no warning.** After `TRIP shore 2000` and `ADVANCE 220`, `CABLE shore ON 120` gives `OK 0`. Shore thaws at minute 831, and freezes again at 1061. Should a loop that has ice now be warned of its next freeze?
2. **A timer of about a day or more can hide the freeze that follows it.** `CABLE shore ON 1440` and `PUMP shore 10` each give `OK 0`. The cables go off at minute 2040, unlogged, and shore freezes at 2304. Without the cables, that `PUMP` warns. Should warnings look a day past a timer's end, as they do past a restart?
3. **An accepted stop can freeze a minute after its restart.** After `CABLE shore ON` and `STOP shore 600`, `CABLE shore ON 306` is accepted, from any client, and only that client gets the warning. Shore restarts at minute 1200, and freezes at 1201. Should a stop's protection last until the cold water is flushed out?
4. **A loop shows `water=moving` while a leak leaves most of it standing.** After `LEAK shore feed 120`, no water gets past feed, and boardwalk freezes at minute 808. In `STATUS`, the loop's line shows this only by `return_c=none` and a falling `ice_in_min`. Should it say so more plainly?
5. **An exercise is easily lost.** Anyone who can connect can `RESET` it, which empties the log, and nothing outlasts the server. Is that acceptable for a class?

## 2027-01-06, a second look, where the first didn't go (1b8fe6b)
**No bug found.**

### What was tried, on the built server
- The physics, against a separate floating-point model, in 120 random exercises with flows, leaks, trips, cables, the boiler and the weather. The tank agreed within 0.1 °C, and fuel and electricity within about 1%. The plant rounds its rates of cooling down and merges small slugs, so its ice came up to 10 minutes later, and one freeze of 4 minutes didn't come. Once the model did those two things as well, all 124 freezes and thaws agreed within a minute.
- 1,500 weeks with a slow pump and only some cables on, looking for a loop that freezes and thaws over and over. None did.
- README.md's first exercise, which can be solved. Leaks of different ages, a leak that springs during a stop, a leak in a frozen loop, and one that the boiler can't keep up with. Buried pipe in air of 7.9 °C, which does freeze.
- `FORECAST` against `STATUS` across the end of the year, for five seeds, including the largest and the smallest.
- Temperatures at their limits and oddly spelled, such as `8.`, `-.5`, `1e1` and `8,5`. A line sent a byte at a time, an `AT` inside an `AT`, and bad options.
- Scripts of 4,000 lines sent at once and read late. No reply was lost, and nothing ran after `QUIT` or an unknown command.
- One script of 29 years, during which another client's polls took at most 0.06 s. Then 200,000 events, with memory steady at under 4 MB.
- A class of 30 on the running clock, during a stop of a week. The clock kept its pace, all 300 commands were logged, and the slowest reply took 0.72 s.
- A server that's full, one that's suspended for 3 s, and one that's told to end while it's busy.

### For the owner to decide
The first review's five still stand. Each example starts paused, after `RESET 1` and `ADVANCE 600`.

6. **A trainee's stop can call off the instructor's storm, for the whole village.** After `AT 700 WEATHER STEADY -55 60`, `STOP shore 180` is accepted. At minute 700 the storm is logged as `would_freeze` and dropped, so it never comes, even once the pump is running again. That's the documented rule, but two trainees then get different exercises from one schedule. Should such a fault wait for the restart?
7. **A typo closes the connection.** `stauts` gives `ERR unknown_command` and a hang-up, as README.md says. So do an arrow key, a `#` comment, and a byte order mark at the start of a script. A script with a comment between two `AT` lines schedules only the first. Should a connection that has already sent a good command stay open?
8. **A loop's leaks aren't always "mended at the same time", as NOTES.md puts it.** Send `LEAK shore dock 5`, `STOP shore 100`, `ADVANCE 100`, `LEAK shore feed 5`, `CABLE shore ON`, `STOP shore 180` and `ADVANCE 200`. Dock is mended at minute 780, and feed at 880. That's right by README.md, where each leak takes 180 minutes of stops. Should the note say "worked on at the same time"?
9. **An instructor can set an exercise that can't be won, and isn't told.** After `WEATHER STEADY -60 100`, `CABLE shore ON` and `TRIP shore 300`, shore freezes at minute 740 with every cable on. It's still frozen a week later, even with `BOILER 30`. NOTES.md says that a cable may not be enough in the worst weather. Should README.md say what weather the cables can hold?

## 2027-01-07, the owner's answers
Questions 1, 4, 6 and 7 were faults, and are fixed. The others are settled, and that behavior stays.
