# Reviews

## 2027-01-06, after the cables' timers (a08847a)
**No bug found.**

### What was tried, on the built server
- The ticket's cases 1 to 6, timers of 1 and 10080 minutes, and the shortest timer that a stop allows.
- 400 random exercises of 40 steps, against a second server whose cables were switched off by hand. After each `ADVANCE` or `WAIT`, every slug and meter agreed, the liters balanced, and no stopped loop had ice. About 5,900 timers ran out. Refusals changed nothing, and each `STOP` agreed with the poll before it. At the exercises' ends, 169 warnings, 854 silences and 14 estimates all came true.
- Timers, a stop and scheduled faults on the running clock at `--speed 6000`, against one `ADVANCE`. One fault fell due as a timer ran out, and one as the stop ended.
- A stop and too short a timer from two clients at once, 200 times. Exactly one was accepted each time.
- The largest and smallest numbers, signs, leading zeros, tabs, bad UTF-8, lines of 256 and 257 bytes, a line cut short by a hang-up, an HTTP request, and a client that never reads.
- Freezing solid at -60 °C and thawing at 30 °C, a full schedule, a full log, two years of the clock, and a restart of the server. The slowest reply that was timed took 0.14 s.

### For the owner to decide
These all follow README.md and NOTES.md, but could catch a user out. Each example starts paused, after `RESET 1` and `ADVANCE 600`.

1. **A timer can thaw a loop and then let it freeze again, with no warning.** After `TRIP shore 2000` and `ADVANCE 220`, `CABLE shore ON 120` gives `OK 0`. Shore thaws at minute 831, and freezes again at 1061. Should a loop that has ice now be warned of its next freeze?
2. **A timer of about a day or more can hide the freeze that follows it.** `CABLE shore ON 1440` and `PUMP shore 10` each give `OK 0`. The cables go off at minute 2040, unlogged, and shore freezes at 2304. Without the cables, that `PUMP` warns. Should warnings look a day past a timer's end, as they do past a restart?
3. **An accepted stop can freeze a minute after its restart.** After `CABLE shore ON` and `STOP shore 600`, `CABLE shore ON 306` is accepted, from any client, and only that client gets the warning. Shore restarts at minute 1200, and freezes at 1201. Should a stop's protection last until the cold water is flushed out?
4. **A loop shows `water=moving` while a leak leaves most of it standing.** After `LEAK shore feed 120`, no water gets past feed, and boardwalk freezes at minute 808. In `STATUS`, the loop's line shows this only by `return_c=none` and a falling `ice_in_min`. Should it say so more plainly?
5. **An exercise is easily lost.** Anyone who can connect can `RESET` it, which empties the log, and nothing outlasts the server. Is that acceptable for a class?
