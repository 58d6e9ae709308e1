# Notes

## What must always hold
1. The liters entering a loop always equal those drawn, leaked and returned. The tank sends just what enters the loops, and is refilled with just what's drawn and leaked.
2. A stop is refused if the loop is predicted to freeze by its restart. Once it's accepted, the loop has no ice up to and including that restart, whatever is commanded or scheduled. Only `START` or another `STOP` for that loop, or `RESET`, ends or moves a stop.
3. A frozen stretch blocks its whole loop until it thaws.
4. The time left that a poll shows is when ice really forms if circulation stops, and it forms where the poll said.
5. A loop that's shown as `moving` has water entering every stretch in the coming minute.
6. Warnings can be trusted, and so can their absence. If only time passes after an operator's accepted command, a loop that was warned of next freezes in the minute and the stretch given. Any other loop has no freeze in the next 1,440 minutes, including the last, or if its pump is off, until 1,440 minutes after its restart. A freeze is a change from no ice to some.
7. A refused command changes nothing, and nor does looking ahead.
8. A scheduled fault leaves the plant just as typing it at its minute would, however time passes. A scheduled `WEATHER` that a stop refuses is held, and is carried out once, as if typed in the first later minute with no pump stopped. Only `CANCEL`, `RESET` or another `WEATHER` that's accepted or held removes it.
9. The log misses no freeze or thaw, and invents none.
10. A timed cable gives just the heat, and uses just the electricity, of one that's switched off by hand after that many minutes, however time passes.

In rules 4 and 6, a scheduled fault that falls due counts as a command, and so does held weather when it comes. A timer's running out is just part of time passing.

## Other rules
These are the ones that neither SPEC.md nor README.md gives.

**The plant**
- It starts at midnight on January 1, with all its water at 8 °C, the boiler set to 8 °C, the pumps at 120 liters a minute and the cables off.
- What's drawn or leaked is replaced in the 8,000-liter tank by lake water at 1 °C. The boiler's fuel never runs out.
- A cable gives up to 20 W a meter, and heats no water above 10 °C. Its timer counts whether or not water is moving. One that's set for 120 at minute 600 is on at 719, and off at 720.
- Any ice at all freezes a stretch, and it has thawed when all of it has melted. Water stays at 0 °C while it freezes, and melting takes back all the heat that freezing gave up. Ice doesn't burst pipes.
- At a stretch's outlet, its leak takes its share before its homes do, and neither gets more than arrives. So they get nothing while the loop is stopped, tripped or frozen. Homes draw most from 06:00 to 09:00 and from 17:00 to 21:00.

**The weather**
- Wind chills bridges twice as much as raised pipe. Buried pipe feels no wind, and a quarter of the air's swings. Its ground is at -2 °C when the air is at 0 °C, so it can freeze in any air below 8 °C.
- The weather changes on the hour, and a made-up year repeats after 365 days. It changes by at most 2 °C and 5 kph from one hour to the next, even where it repeats.

**Commands**
- Another `STOP` or `TRIP` replaces the first one's restart, and a `STOP` is checked afresh. Another `LEAK` in the same stretch replaces the first, and its repair starts again.
- A frozen loop can't be stopped, since it has ice already. `START` is never refused for the sake of ice.
- If a freeze begins in several stretches in one minute, its warning names the first in the order of flow.
- `WAIT` and `ADVANCE` run all at once, whether or not the clock is paused.
- If `CABLE`'s last word is `ON` or `OFF`, a word between that and the loop is a stretch's name. So `CABLE shore ON OFF` is `no_such_stretch`, and not `usage`.

**The schedule**
- `AT` checks a fault's names, but not whether the plant would accept it. Any whole number is a minute, so one that isn't after now is `too_late`, even if it's negative. Likewise `CANCEL 0` is `no_such_fault`.
- Ids and the numbers of events count from 1, and start again at a `RESET`. An id isn't reused, and a refused `AT` takes none.
- Faults are carried out in order of id, after the plant has reached their minute. So a trip that's due in the very minute of a stop's restart is accepted.
- Held weather waits even for a stop that it wouldn't freeze or that began later, and isn't tried or logged again meanwhile. When it comes, it may freeze a loop that has just restarted, with no warning.

**The log**
- An event's minute is the first at which a poll could show it. Within a minute, town's events come first, then ridge's, then shore's, each as mended (in the order of flow), restarted, and frozen or thawed. Then come held weather, the faults that fall due, and then typed commands.
- A stop, a trip or a leak that a command ends or replaces isn't logged as restarted or mended.
- A command is listed and logged in the words that were sent, in lower case and singly spaced. So its numbers keep their spelling, as in `trip town 05`.

**The server**
- Temperatures are shown rounded down, and the share of ice rounded up. A stretch's `ice_pct` is that of its coldest slug, and `return_c` and `output_kw` are those of the last minute.
- If the server is held up for more than a tick or two, the clock carries on from where it was, and doesn't make up the minutes that it missed.
- A blank line is ignored. A line may have 256 bytes before its ending, and a client that's silent for 30 minutes is disconnected.
