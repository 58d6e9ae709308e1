# Notes

## What must always hold
1. The liters entering a loop always equal those drawn, leaked and returned. The tank sends just what enters the loops, and is refilled with just what's drawn and leaked.
2. A pump stop is refused if the loop is predicted to freeze before the stated restart.
3. If the plant accepts my stop, the loop has no ice up to and including its restart, whatever anyone commands meanwhile, and whatever is scheduled. Only `START` or another `STOP` for that loop, or `RESET`, ends or moves a stop.
4. A frozen stretch blocks its whole loop until it thaws.
5. The time left that a poll shows is when ice really forms if circulation stops, and it forms where the poll said.
6. A refused command changes nothing.
7. A warning comes true. If only time passes, that loop's next freeze is in the minute given, and in the stretch given. A freeze is a change from no ice to some.
8. Silence can be trusted. If my accepted `PUMP`, `STOP`, `START`, `BOILER` or `CABLE` gives no warning for a loop, and only time passes, that loop has no freeze in its whole span, whether or not it has ice now. That's the next 1,440 minutes, including the last, or if its pump is stopped or tripped, until 1,440 minutes after its restart.
9. Looking ahead changes nothing in the plant: not its clock, its water, its meters or its fuel.
10. A scheduled fault leaves the plant just as typing it at its minute would, however time passes: by the running clock, `ADVANCE` or `WAIT`. A scheduled `WEATHER` is never lost to a stop. If it's refused, it's held, and is carried out once, just as if typed in the first later minute with no pump stopped. Only `CANCEL`, `RESET` or another `WEATHER` that's accepted or held removes it.
11. The log misses no freeze or thaw, and invents none.
12. A timed cable gives just the heat, and uses just the electricity, of one that's switched off by hand after that many minutes, however time passes.
13. A loop that's shown as `moving` has water entering every stretch in the coming minute.

In rules 5, 7 and 8, a scheduled fault that falls due counts as a command, and so does held weather when it comes. Estimates, warnings, `FORECAST` and refusals know nothing of those that are waiting or held. A cable's timer running out isn't a command: it's part of time passing, so estimates, warnings and refusals all count on it.

## Other rules
- Ice in the very minute of the restart refuses a stop, since it would block the restart. So a frozen loop can't be stopped.
- During a stop, a `CABLE` or `WEATHER` command that would bring ice by the restart is refused, and so is `TRIP`. Another `STOP` replaces the restart, and is checked like the first.
- A stop can rely on a timed cable only for the minutes that it has left. During a stop, `CABLE ... ON minutes` is refused if the cable would go off so soon that ice forms by the restart, and any earlier timer then stays. A timer may run out during a stop that's safe without it, and is never held on for one.
- An accepted `PUMP`, `STOP`, `START`, `BOILER` or `CABLE` warns of each loop that would freeze within its span if no more commands came. It does so whichever loop it names, and whether or not it's the cause. No other reply warns.
- A warning names the stretch in which that freeze begins, or of several in that minute, the first in the order of flow.
- A warning never refuses a command. So a stop that freezes only after its restart is accepted, with the warning.
- `START` isn't refused for the sake of ice. It ends the stop and its protection.
- The estimate and the warnings know the coming weather and the cables' timers. The warnings also take in the shared tank, restarts, mended leaks, and other loops that freeze or thaw.
- All connections share one plant, and anyone may give any command.
- A tripped pump can't be started or stopped until its time is up. Another `TRIP` replaces that time.
- Any ice at all freezes a stretch, and it has thawed when all of it has melted. Water stays at 0 °C while it freezes, and melting takes back all the heat that freezing gave up. Ice doesn't burst pipes.
- A running pump moves water again as soon as its loop has thawed.
- While a loop is stopped, tripped or frozen, its homes draw nothing and its leaks lose nothing.
- At a stretch's outlet, its leak takes its share before its homes do, and neither gets more than arrives. Homes draw most from 06:00 to 09:00 and from 17:00 to 21:00.
- Another `LEAK` in the same stretch replaces the first, and its repair starts again. All of a loop's leaks are worked on at the same time.
- What's drawn or leaked is replaced in the 8,000-liter tank by lake water at 1 °C. The boiler gives up to 150 kW, and its fuel never runs out.
- The tank never has ice, even with the boiler off.
- A cable gives up to 20 W a meter, and heats no water above 10 °C. That may not be enough in the worst weather.
- Each stretch's cable has its own timer, which the latest accepted `CABLE` for that stretch replaces or removes. It counts the clock's minutes from that command, whether or not water is moving. One that's set for 120 at minute 600 is on at 719, and off at 720. Its running out isn't logged, so it doesn't end a `WAIT`.
- If `CABLE`'s last word is `ON` or `OFF`, a word between that and the loop is a stretch's name. So `CABLE shore ON OFF` is `no_such_stretch`, and not `usage`.
- Wind chills bridges twice as much as raised pipe. Buried pipe feels no wind, and a quarter of the air's swings. Its ground is at -2 °C when the air is at 0 °C, so it can freeze in any air below 8 °C.
- The weather changes on the hour, and a made-up year repeats after 365 days. Made-up weather changes by at most 2 °C and 5 kph from one hour to the next, even where it repeats.
- The plant starts at midnight on January 1, with all its water at 8 °C, the boiler set to 8 °C, the pumps at 120 liters a minute and the cables off. Nothing is saved when the server ends.
- Faults that fall due in a minute are carried out in order of id, after the plant has reached that minute. So a trip that's due in the very minute of a stop's restart is accepted. A `TRIP` that would be refused is logged and dropped.
- Held weather waits for every stop to end, even one that it wouldn't freeze or that began later. It isn't tried or logged again meanwhile. After a `START`, it comes in the next minute, unless a pump has been stopped again by then.
- Held weather may freeze a loop just after its restart, with no warning.
- `AT` checks a fault's names, but not whether the plant would accept it. Any whole number is a minute, so a negative one is `too_late`. Likewise `CANCEL 0` is `no_such_fault`.
- A fault's id isn't reused, and a refused `AT` takes none.
- The log has accepted operator's commands, accepted typed faults, scheduled faults that fall due, held weather when it comes, mended leaks, restarts, freezes and thaws, and nothing else. It keeps the latest 1,000.
- An event's minute is the first at which a poll could show it. Within a minute, town's events come first, then ridge's, then shore's, each as mended (in the order of flow), restarted, and frozen or thawed. Then come held weather, the faults that fall due, and then typed commands.
- A stop that `START` ends isn't logged as restarted, nor is a stop or a trip that another replaces. A leak that another replaces isn't logged as mended.
- A command is listed and logged in the words that were sent, in lower case and singly spaced. So its numbers keep their spelling, as in `trip town 05`.
- `WAIT` ends at the first minute that brings a new event, even if that's only a scheduled fault being refused. It runs all at once, as `ADVANCE` does, whether or not the clock is paused.
- If the server is held up for more than a tick or two, the clock carries on from where it was, and doesn't make up the minutes that it missed.
- `RESET` leaves the clock paused or running, as it was. It empties the schedule and the log, and both count from 1 again.
- Temperatures are shown rounded down, and the share of ice rounded up. A stretch's `ice_pct` is that of its coldest slug, and `return_c` and `output_kw` are those of the last minute.
- A blank line is ignored. A line may have 256 bytes before its ending, and a client that's silent for 30 minutes is disconnected.
