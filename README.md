# Arctic Water Loop Plant

This is a TCP server on which new operators practice keeping a village's drinking water from freezing. An instructor sets the weather and causes faults, and an operator answers with the pumps, the boiler and the warming cables.

The boiler heats a tank, and three pumps send its water around three loops of pipe. Each loop is made of stretches, and each stretch has an electric cable that can warm it. The plant follows bodies of water, called slugs, a minute at a time, as they cool along each stretch and mix on return. Water that stands still can freeze, and a frozen stretch blocks its whole loop until it thaws.

## Running it
Build the server, and start it with its clock paused:

    stet build
    tmp/main --listen 127.0.0.1:9000 --paused

Then connect from another terminal with any line client, such as `nc 127.0.0.1 9000`. All connections share one plant, and anyone may give any command. There's no sign-in, so listen only where everyone who can connect is welcome to run the plant. Nothing is saved when the server ends.

Without `--paused`, a simulated minute passes each second. `--speed N` runs the clock N times faster than real time (1 to 6000, and 60 by default), and `--seed N` chooses the weather.

## A first exercise
The task is to get a leak mended in a storm, without freezing its loop. Here `>` marks what you type. Start a new plant, let it settle for ten hours, and look at it:

    > RESET 1
    OK 0
    > ADVANCE 600
    OK 1
    clock minute=600
    > STATUS
    OK 6
    clock minute=600 day=1 time=10:00 state=paused
    weather time=10:00 air_c=-31.60 wind_kph=5
    boiler set_c=8.00 tank_c=8.00 output_kw=40.654 fuel_l=44.043 refilled_l=8930.400
    loop name=town pump=running restart_in_min=none pump_lpm=120 water=moving return_c=7.19 ice_in_min=538 ice_at=clinic cables_kwh=0.000
    loop name=ridge pump=running restart_in_min=none pump_lpm=120 water=moving return_c=6.15 ice_in_min=367 ice_at=creek cables_kwh=0.000
    loop name=shore pump=running restart_in_min=none pump_lpm=120 water=moving return_c=6.61 ice_in_min=208 ice_at=boardwalk cables_kwh=0.000

If its water stood still from now on, the shore loop would have ice at the boardwalk in 208 minutes. As the instructor, bring in a storm of -45 °C and 40 kph, and spring a leak of 30 liters a minute:

    > WEATHER STEADY -45 40
    OK 0
    > LEAK shore dock 30
    OK 0

Now you're the operator. The crew needs the pump stopped for 180 minutes, but the plant refuses that, because the dock would freeze first:

    > STOP shore 180
    ERR would_freeze loop=shore ice_in_min=114 ice_at=dock

Switch on the shore's cables for those three hours, and the stop is accepted:

    > CABLE shore ON 180
    OK 0
    > STOP shore 180
    OK 0

Skip ahead to the next event. The leak is mended, and the pump restarts by itself:

    > WAIT 1000
    OK 3
    clock minute=780
    event n=5 minute=780 kind=mended loop=shore at=dock
    event n=6 minute=780 kind=restarted loop=shore

Let another day pass. Nothing happens in it, so look at the result:

    > WAIT 1440
    OK 1
    clock minute=2220
    > SHOW shore
    OK 6
    loop name=shore pump=running restart_in_min=none pump_lpm=120 water=moving return_c=5.83 ice_in_min=105 ice_at=dock cables_kwh=63.140
    meters entered_l=244800.000 drawn_l=8164.800 leaked_l=0.000 returned_l=236635.200 frozen_min=0
    stretch name=feed laid=raised length_m=200 cable=off leak_lpm=0 repair_min=none coldest_c=7.60 ice_pct=0 ice_in_min=168 cable_off_in_min=none
    stretch name=boardwalk laid=raised length_m=450 cable=off leak_lpm=0 repair_min=none coldest_c=6.60 ice_pct=0 ice_in_min=118 cable_off_in_min=none
    stretch name=dock laid=bridge length_m=60 cable=off leak_lpm=0 repair_min=none coldest_c=6.42 ice_pct=0 ice_in_min=105 cable_off_in_min=none
    stretch name=return laid=raised length_m=350 cable=off leak_lpm=0 repair_min=none coldest_c=5.80 ice_pct=0 ice_in_min=130 cable_off_in_min=none

The water is moving, the loop was never frozen (`frozen_min=0`), and the cables used 63.140 kWh. Try it again, and see whether you can use less fuel and electricity.

### Not every exercise can be won
The cables can't hold standing water in the worst weather. So an instructor can set an exercise that can't be won, and the server doesn't say so. After `RESET 1`, `ADVANCE 600` and `CABLE shore ON`, this is how long the shore's water could stand with every cable on:

| Weather | Time until ice |
|-|-|
| `WEATHER STEADY -50 40` | More than a week |
| `WEATHER STEADY -55 40` | 798 minutes, at the dock |
| `WEATHER STEADY -45 100` | 309 minutes, at the dock |

A pump that trips for that long leaves its loop to freeze, whatever the operator does next.

## Commands
A request is one line, in upper or lower case. The reply is `OK n` followed by n lines, or one line that starts with `ERR`.

| Poll | What it shows |
|-|-|
| `STATUS` | The clock, the weather, the boiler and its fuel, and each loop |
| `SHOW loop` | A loop's meters, and each stretch's coldest water, time left and cable |
| `SLUGS loop stretch` | The slugs in a stretch, from its inlet to its outlet |
| `FORECAST` | The next 24 hours of weather |
| `LOG [n]` | The events so far, or only those numbered above n |
| `HELP` | The commands |

A loop's `water` is `frozen` if it has any ice, or else `still` if its pump is off. Otherwise it's `moving` if some water, however little, enters every stretch in the coming minute, and `partly_still` if leaks and homes take it all before that.

`ice_in_min` and `ice_at` are the estimate, which says when and where ice would first form if the water stood still from now on. They're `none` if that's over a week away. The estimate knows the coming weather, and counts on a cable that has a timer only until it goes off.

| Operator's command | What it does |
|-|-|
| `PUMP loop liters_per_minute` | Sets the flow, from 10 to 400 |
| `STOP loop minutes` | Stops the pump, which restarts by itself after that long |
| `START loop` | Ends a stop early |
| `BOILER celsius`, `BOILER OFF` | Sets the tank's temperature, from 1 to 30 |
| `CABLE loop [stretch] ON`, or `OFF` | Switches one stretch's cable, or all of the loop's |
| `CABLE loop [stretch] ON minutes` | Switches it on for that long, after which it goes off by itself |
| `QUIT` | Closes the connection |

A stop is refused if the loop would have ice by the restart, even in that very minute. While a stop lasts, a `CABLE` or `WEATHER` that would bring such ice is refused too, and so is a `TRIP` of that pump. A tripped pump can't be started or stopped.

Each stretch has its own timer, which the latest `CABLE` for that stretch replaces. In `SHOW`, `cable_off_in_min` is the minutes left, or `none` if the cable is off or has no timer. A stop can rely on a timed cable only for the minutes that it has left. A timer's running out isn't logged.

When `PUMP`, `STOP`, `START`, `BOILER` or `CABLE` is accepted, its reply has a warning for each loop that's heading for ice, whichever loop it names and whatever the cause. After `RESET 1` and `ADVANCE 600`:

    > STOP shore 180
    OK 0
    > PUMP shore 40
    OK 1
    warning loop=shore freezes_in_min=214 freezes_at=return

That's when and where the loop next freezes if no more commands come, counted from now. A warning looks 1,440 minutes ahead, or if that loop's pump is stopped or tripped, until 1,440 minutes after its restart. A loop that has ice already is warned if it would thaw and freeze again in that time, and not if it would stay frozen or stay thawed. A warning never refuses a command, and no other reply has one.

| Instructor's command | What it does |
|-|-|
| `LEAK loop stretch liters_per_minute` | Springs a leak of 1 to 400. A crew mends it once `STOP` has held the pump for 180 minutes in all |
| `TRIP loop minutes` | Makes the pump fail for that long, even if the loop freezes |
| `WEATHER STEADY celsius wind_kph` | Holds the air at -60 to 30, and the wind at 0 to 100 |
| `WEATHER SEED number` | Goes back to a made-up year of seasons and storms |
| `AT minute fault` | Schedules a `LEAK`, `TRIP` or `WEATHER` command for that minute of the clock. Up to 100 can be waiting |
| `SCHEDULE` | Lists the waiting faults, by minute and then id |
| `CANCEL id` | Removes a waiting fault |
| `ADVANCE minutes` | Skips ahead |
| `WAIT minutes` | Skips ahead, but no further than the first minute that brings an event, and lists that minute's events |
| `PAUSE`, `RESUME` | Holds and releases the clock. No other command does |
| `RESET seed` | Starts again on January 1, with an empty schedule and log |

`minutes` is from 1 to 10080, which is a week.

| Loop | Its stretches, in the order of flow |
|-|-|
| `town` | `feed`, `school`, `clinic`, `return` |
| `ridge` | `feed`, `creek`, `houses`, `airstrip`, `return` |
| `shore` | `feed`, `boardwalk`, `dock`, `return` |

The errors are `usage`, `no_such_loop`, `no_such_stretch`, `would_freeze`, `pump_tripped`, `pump_stopped`, `too_late`, `schedule_full`, `no_such_fault` and `unknown_command`, and two that always close the connection: `line_too_long` and `server_full`. `unknown_command` closes it too if it hasn't yet had a reply that begins with `OK`, so that nothing runs from a client that speaks another protocol. So begin a script with a command, and not with a comment.

## Scheduling an exercise, and going over it
After `RESET 1` and `ADVANCE 600`:

    > AT 700 LEAK shore dock 30
    OK 1
    fault id=1 minute=700 command=leak shore dock 30
    > WAIT 1000
    OK 2
    clock minute=700
    event n=1 minute=700 kind=fault result=ok command=leak shore dock 30
    > STOP shore 180
    OK 0
    > ADVANCE 300
    OK 1
    clock minute=1000
    > LOG 1
    OK 3
    event n=2 minute=700 kind=operator warned=none command=stop shore 180
    event n=3 minute=880 kind=mended loop=shore at=dock
    event n=4 minute=880 kind=restarted loop=shore

When the clock reaches a fault's minute, it's carried out as if typed just then. Until then it's a surprise: estimates, warnings, `FORECAST` and refusals know nothing of it. Anyone who asks for `SCHEDULE` can see it, though.

A scheduled `TRIP` of a stopped pump is logged and dropped. A scheduled `WEATHER` that would freeze a stopped loop is logged as `would_freeze`, and then held. It comes, and is logged as `ok`, in the first later minute with no pump stopped, before that minute's own faults. A tripped pump doesn't hold it. Meanwhile it's a waiting fault, with its old minute and id. The latest weather wins, so another `WEATHER` that's accepted or held removes it, unlogged. A typed `WEATHER` that's refused isn't held.

The log keeps the latest 1,000 events.

| `kind` | What happened |
|-|-|
| `operator` | A `PUMP`, `STOP`, `START`, `BOILER` or `CABLE` was accepted. `warned` names the loops that its reply warned of, or is `none` |
| `fault` | A typed fault was accepted, a scheduled one fell due, or held weather came. `result` is `ok`, or the name of the error |
| `mended` | The leak in that stretch was mended |
| `restarted` | A stop or a trip ran out, even in a frozen loop |
| `frozen` | A loop went from no ice to some. `at` is its first icy stretch in the order of flow |
| `thawed` | A loop's last ice melted |

## What's proved
These rules are proved for the plant's own model of cooling. They cover what a command does to the plant, the schedule and the log, and which warnings it finds. Reading a request and writing its reply are only tested, and it isn't proved that a command always finishes.

A tick is one minute of the running clock. "Only time passes" means that no command is typed, no scheduled fault falls due and no held weather comes. Timers may still run out.

**Water**
- On each loop's meters, the liters entering equal those drawn, leaked and returned. Every stretch stays exactly full, and gives out as much as it takes in.
- The tank sends exactly what enters the loops, gets all that they return, and is refilled with exactly what's drawn and leaked. It never has ice.
- In each minute, each leak takes its share of what arrives, and then the homes take theirs for that hour.
- While any slug in a loop has ice, no water moves in that loop and its meters stand still. With no ice and a running pump, the whole flow enters.
- A poll chooses `moving` exactly when the pump runs, there's no ice, and the shares above leave some water to enter every stretch in the coming minute. If they don't, it chooses `partly_still`. That a stretch's slugs then move is only tested, as is the line that shows the word.

**Stops, trips and the estimate**
- A stop is refused exactly when there's no such loop, the pump has tripped, or some slug in the loop would have ice by the restart.
- An accepted stop lasts until its restart. Only `START` or another `STOP` for that loop, or `RESET`, can end or move it.
- A loop has no ice while its stop lasts, or in the minute that it restarts by itself, whatever else is commanded or scheduled. It may still freeze in the very next minute, or once `START` has ended the stop.
- Each minute of a stop is a minute's work on every leak in that loop, and no other minute is. A tripped pump restarts on time.
- The estimate gives the first minute in the coming week at which standing water would have ice, and a stretch that would have it. If the pump stays off until that minute and only time passes, there's no ice before it, and then there is in that stretch. The estimate promises nothing once the pump has restarted.

**Cables' timers**
- A cable that's set for so many minutes is on until the clock has moved that far, and off from then on, by ticks, `ADVANCE` or `WAIT`, and whether or not water is moving. No other cable switches by itself.
- Only `RESET`, or an accepted `CABLE` for that stretch or its whole loop, can replace or remove a timer.
- A minute's warming by a cable gives the same heat, and uses the same electricity, with or without a timer. A cable that's off uses none. The totals over a whole exercise are only tested.

**Warnings**
- An accepted `PUMP`, `STOP`, `START`, `BOILER` or `CABLE` replies with the warnings for the plant as that command has left it. Looking ahead changes nothing in the plant.
- A warning comes true. If only time passes, by ticks, `ADVANCE` or `WAIT`, the loop goes from no ice to some in that minute, and in no earlier one. It then has ice in that stretch, and in none before it in the order of flow.
- Silence can be trusted. A loop that gets no warning doesn't go from no ice to some in the next 1,440 minutes, or if its pump is off, until 1,440 minutes after its restart, so long as only time passes. So if it has no ice now, it has none in that time. No warning is about a later minute.

**The schedule and the log**
- Each minute, the plant runs, and then is left just as if these had been typed: any held weather, if no pump is stopped, and then that minute's faults in order of id. Faults for later minutes stay in the schedule, and none but held weather is left behind by the clock.
- Scheduled weather is never lost to a stop. Of the weather that's tried in a minute, the latest is then in force and nothing is held, or else it would freeze a stopped loop and is held. It stays held until it's tried again, unless `CANCEL`, `RESET` or a later `WEATHER` that's accepted or held removes it.
- A tick, `ADVANCE` and `WAIT` all do nothing but pass such minutes, so the same minutes give the same plant, schedule and log by any of them.
- `WAIT` ends at the first minute that adds to the log, or else runs its whole time.
- `AT` is refused exactly when it names no such loop or stretch, its minute isn't after now, or 100 faults are waiting, counting held weather. Otherwise it adds just that fault, with the next id. `CANCEL` removes just its fault, and is refused exactly when that isn't waiting. Neither changes the plant or the log.
- In each minute, a loop is logged as frozen once if it went from no ice to some, as thawed once if it went from some to none, and otherwise as neither. No command logs either by itself, so a loop has ice exactly when it has been logged as frozen once more than as thawed, counting events that have been dropped.
- An accepted operator's command or typed fault adds one event, at that minute. Events are numbered from 1 without gaps, and the latest 1,000 are kept.

**Commands**
- Apart from `STOP`, `AT` and `CANCEL`, a command is refused exactly when it names no such loop or stretch, starts a tripped pump, trips a stopped one, or would bring ice during a stop. A refused command changes nothing.
- An accepted one sets what it names, and changes nothing else in the plant. Until a fault falls due or held weather comes, `ADVANCE` and `WAIT` only run the plant's minutes one by one. `RESET` makes a new plant with its seed, and empties the schedule and the log.
- Only `PAUSE` and `RESUME` hold or release the clock. A tick runs one minute, or changes nothing if it's paused.

**Limits of the physics**
- In a loop that stands still, water never cools below its surroundings, and a cable warms it only while it's on, and never beyond 10 °C.
- In each minute, the boiler brings a colder tank up to its setting, or else gives its full 150 kW. It never overshoots or gives more, and all of its heat is counted. Turning that heat into liters of fuel is only tested.

## What's only tested
- That the model is sound physics. Cooling, freezing, mixing, the cables and the boiler's fuel are compared with textbook formulas. The proofs about ice use the same formula for cooling as the plant does, so they can't show that it's right.
- That slugs move along a stretch in order, and the temperature of moving water, from the tank and back to it. Of moving water, only the liters are proved.
- That a whole exercise with timers gives the same heat and uses the same electricity as one whose cables are switched off by hand. Random exercises are compared with an operator who does that. That a timer's running out isn't logged is only tested too.
- The state in which a new plant starts, such as that it has no timers.
- The weather, and that a made-up year never jumps, even as it repeats.
- How a warning's loop, minute and stretch are written in its line, that the lines come once each and in order, that the instructor's commands give none, and that a reply is quick even during a stop or a trip of a week.
- The `mended` and `restarted` events, the event of a fault that falls due or of held weather that comes, the stretch that a `frozen` event names, the loops in `warned`, and the order of a minute's events. Random exercises are compared with an instructor who types each fault and writes the log by hand.
- The lines that `AT`, `SCHEDULE`, `LOG` and `WAIT` reply with, that polls show nothing of a waiting or held fault, and that replies and the clock are quick when the schedule and the log are full.
- Parsing, which error a refusal gives and its figures, and all that polls print.
- The options, the pace of the running clock, even when its ticks are late, when an unknown command closes a connection, the limits on a line, on silence and on clients, and clients that act at the same time.

## What's checked as it runs
Each number's range is checked as it's read, and arithmetic and indexes that aren't proved safe are checked as they run. A command runs on a draft, so if one of those fails, the plant is left as it was.

The rules of the model are in NOTES.md.
