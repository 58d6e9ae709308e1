# Arctic Water Loop Plant

This is a TCP server on which new operators practice keeping a village's drinking water from freezing. An instructor sets the weather and causes faults, and an operator answers with the pumps, the boiler and the warming cables.

The boiler heats a tank, and three pumps send its water around three loops of pipe. Each loop is made of stretches, and each stretch has an electric cable that can warm it. The plant follows bodies of water, called slugs, a minute at a time, as they cool along each stretch and mix on return. Water that stands still can freeze, and a frozen stretch blocks its whole loop until it thaws.

## Running it
Build the server, and start it with its clock paused:

    stet build
    tmp/main --listen 127.0.0.1:9000 --paused

Then connect from another terminal with any line client, such as `nc 127.0.0.1 9000`. All connections share one plant, and anyone may give any command. There's no sign-in, so listen only where everyone who can connect is welcome to run the plant. Nothing is saved when the server ends.

Without `--paused`, a simulated minute passes each second. `--speed N` runs the clock N times faster than real time (1 to 6000, and 60 by default), and `--seed N` chooses the weather.

## A first exercise
The task is to get a leak mended in a storm, without freezing its loop. Here `>` marks what you type. Start a new plant, let it settle for ten hours, and look at it:

    > RESET 1
    OK 0
    > ADVANCE 600
    OK 1
    clock minute=600
    > STATUS
    OK 6
    clock minute=600 day=1 time=10:00 state=paused
    weather time=10:00 air_c=-31.60 wind_kph=5
    boiler set_c=8.00 tank_c=8.00 output_kw=40.654 fuel_l=44.043 refilled_l=8930.400
    loop name=town pump=running restart_in_min=none pump_lpm=120 water=moving return_c=7.19 ice_in_min=538 ice_at=clinic cables_kwh=0.000
    loop name=ridge pump=running restart_in_min=none pump_lpm=120 water=moving return_c=6.15 ice_in_min=367 ice_at=creek cables_kwh=0.000
    loop name=shore pump=running restart_in_min=none pump_lpm=120 water=moving return_c=6.61 ice_in_min=208 ice_at=boardwalk cables_kwh=0.000

If its water stood still from now on, the shore loop would have ice at the boardwalk in 208 minutes. As the instructor, bring in a storm of -45 °C and 40 kph, and spring a leak of 30 liters a minute:

    > WEATHER STEADY -45 40
    OK 0
    > LEAK shore dock 30
    OK 0

Now you're the operator. The crew needs the pump stopped for 180 minutes, but the plant refuses that, because the dock would freeze first:

    > STOP shore 180
    ERR would_freeze loop=shore ice_in_min=114 ice_at=dock

Switch on the shore's cables for those three hours, and the stop is accepted:

    > CABLE shore ON 180
    OK 0
    > STOP shore 180
    OK 0

Skip ahead to the next event. The leak is mended, and the pump restarts by itself:

    > WAIT 1000
    OK 3
    clock minute=780
    event n=5 minute=780 kind=mended loop=shore at=dock
    event n=6 minute=780 kind=restarted loop=shore

Let another day pass. Nothing happens in it, so look at the result:

    > WAIT 1440
    OK 1
    clock minute=2220
    > SHOW shore
    OK 6
    loop name=shore pump=running restart_in_min=none pump_lpm=120 water=moving return_c=5.83 ice_in_min=105 ice_at=dock cables_kwh=63.140
    meters entered_l=244800.000 drawn_l=8164.800 leaked_l=0.000 returned_l=236635.200 frozen_min=0
    stretch name=feed laid=raised length_m=200 cable=off leak_lpm=0 repair_min=none coldest_c=7.60 ice_pct=0 ice_in_min=168 cable_off_in_min=none
    stretch name=boardwalk laid=raised length_m=450 cable=off leak_lpm=0 repair_min=none coldest_c=6.60 ice_pct=0 ice_in_min=118 cable_off_in_min=none
    stretch name=dock laid=bridge length_m=60 cable=off leak_lpm=0 repair_min=none coldest_c=6.42 ice_pct=0 ice_in_min=105 cable_off_in_min=none
    stretch name=return laid=raised length_m=350 cable=off leak_lpm=0 repair_min=none coldest_c=5.80 ice_pct=0 ice_in_min=130 cable_off_in_min=none

The water is moving, the loop was never frozen (`frozen_min=0`), and the cables used 63.140 kWh. Try it again, and see whether you can use less fuel and electricity.

### Not every exercise can be won
The cables can't hold standing water in the worst weather. So an instructor can set an exercise that can't be won, and the server doesn't say so. After `RESET 1`, `ADVANCE 600` and `CABLE shore ON`, this is how long the shore's water could stand with every cable on:

| Weather | Time until ice |
|-|-|
| `WEATHER STEADY -50 40` | More than a week |
| `WEATHER STEADY -55 40` | 798 minutes, at the dock |
| `WEATHER STEADY -45 100` | 309 minutes, at the dock |

In either of the last two, tripping the shore's pump for that long freezes the loop, whatever the operator does next.

## Commands
A request is one line, in upper or lower case. The reply is `OK n` followed by n lines, or one line that starts with `ERR`.

| Poll | What it shows |
|-|-|
| `STATUS` | The clock, the weather, the boiler and its fuel, and each loop |
| `SHOW loop` | A loop's meters, and each stretch's coldest water, time left and cable |
| `SLUGS loop stretch` | The slugs in a stretch, from its inlet to its outlet |
| `FORECAST` | The next 24 hours of weather |
| `LOG [n]` | The events so far, or only those numbered above n |
| `HELP` | The commands |

A loop's `water` is `frozen` if it has any ice, or else `still` if its pump is off. Otherwise it's `moving` if some water, however little, enters every stretch in the coming minute, and `partly_still` if leaks and homes take it all before that.

`ice_in_min` and `ice_at` are the estimate, which says when and where ice would first form if the water stood still from now on. They're `none` if that's over a week away. The estimate knows the coming weather, and counts on a cable that has a timer only until it goes off.

| Operator's command | What it does |
|-|-|
| `PUMP loop liters_per_minute` | Sets the flow, from 10 to 400 |
| `STOP loop minutes` | Stops the pump, which restarts by itself after that long |
| `START loop` | Ends a stop early |
| `BOILER celsius`, `BOILER OFF` | Sets the tank's temperature, from 1 to 30 |
| `CABLE loop [stretch] ON`, or `OFF` | Switches one stretch's cable, or all of the loop's |
| `CABLE loop [stretch] ON minutes` | Switches it on for that long, after which it goes off by itself |
| `QUIT` | Closes the connection |

A stop is refused if the loop would have ice by the restart, even in that very minute. While a stop lasts, a `CABLE` or `WEATHER` that would bring such ice is refused too, and so is a `TRIP` of that pump. A tripped pump can't be started or stopped.

Each stretch has its own timer, which the latest `CABLE` for that stretch replaces. In `SHOW`, `cable_off_in_min` is the minutes left, or `none` if the cable is off or has no timer. A stop can rely on a timed cable only for the minutes that it has left. A timer's running out isn't logged.

When `PUMP`, `STOP`, `START`, `BOILER` or `CABLE` is accepted, its reply has a warning for each loop that's heading for ice, whichever loop it names and whatever the cause. After `RESET 1` and `ADVANCE 600`:

    > STOP shore 180
    OK 0
    > PUMP shore 40
    OK 1
    warning loop=shore freezes_in_min=214 freezes_at=return

That's when and where the loop next freezes if no more commands come, counted from now. A warning looks 1,440 minutes ahead, or if that loop's pump is stopped or tripped, until 1,440 minutes after its restart. A loop that has ice already is warned if it would thaw and freeze again in that time, and not if it would stay frozen or stay thawed. A warning never refuses a command, and no other reply has one.

| Instructor's command | What it does |
|-|-|
| `LEAK loop stretch liters_per_minute` | Springs a leak of 1 to 400. A crew mends it once `STOP` has held the pump for 180 minutes in all |
| `TRIP loop minutes` | Makes the pump fail for that long, even if the loop freezes |
| `WEATHER STEADY celsius wind_kph` | Holds the air at -60 to 30, and the wind at 0 to 100 |
| `WEATHER SEED number` | Goes back to a made-up year of seasons and storms |
| `AT minute fault` | Schedules a `LEAK`, `TRIP` or `WEATHER` command for that minute of the clock. Up to 100 can be waiting |
| `SCHEDULE` | Lists the waiting faults, by minute and then id |
| `CANCEL id` | Removes a waiting fault |
| `ADVANCE minutes` | Skips ahead |
| `WAIT minutes` | Skips ahead, but no further than the first minute that brings an event, and lists that minute's events |
| `PAUSE`, `RESUME` | Holds and releases the clock. No other command does |
| `RESET seed` | Starts again on January 1, with an empty schedule and log |

`minutes` is from 1 to 10080, which is a week.

| Loop | Its stretches, in the order of flow |
|-|-|
| `town` | `feed`, `school`, `clinic`, `return` |
| `ridge` | `feed`, `creek`, `houses`, `airstrip`, `return` |
| `shore` | `feed`, `boardwalk`, `dock`, `return` |

The errors are `usage`, `no_such_loop`, `no_such_stretch`, `would_freeze`, `pump_tripped`, `pump_stopped`, `too_late`, `schedule_full`, `no_such_fault` and `unknown_command`, and two that always close the connection: `line_too_long` and `server_full`. `unknown_command` closes it too if it hasn't yet had a reply that begins with `OK`, so that nothing runs from a client that speaks another protocol. So begin a script with a command, and not with a comment.

## Scheduling an exercise, and going over it
After `RESET 1` and `ADVANCE 600`:

    > AT 700 LEAK shore dock 30
    OK 1
    fault id=1 minute=700 command=leak shore dock 30
    > WAIT 1000
    OK 2
    clock minute=700
    event n=1 minute=700 kind=fault result=ok command=leak shore dock 30
    > STOP shore 180
    OK 0
    > ADVANCE 300
    OK 1
    clock minute=1000
    > LOG 1
    OK 3
    event n=2 minute=700 kind=operator warned=none command=stop shore 180
    event n=3 minute=880 kind=mended loop=shore at=dock
    event n=4 minute=880 kind=restarted loop=shore

When the clock reaches a fault's minute, it's carried out as if typed just then. Until then it's a surprise: estimates, warnings, `FORECAST` and refusals know nothing of it. Anyone who asks for `SCHEDULE` can see it, though.

A scheduled `TRIP` of a stopped pump is logged and dropped. A scheduled `WEATHER` that would freeze a stopped loop is logged as `would_freeze`, and then held. It comes, and is logged as `ok`, in the first later minute with no pump stopped, before that minute's own faults. A tripped pump doesn't hold it. Meanwhile it's a waiting fault, with its old minute and id. The latest weather wins, so another `WEATHER` that's accepted or held removes it, unlogged. A typed `WEATHER` that's refused isn't held.

The log keeps the latest 1,000 events, and has only these kinds:

| `kind` | What happened |
|-|-|
| `operator` | A `PUMP`, `STOP`, `START`, `BOILER` or `CABLE` was accepted. `warned` names the loops that its reply warned of, or is `none` |
| `fault` | A typed fault was accepted, a scheduled one fell due, or held weather came. `result` is `ok`, or the name of the error |
| `mended` | The leak in that stretch was mended |
| `restarted` | A stop or a trip ran out, even in a frozen loop |
| `frozen` | A loop went from no ice to some. `at` is its first icy stretch in the order of flow |
| `thawed` | A loop's last ice melted |

## What's proved
The proofs cover what each command and each minute do to the plant, the schedule and the log, and which warnings are found. They use the plant's own formula for cooling, so they can't show that it's good physics. It isn't proved that a command always finishes.

Below, "only time passes" means that no command is typed, no scheduled fault falls due and no held weather comes. Timers may still run out.

**Water and heat**
- The liters entering a loop equal those drawn, leaked and returned. The tank sends just what enters the loops, and is refilled with just what's drawn and leaked.
- No water moves in a loop that has ice, or whose pump is off. Otherwise the pump's whole flow enters, and the leaks and homes take their shares.
- A poll chooses `moving` only if those shares leave some water to enter every stretch.
- The tank never has ice. The boiler gives at most 150 kW, and never heats it past its setting.

**Stops and the estimate**
- A stop is refused exactly when there's no such loop, its pump has tripped, or it would have ice by the restart.
- A stopped loop has no ice up to and including its restart, whatever is typed or scheduled, unless `START`, another `STOP` or `RESET` ends that stop. It may still freeze in the very next minute.
- Each minute of a stop, and no other, is a minute's work on every leak in that loop.
- If a pump stays off and only time passes, the first ice forms just when and where the estimate said.

**Warnings**
- A warning comes true. If only time passes, the loop next freezes in that minute and in that stretch.
- Silence can be trusted. If only time passes, a loop that gets no warning doesn't freeze in the time that warnings look ahead. If it has no ice now, it has none in that time.
- Looking ahead changes nothing in the plant.

**Timers**
- A timed cable stays on for just its minutes, unless `CABLE` or `RESET` changes it. In each of them, it heats and costs the same as a cable with no timer.

**The schedule and the log**
- A scheduled fault does to the plant just what typing it in its minute would.
- Scheduled weather is never lost to a stop. The latest that was tried is in force or held, and held weather is tried again once no pump is stopped.
- The same minutes give the same plant, schedule and log, whether they pass by the running clock, `ADVANCE` or `WAIT`. `WAIT` ends at the first that brings an event, or else runs its whole time.
- Every freeze and thaw is logged once, in its own minute, and none is invented. Each accepted operator's command or typed fault adds one event.

**Commands**
- A command that has been read is refused only for the reasons on this page, and then it changes nothing.
- An accepted command sets what it names, and changes nothing else in the plant.

## What's only tested
- The physics is compared with textbook formulas for cooling, freezing, mixing, the cables and fuel. Of moving water only the liters are proved, so its temperatures and the order of its slugs are tested.
- Random exercises are compared with an instructor who types each fault and writes the log by hand. That covers the log's other events, their details and their order.
- Random exercises with timers are compared with an operator who switches the cables off by hand. That covers the totals of heat and electricity.
- Reading requests and writing replies are tested, including all that polls print, the lines of a warning, and which error a refusal gives. So is that polls show nothing of a waiting fault.
- The made-up weather is tested, and so is the state in which a new plant starts.
- The server's options, the pace of its clock, its limits on connections, and clients that act at the same time are tested. The built server is timed on its heaviest commands.

As the server runs, it checks the range of each number that it reads, and any arithmetic or index that isn't proved safe. A command runs on a draft, so if such a check fails, the plant is left as it was.

To run the proofs and the tests, use `stet prove` and `stet test --scripts`. NOTES.md has the rules that must always hold, and the finer rules that this page leaves out.
