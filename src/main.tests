// The program itself: its options, its running clock, a full server and a shutdown. What a client
// sees is tested in scenes/, which has a file for each subject.
import sim
import tasks
import server/scenarios { checkpoint, send_sigterm, wait, write_bytes }
import ./scenes/helpers { command, reading, send, send_as, with_server }

// Every scene starts the server through this, since no other file can name `main`.
pub fn with_options(options: [Str], scenario: fn()) {
  scenarios.run(main, settings: ["--listen", "127.0.0.1:8090"] + options, scenario)
}

// The real server has room for as many clients as the machine does.
fn serve_one_client() -> u8 {
  with Shared = shared_state.new(Simulator.new(1, true)) {
    has_listened = listener.serve(
      "127.0.0.1",
      scenarios.port,
      listener.Options { ..talk.options, max_connections: 1 },
      _ => {},
      connection => talk.handle_connection(edit connection),
      talk.send_goodbye,
    )
    if has_listened { 0 } else { 1 }
  }
}

// Runs the clock at a minute a second beside `other_work`, and returns the minute that it reached.
fn minute_after(other_work: concurrent fn()) -> Int {
  with Shared = shared_state.new(Simulator.new(1, false)) {
    tasks.cancel_when(other_work, () => run_clock(60))
    shared_state.read(Shared, simulator => simulator.plant.now)
  }
}

test "--seed chooses the weather" with scenarios {
  with_options(["--paused", "--seed", "7"], () => {
    forecast = send("FORECAST")
    command(["WEATHER SEED 7"])
    expect send("FORECAST") == forecast
  })
}

test "a bad option ends the program with 2, and a port that's taken with 1" with scenarios {
  (options, exit_code) = each(("--speed 0", 2), ("--speed 6001", 2), ("--speed 6000", 1))
  with_server(() => {
    expect scenarios.run_command("--listen 127.0.0.1:8090 {options}").exit_code == exit_code
  })
}

test "by default, a simulated minute passes each second" with scenarios {
  with_options([], () => {
    wait(100.5s)
    expect reading("STATUS", "clock", "minute") == "100"
  })
}

test "the clock runs by itself, at its speed, until it's paused" with scenarios {
  with_options(["--speed", "6"], () => {
    wait(55s)
    expect send("STATUS").contains("clock minute=5 day=1 time=00:05 state=running\n")
    command(["PAUSE"])
    wait(30s)
    expect send("STATUS").contains("clock minute=5 day=1 time=00:05 state=paused\n")
    command(["RESUME"])
    wait(20s)
    expect reading("STATUS", "clock", "minute") == "7"
  })
}

test "the clock keeps its pace when other work makes its ticks late" {
  minute = minute_after(() => {
    for _ in 0..335 {  // 100.5 seconds in all
      sim.block_core(300ms)
      _ = tasks.sleep(0s)
    }
  })

  expect minute == 100
}

test "after a stall, the clock carries on without the minutes that it missed" {
  minute = minute_after(() => {
    _ = tasks.sleep(5.5s)
    sim.block_core(60s)
    _ = tasks.sleep(10.5s)
  })

  expect minute == 5 + 2 + 10  // The tick that was held up runs, and the next is due at once.
}

test "a full server turns a newcomer away, until a client has left" with scenarios {
  scenarios.run(serve_one_client, () => {
    expect send_as("ann", "ADVANCE 1").starts_with("OK ")
    refusal = write_bytes("bo", "ADVANCE 5\n", 1s)
    expect refusal.bytes() == "ERR server_full\n".bytes
    expect refusal.is_closed()

    expect send_as("ann", "QUIT").starts_with("OK ")
    scenarios.close("ann")
    expect send_as("cy", "ADVANCE 1") == "OK 1\nclock minute=2\n"
  })
}

test "a shutdown doesn't wait for an idle client" with scenarios {
  with_server(() => {
    expect send("STATUS").starts_with("OK ")
    since = checkpoint()
    send_sigterm()
    expect since.exit_codes() == [0]
    elapsed_ms = checkpoint().at - since.at
    expect elapsed_ms < 1000
  })
}
