// water-plant --listen HOST:PORT [--seed N] [--speed N] [--paused]
//
// A simulated village water plant for operators to practice on. README.md lists the commands.
import cli
import net
import shared_state
import tasks
import server/listener
import ./commands { Shared, Simulator }
import ./talk

type Speed = Int where 1 <= it <= 6_000

data Options is cli.Cli {
  listen: net.Address,  // where clients connect
  seed: Int = 1,        // chooses the made-up weather
  speed: Speed = 60,    // how many times faster than real time the clock runs
  paused: Bool,         // start with the clock paused
}

// The exit code is 2 for a bad option, and 1 for any other failure.
fn main() {
  Options { listen: address, seed, speed, paused } = cli.read<Options>("water-plant")
  with Shared = shared_state.new(Simulator.new(seed, paused)) {
    has_listened = listener.serve(
      address.host,
      address.port,
      talk.options,
      port => Console.line("listening on {address.line_with_port(port)}"),
      connection => talk.handle_connection(edit connection),
      talk.send_goodbye,
      background: () => run_clock(speed),
    )
    if not has_listened { tasks.quit(1) }
  }
}

// Ticks are due at fixed times, so the work and the lateness of each don't add up.
fn run_clock(speed: Speed) {
  var due = Clock.monotonic()
  loop {
    now = Clock.monotonic()
    due = max(due + 1m / speed, now)  // After a stall, it carries on and doesn't race to catch up.
    if tasks.sleep(due - now) is not :woke { return }
    tasks.isolated(
      () => shared_state.change(Shared, (simulator, _) => simulator.tick())
    ) catch why {
      Log.line("the clock couldn't advance: {why}")
    }
  }
}
