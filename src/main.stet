// water-plant --listen HOST:PORT [--seed N]
//
// A simulated village water plant for operators to practice on. README.md lists the commands.
import cli
import net
import shared_state
import tasks
import server/listener
import ./commands { Shared, Simulator }
import ./talk

data Options is cli.Cli {
  listen: net.Address,  // where clients connect
  seed: Int = 1,        // chooses the made-up weather
}

// The exit code is 2 for a bad option, and 1 for any other failure.
fn main() {
  Options { listen: address, seed } = cli.read<Options>("water-plant")
  with Shared = shared_state.new(Simulator.new(seed)) {
    has_listened = listener.serve(
      address.host,
      address.port,
      talk.options,
      port => Console.line("listening on {address.line_with_port(port)}"),
      connection => talk.handle_connection(edit connection),
      talk.send_goodbye,
    )
    if not has_listened { tasks.quit(1) }
  }
}
