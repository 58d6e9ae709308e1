// Handles one connection: it reads each line, parses it, and sends the reply.
import net
import shared_state
import server/listener
import ./commands { Shared }
import ./polls
import ./protocol { Command, Poll }
import ./refusal { Refusal }

const max_line_size = 256

pub const options: listener.Options = listener.Options {
  idle_timeout: 30m,  // People type these commands, and think between them.
  shutdown_timeout: 4s,
}

pub fn handle_connection(edit connection: listener.Connection) {
  var has_had_ok = false
  loop {
    connection.mark_idle()  // A shutdown doesn't wait for a connection that is between requests.
    line = connection.read_line(max_line_size)
    if line.trim().is_empty() { continue }

    request = protocol.parse(line) catch e {
      match e {
        :unknown_verb => {
          connection.send("ERR unknown_command\n")

          // The client may be speaking another protocol, so its later lines mustn't run as
          // commands.
          if not has_had_ok { return }
        }
        :bad_arguments(verb) => connection.send("ERR usage {verb.usage}\n")
      }

      continue
    }

    reply = match request {
      :poll(poll) => answer_poll(poll)
      :command(command) => run_command(command, protocol.plain_words(line))
      :help => ok(protocol.Verb.all.map(verb => "{verb.usage}"))
      :quit => return connection.send(ok([]))
    }

    if reply.starts_with("OK") { has_had_ok = true }
    connection.send(reply)
  }
}

fn answer_poll(poll: Poll) -> Text {
  ok(shared_state.read(Shared, simulator => polls.answer(simulator, poll))) catch refusal {
    refused(refusal)
  }
}

fn run_command(command: Command, words: Str) -> Text {
  ok(shared_state.change(Shared, (simulator, _) => simulator.run(command, words))) catch refusal {
    refused(refusal)
  }
}

// A successful reply says how many lines follow it.
fn ok(lines: [Text]) -> Text {
  var reply = "OK {lines.size}\n"
  for line in lines { reply.add("{line}\n") }
  reply
}

fn refused(refusal: Refusal) -> Text { "ERR {refusal.message()}\n" }

// The listener calls this whenever a connection ends, unless handle_connection returned normally.
pub fn send_goodbye(socket: net.Conn, reason: listener.EndReason) {
  match reason {
    :full => _ = Net.write(socket, "ERR server_full\n")
    :too_long => _ = Net.write(socket, "ERR line_too_long\n")
    :draining | :idle | :stopped(_) | :closed | :aborted => {}
  }
}
