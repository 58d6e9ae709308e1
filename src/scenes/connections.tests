// What a connection accepts, what closes it, and what clients share.
import server/scenarios { wait, write_bytes }
import ../main { with_options }
import ./helpers { at_minute_600, command, reading, send, send_as, send_at_once, with_server }

fn is_closed(connection: Str) -> Bool { write_bytes(connection, "", 100ms).is_closed() }

test "clients share one plant" with scenarios {
  with_server(() => {
    expect send_as("ann", "ADVANCE 1500") == "OK 1\nclock minute=1500\n"
    expect send_as("bo", "\r\nstatus\r").contains("\nclock minute=1500 day=2 time=01:00")
  })
}

test "clients that advance the clock at once each move it" with scenarios {
  with_server(() => {
    replies = send_at_once(["ADVANCE 1", "ADVANCE 1", "ADVANCE 1"])
    expect replies.sorted() == List.filled_by(3, i => "OK 1\nclock minute={i + 1}\n")
  })
}

test "HELP lists every command" with scenarios {
  with_server(() => {
    expect send("HELP").starts_with("OK 23\nSTATUS\nSHOW loop\n")
    expect send("HELP").contains("\nLEAK loop stretch liters_per_minute(1..400)\n")
    expect send("HELP").contains(" or CABLE loop [stretch] ON minutes(1..10080)\n")
    verbs = send("HELP").lines().filter_map(line => line.words().first())
    for verb in ["AT", "SCHEDULE", "CANCEL", "LOG", "WAIT"] { expect verbs.has(verb) }
  })
}

test "a blank line gets no reply" with scenarios {
  with_server(() => { expect send("\n \t\r\nPAUSE") == "OK 0\n" })
}

test "a line may have 256 bytes, not counting its ending" with scenarios {
  ending = each("", "\r")
  with_server(() => {
    expect send("PAUSE".pad_end(256) + ending) == "OK 0\n"
    expect send("PAUSE".pad_end(257) + ending) == "ERR line_too_long\n"
  })
}

test "bad arguments get the command's usage, and the connection stays open" with scenarios {
  with_server(() => {
    expect send("ADVANCE 0") == "ERR usage ADVANCE minutes(1..10080)\n"
    expect send("ADVANCE 1") == "OK 1\nclock minute=1\n"
  })
}

test "an unknown name is refused" with scenarios {
  with_server(() => {
    expect send(each("LEAK town creek 5", "CABLE town creek ON")) == "ERR no_such_stretch\n"
    expect send(each("SHOW moon", "PUMP moon 50", "SLUGS moon feed")) == "ERR no_such_loop\n"
    expect send("SLUGS town creek") == "ERR no_such_stretch\n"
  })
}

test "QUIT, a long line or an unknown command closes a new connection" with scenarios {
  (line, expected) = each(
    ("QUIT", "OK 0\n"),
    ("HELO village", "ERR unknown_command\n"),
    ("STATUS".pad_end(300), "ERR line_too_long\n"),
  )
  with_server(() => {
    reply = write_bytes("ann", "{line}\nADVANCE 5\n", 1s)
    expect reply.bytes() == expected.bytes
    expect reply.is_closed()
    expect send_as("bo", "STATUS").contains("clock minute=0 ")
  })
}

test "a typo or a comment after a good command is refused, and the script goes on" with scenarios {
  first = "fault id=1 minute=700 command=trip town 5\n"
  second = "fault id=2 minute=800 command=leak shore dock 30\n"
  at_minute_600(() => {
    expect send_as("bo", "AT 700 TRIP town 5\n# now the leak\nstauts\nAT 800 LEAK shore dock 30")
      == "OK 1\n{first}ERR unknown_command\nERR unknown_command\nOK 1\n{second}"
    expect send_as("bo", "SCHEDULE") == "OK 2\n{first}{second}"
  })
}

test "an unknown command closes a connection that has had only refusals" with scenarios {
  at_minute_600(() => {
    reply = write_bytes("bo", "SHOW moon\nPOST / HTTP/1.1\nRESET 2\n", 1s)
    expect reply.bytes() == "ERR no_such_loop\nERR unknown_command\n".bytes
    expect reply.is_closed()
    expect reading("STATUS", "clock", "minute") == "600"
  })
}

// The reply is given by how it starts.
table Line | sent: Str     | reply: Str {
  advance  | "ADVANCE 1"   | "OK 1"
  poll     | "SCHEDULE"    | "OK 0"
  help     | "HELP"        | "OK 23"
  blank    | " "           | ""
  misused  | "ADVANCE 0"   | "ERR usage"
  bad_poll | "SHOW moon"   | "ERR no_such_loop"
  refused  | "CANCEL 1"    | "ERR no_such_fault"
  typo     | "advnace 1"   | "ERR unknown_command"
  comment  | "# ADVANCE 1" | "ERR unknown_command"
  arrow    | "\u{1b}[A"    | "ERR unknown_command"
  too_long | "ADVANCE 1"   | "ERR line_too_long"
}

test "a script runs to its end, unless it has a long line, or an unknown one before any OK" (
  lines: [Line; 5],
) with scenarios {
  var script = "", expected = List<Str>(), is_open = true
  for line in lines {
    script.add("{line.sent.pad_end(if line is :too_long { 257 } else { 0 })}\n")
    if not is_open or line is :blank { continue }
    expected.push(line.reply)
    is_stranger = expected.all(reply => reply.starts_with("ERR"))
    is_open = line is not :too_long and not (is_stranger and line.reply == "ERR unknown_command")
  }

  with_server(() => {
    command(["PAUSE"])  // Another connection's OK doesn't count.
    answer = write_bytes("bo", script, 1s)
    text = answer.bytes().utf8_lossy()
    replies = text.lines().filter(line => line.starts_with("OK ") or line.starts_with("ERR "))
    expect replies.size == expected.size
    for i, reply in replies { expect reply.starts_with(expected[i]) }
    expect answer.is_closed() == not is_open
    expect reading("STATUS", "clock", "minute") == "{expected.count(reply => reply == "OK 1")}"
  })
}

test "a client is disconnected after 30 silent minutes, and no sooner" with scenarios {
  last_sent = each("", "PAUSE\n", "PAU")
  with_options(["--paused", "--speed", "1"], () => {
    _ = write_bytes("ann", last_sent, 100ms)
    _ = write_bytes("bo", last_sent, 100ms)
    wait(29m + 50s)
    expect not is_closed("ann")
    _ = send_as("bo", "")
    wait(20s)
    expect is_closed("ann") and not is_closed("bo")
  })
}
