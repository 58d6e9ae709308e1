// These tests run the real main on a simulated network and clock.
import tasks
import server/scenarios { checkpoint, send_sigterm, write_bytes }

fn with_server(scenario: fn()) {
  scenarios.run(main, settings: ["--listen", "127.0.0.1:8090"], scenario)
}

// Sends a line on the named connection, which stays open, and returns the reply.
fn send(connection: Str, line: Str) -> Text {
  write_bytes(connection, "{line}\n", 1s).bytes().utf8_lossy()
}

test "clients share one plant" with scenarios {
  with_server(() => {
    expect send("ann", "ADVANCE 1500") == "OK 1\nclock minute=1500\n"
    expect send("bo", "\r\nstatus\r").contains("\nclock minute=1500 day=2 time=01:00")
  })
}

test "clients that advance the clock at once each move it" with scenarios {
  with_server(() => {
    replies = simulate(only: [], () => tasks.map_index(3, i => send("client-{i}", "ADVANCE 1")))
    expect replies.sorted() == List.filled_by(3, i => "OK 1\nclock minute={i + 1}\n")
  })
}

test "bad arguments get the command's usage, and the connection stays open" with scenarios {
  with_server(() => {
    expect send("ann", "ADVANCE 0") == "ERR usage ADVANCE minutes(1..10080)\n"
    expect send("ann", "ADVANCE 1") == "OK 1\nclock minute=1\n"
  })
}

test "QUIT, a long line or an unknown command closes the connection" with scenarios {
  (line, expected) = each(
    ("QUIT", "OK 0\n"),
    ("HELO village", "ERR unknown_command\n"),
    ("STATUS".pad_end(300), "ERR line_too_long\n"),
  )
  with_server(() => {
    reply = write_bytes("ann", "{line}\nADVANCE 5\n", 1s)
    expect reply.bytes() == expected.bytes
    expect reply.is_closed()
    expect send("bo", "STATUS").contains("clock minute=0 ")
  })
}

test "a shutdown doesn't wait for an idle client" with scenarios {
  with_server(() => {
    expect send("ann", "STATUS").starts_with("OK ")
    since = checkpoint()
    send_sigterm()
    expect since.exit_codes() == [0]
    elapsed_ms = checkpoint().at - since.at
    expect elapsed_ms < 1000
  })
}

test "the forecast comes true, and the weather can be set" with scenarios {
  with_server(() => {
    _ = send("ann", "ADVANCE 30")
    forecast = send("ann", "FORECAST")
    expect forecast.lines().size == 25
    _ = send("ann", "ADVANCE 270")
    expect send("ann", "STATUS").lines()[2] == forecast.lines()[5]

    expect send("ann", "WEATHER STEADY -40.5 25") == "OK 0\n"
    expect send("ann", "STATUS").contains("weather time=05:00 air_c=-40.50 wind_kph=25\n")
    expect send("ann", "WEATHER SEED 1") == "OK 0\n"
    expect send("ann", "STATUS").lines()[2] == forecast.lines()[5]
  })
}
