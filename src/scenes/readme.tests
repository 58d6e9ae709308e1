// The sessions that README.md shows.
import server/scenarios
import ./helpers { command, send, with_server }

test "README.md's session has a stop refused, and then a cable that it relies on" with scenarios {
  refusal = "ERR would_freeze loop=shore ice_in_min=208 ice_at=boardwalk\n"
  with_server(() => {
    command(["ADVANCE 600"])
    expect send("STOP shore 240") == refusal
    expect send("CABLE shore ON") == "OK 0\n"
    expect send("STOP shore 240") == "OK 0\n"
    expect send("CABLE shore OFF") == refusal
    command(["START shore", "CABLE shore OFF"])
    expect send("SHOW shore").count(" cable=off ") == 4
  })
}
