// These tests run the real main on a simulated network, disk and clock.
import server/scenarios { write_bytes }

with scenarios

fn with_server(scenario: fn()) { scenarios.run(main, settings: ["--port", "8090"], scenario) }

// Sends lines on the named connection, which stays open. Returns the replies, or "" if none came.
fn send(connection: Str, lines: Str) -> Text {
  write_bytes(connection, "{lines}\n", 10s).bytes().utf8_lossy().trim_end()
}

// Sends lines that all have to be accepted.
fn accept(connection: Str, lines: Str) {
  replies = send(connection, lines).lines()
  expect replies.size == lines.lines().size
  expect replies.filter(reply => not reply.starts_with("OK")) == []
}

// The east crew gets 20 m³/s, and the west crew 10. The crosscut is almost sealed by its door.
const mine = """
  TUNNEL shaft surface foot 0.5
  TUNNEL east foot top 1
  TUNNEL west foot top 4
  TUNNEL crosscut foot top 0.1
  DOOR crosscut 1000000
  TUNNEL raise top surface 0.5
  FAN raise 0:1600 100:600
  AREA east-crew east 15
  AREA west-crew west 9
  """

test "a new mine is at revision 0, and blank lines and comments get no reply" {
  with_server(() => {
    expect send("ann", "\n# a note\nREVISION # why not") == "OK revision=0"
  })
}

test "a line that isn't a command closes the connection, and the lines after it aren't run" {
  with_server(() => {
    reply = write_bytes("stranger", "HELLO\nREVISION\n", 1s)
    expect reply.bytes() == "ERR unknown that isn't a command\n"
    expect reply.is_closed()
  })
}

test "QUIT and a line that's too long each close the connection" {
  with_server(() => {
    expect write_bytes("ann", "QUIT\n", 1s).is_closed()
    expect send("bo", "x".repeat(5_000)) == "ERR long a line may have 4096 bytes"
  })
}

test "opening a door starves crews elsewhere, but only in the session that opened it" {
  with_server(() => {
    for planner in ["ann", "bo"] { accept(planner, "BEGIN\n{mine}") }
    expect send("ann", "CHECK\nDOOR crosscut open\nCHECK") == "OK starved=0\nOK\nOK starved=2"
    expect send("bo", "CHECK") == "OK starved=0"
  })
}

test "edits need a session, and a rollback ends it" {
  with_server(() => {
    expect send("ann", "TUNNEL t a b 1") == "ERR no-session send BEGIN first"
    expect send("ann", "BEGIN\nTUNNEL t a b 1") == "OK revision=0\nOK"
    expect send("ann", "BEGIN") == "ERR in-session send COMMIT or ROLLBACK first"
    expect send("ann", "TUNNEL t") == "ERR bad write TUNNEL name from to resistance"
    expect send("ann", "ROLLBACK\nROLLBACK") == "OK\nERR no-session send BEGIN first"
    expect send("ann", "BEGIN\nDROP TUNNEL t") == "OK revision=0\nERR missing there's no airway t"
  })
}
