// These tests run the real main on a simulated network, disk and clock.
import server/scenarios { write_bytes }

with scenarios

fn with_server(scenario: fn()) { scenarios.run(main, settings: ["--port", "8090"], scenario) }

// Sends lines on the named connection, which stays open. Returns the replies, or "" if none came.
fn send(connection: Str, lines: Str) -> Text {
  write_bytes(connection, "{lines}\n", 10s).bytes().utf8_lossy().trim_end()
}

test "a new mine is at revision 0, and blank lines and comments get no reply" {
  with_server(() => {
    expect send("ann", "\n# a note\nREVISION # why not") == "OK revision=0"
  })
}

test "a line that isn't a command closes the connection, and the lines after it aren't run" {
  with_server(() => {
    reply = write_bytes("stranger", "HELLO\nREVISION\n", 1s)
    expect reply.bytes() == "ERR unknown that isn't a command\n"
    expect reply.is_closed()
  })
}

test "QUIT and a line that's too long each close the connection" {
  with_server(() => {
    expect write_bytes("ann", "QUIT\n", 1s).is_closed()
    expect send("bo", "x".repeat(5_000)) == "ERR long a line may have 4096 bytes"
  })
}
