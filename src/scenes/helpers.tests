// What the scenes share. A scene runs the real main on a simulated network, disk and clock.
import tasks
import server/scenarios { write_bytes }
import ../main

with scenarios

// ## Talking to the server

// The planners in drawn tests. Each has a connection of that name.
pub type Who = ann | bo

// Sends lines on the named connection, which stays open. Returns the replies, or "" if none came.
pub fn send(connection: Str, lines: Str) -> Text {
  write_bytes(connection, "{lines}\n", 10s).bytes().utf8_lossy().trim_end()
}

// Sends lines that all have to be accepted.
pub fn accept(connection: Str, lines: Str) {
  replies = send(connection, lines).lines()
  expect replies.size == lines.lines().size
  expect replies.filter(reply => not reply.starts_with("OK")) == []
}

// Returns all the rows of a view.
pub fn list(connection: Str, view: Str) -> List<Text> {
  accept(connection, "CURSOR all {view}")
  send(connection, "FETCH all 1000").lines()[1..].map(row => Text(row))
}

// The airways, areas and flows of the connection's plan.
pub fn everything(connection: Str) -> List<Text> {
  list(connection, "airways") + list(connection, "areas") + list(connection, "flows")
}

// Another planner commits each of these in turn.
pub fn commit_each(plans: [Str]) {
  for lines in plans { accept("loader", "BEGIN\n{lines}\nCOMMIT") }
}

// The planners all send COMMIT at once. Returns their replies.
pub fn commit_at_once(planners: [Str]) -> List<Text> {
  tasks.map(planners, who => send(who, "COMMIT"))
}

// Does that with the server's tasks in many orders, and returns the replies, sorted.
pub fn race(planners: [Str]) -> List<Text> {
  simulate(only: [], () => commit_at_once(planners)).sorted()
}

pub const incomplete =
  "ERR incomplete an earlier request was refused: send DISMISS to go on without it"

pub fn expect_conflict(connection: Str, airway: Str) {
  for line in ["COMMIT", "REFRESH"] {
    expect send(connection, line) == "ERR conflict another planner has changed the airway {airway}"
  }
}

// ## Starting it

pub fn with_flags(flags: [Str], scenario: fn()) {
  scenarios.run(main.main, settings: ["--port", "8090"] + flags, scenario)
}

pub fn with_server(scenario: fn()) { with_flags([], scenario) }

// ## A mine of airways side by side

// The east crew gets 20 m³/s, and the west crew 10. The crosscut is almost sealed by its door.
pub const mine = """
  TUNNEL shaft surface foot 0.5
  TUNNEL east foot top 1
  TUNNEL west foot top 4
  TUNNEL crosscut foot top 0.1
  DOOR crosscut 1000000
  TUNNEL raise top surface 0.5
  FAN raise 0:1600 100:600
  AREA east-crew east 15
  AREA west-crew west 9
  """

pub fn with_mine(scenario: fn()) {
  with_server(() => {
    accept("loader", "BEGIN\n{mine}\nCOMMIT")
    scenario()
  })
}

// Either one leaves the west crew enough air, but the two together don't.
pub const bypasses = ["TUNNEL north foot top 30", "TUNNEL south foot top 30"]

// ## The sample mine

const sample_mine: [u8] = embed "../../examples/mine.txt"

// Ann, Bo and Cy each have a session on the sample mine.
pub fn with_sample(scenario: fn()) {
  with_server(() => {
    expect send("loader", sample_mine.utf8_lossy()).ends_with("OK revision=1")
    for planner in ["ann", "bo", "cy"] { accept(planner, "BEGIN") }
    scenario()
  })
}

// The link carries -3.965894 m³/s, and Ann and Bo each have a session on that.
pub fn with_sample_link(scenario: fn()) {
  with_sample(() => {
    commit_each(["TUNNEL link return-1 level-1 100"])
    for planner in ["ann", "bo"] { accept(planner, "REFRESH") }
    scenario()
  })
}

// ## A mine with a bridge

// The link carries 6.066401 m³/s from east to west. Ann and Bo each have a session on that.
pub fn with_bridge(scenario: fn()) {
  with_server(() => {
    accept(
      "loader",
      """
        BEGIN
        TUNNEL shaft surface top 0.1
        FAN shaft 0:2000 100:0
        TUNNEL east-in top east 1
        TUNNEL west-in top west 2
        TUNNEL east-out east surface 2
        TUNNEL west-out west surface 1
        TUNNEL link east west 1
        COMMIT
        """,
    )
    for planner in ["ann", "bo"] { accept(planner, "BEGIN") }
    scenario()
  })
}

// On the bridge, this turns the link's air around.
pub const turn_link = "TUNNEL west-out west surface 9"

// The link is declared against its air, which runs from east to west.
pub fn with_backward_link(scenario: fn()) {
  with_bridge(() => {
    accept("loader", "BEGIN\nTUNNEL link west east 1\nCOMMIT")
    for planner in ["ann", "bo"] { accept(planner, "REFRESH") }
    scenario()
  })
}
