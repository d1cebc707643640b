// Nobody sees a planner's edits until they're committed.
import server/scenarios
import ./helpers { Who, accept, mine, send, with_flags, with_server }

with scenarios

test "opening a door starves crews elsewhere, but only in the session that opened it" {
  with_server(() => {
    for planner in ["ann", "bo"] { accept(planner, "BEGIN\n{mine}") }
    expect send("ann", "CHECK\nDOOR crosscut open\nCHECK")
      == "OK starved=0 reversed=0\nOK\nOK starved=2 reversed=0"
    expect send("bo", "CHECK") == "OK starved=0 reversed=0"
  })
}

// Every planner draws from these, so they use the same names for airways, savepoints and cursors.
const requests: List<Text> = [
  "TUNNEL north foot top 30",
  "TUNNEL north foot top 900",
  "DROP TUNNEL north",
  "RENAME TUNNEL west north",
  "RENAME TUNNEL north west",
  "DOOR crosscut open",
  "DOOR crosscut 500",
  "FAN raise off",
  "AREA north-crew north 1",
  "DROP AREA west-crew",
  "UPSET ajar 40 crosscut:open",
  "DROP UPSET ajar",
  "DOOR nowhere 1",
  "DISMISS",
  "SAVEPOINT s",
  "ROLLBACK TO s",
  "RELEASE s",
  "CURSOR c airways",
  "CURSOR c supply",
  "CURSOR c upsets",
  "CURSOR c exposed",
  "CURSOR c risks",
  "FETCH c 2",
  "CLOSE c",
  "CHECK",
  "REFRESH",
  "REVISION",
  "COMMIT",
  "ROLLBACK",
]

type Pick = Int where 0 <= it < 29

expect requests.size == 29

data Exchange { who: Who, lines: Text, reply: Text }

// Plays a script on a new server, which keeps its data in `folder`. A planner who has no session
// begins one before their next request.
fn play(folder: Str, script: [(Who, Text)]) -> List<Exchange> {
  var exchanges = List<Exchange>()
  with_flags(["--data", folder], () => {
    accept("loader", "BEGIN\n{mine}\nCOMMIT")
    var in_session = Set<Who>()
    for (who, lines) in script {
      begin = if in_session.add(who) { "BEGIN\n" } else { "" }
      exchange = Exchange { who, lines, reply: send(who.name, "{begin}{lines}") }
      if exchange.ends_session() { in_session.swap_remove(who) }
      exchanges.push(exchange)
    }
  })

  exchanges
}

fn Exchange.ends_session(self) -> Bool {
  @lines is "COMMIT" | "ROLLBACK" and not @reply.contains("ERR")
}

// Plays the script twice, the second time without the sessions that Ann didn't commit.
fn expect_bo_sees_no_difference(script: [(Who, Text)]) {
  first = play("first", script)
  var public = List<(Who, Text)>(), is_committed = false
  for _, it in reverse first {
    if it.who == :ann and it.ends_session() { is_committed = it.lines == "COMMIT" }
    if it.who == :bo or is_committed { public.push((it.who, it.lines)) }
  }

  second = play("second", public.reversed())
  expect first.filter(it => it.who == :bo) == second.filter(it => it.who == :bo)
}

test "Bo's replies don't depend on what Ann doesn't commit" (picks: List<(Who, Pick)>) {
  set_time_limit(120s)
  expect_bo_sees_no_difference(picks.map(((who, pick)) => (who, requests[pick])))
}

test "no request of Bo's shows Ann's edits, her refused commit, or that she's at her limits" {
  var script = List<(Who, Text)>()
  for i in 0..16 {
    name = if i == 0 { "" } else { "{i}" }
    script.push((:ann, "SAVEPOINT s{name}\nCURSOR c{name} flows"))
  }

  script.push((:ann, "TUNNEL north foot top 1\nAREA north-crew north 1\nDOOR crosscut open"))
  script.push((:ann, "UPSET ajar 90 crosscut:open\nCHECK"))
  script.push((:ann, "COMMIT"))
  script.push((:ann, "RENAME TUNNEL west old-west"))
  script.push((:ann, "DOOR nowhere 1"))
  for request in requests {
    for lines in [request, "COMMIT", "ROLLBACK"] { script.push((:bo, lines)) }
  }

  expect_bo_sees_no_difference(script)
}
