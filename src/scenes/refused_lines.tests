// A mistyped or refused line never loses an open plan, and never lets it commit without that line.
import server/scenarios { write_bytes }
import ./helpers {
  accept, commit_each, everything, incomplete, list, send, with_mine, with_sample, with_server,
}

with scenarios

const unknown = "ERR unknown that isn't a command"

// Sends a line in the middle of a session, and returns its reply. The plan has to stay as it was,
// and whatever follows, it mustn't commit until the line is dismissed or rolled back.
fn refusal_of(line: Str) -> Text {
  var reply: Text = ""
  with_sample(() => {
    commit_each(["DOOR crosscut open\nFAN haulage 0:1500 40:1100 80:0"])
    accept("ann", "REFRESH\nRENAME TUNNEL ug2 ug2-stope\nUPSET ajar 75 crosscut:open raise:on")
    accept("ann", "SAVEPOINT s")
    before = everything("ann") + list("ann", "upsets")
    reply = send("ann", line)
    expect send("ann", "COMMIT") == incomplete
    expect everything("ann") + list("ann", "upsets") == before

    accept("ann", "DOOR crosscut 500\nCHECK\nREFRESH")
    expect send("ann", "COMMIT") == incomplete
    expect send("ann", "{each("DISMISS", "ROLLBACK TO s")}\nCOMMIT") == "OK\nOK revision=3"
  })

  reply
}

test "a line that isn't a command makes the plan incomplete" {
  line =
    each("AERA crew shaft 15", "area new-crew haulage 20", "ÄREA crew shaft 15", "check", "CHEKC#2")
  expect refusal_of(line) == unknown
}

test "a command with the wrong words makes the plan incomplete, whatever its first word" {
  line = each(
    "AREA crew shaft 1,5",
    "TUNNEL ring level-1 level-1 1",
    "FAN shaft 0:900",
    "UPSET x 0 raise:off",
    "UPSET x 101 raise:off",
    "UPSET x 7.5 raise:off",
    "UPSET x 50",
    "UPSET x 50 raise:off raise:on",
    "RENAME TUNNEL shaft",
    "RENAME shaft downcast",
    "RENAME AREA ug2-crew night-crew",
    "RENAME TUNNEL nowhere a:b",
    "SAVEPOINT",
    "CURSOR c all",
    "FETCH c 0",
    "RELEASE",
    "CHECK it",
    "CHECK#2",
    "REFRESH it",
    "REVISION 1",
    "COMMIT it",
    "DISMISS it",
    "QUIT it",
  )
  expect refusal_of(line).starts_with("ERR bad ")
}

test "a mistyped edit that begins like another request doesn't let the plan commit without it" {
  (line, reply): (Str, Str) = each(
    ("CLOSE DOOR crosscut", "ERR bad write CLOSE cursor"),
    ("CHECK AREA night ug2 50", "ERR bad write CHECK"),
    ("COMMIT now", "ERR bad write COMMIT"),
    ("CLOSE crosscut", "ERR missing there's no cursor crosscut"),
  )
  expect refusal_of(line) == reply
}

test "a refused edit, ROLLBACK TO, CLOSE or BEGIN makes the plan incomplete" {
  (line, word) = each(
    ("AREA crew shatf 15", "missing"),
    ("DOOR shaft shut", "missing"),
    ("DROP TUNNEL merensky", "occupied"),
    ("UPSET x 50 raise:open", "missing"),
    ("DROP UPSET x", "missing"),
    ("RENAME TUNNEL nowhere shaft", "missing"),
    ("RENAME TUNNEL nowhere nowhere", "missing"),
    ("RENAME TUNNEL haulage shaft", "occupied"),
    ("RENAME TUNNEL crosscut ug2-stope", "occupied"),
    ("ROLLBACK TO nowhere", "missing"),
    ("CLOSE c", "missing"),
    ("BEGIN", "in-session"),
  )
  expect refusal_of(line).starts_with("ERR {word} ")
}

test "a mistyped command keeps the session, and its plan doesn't commit without that line" {
  with_sample(() => {
    accept("ann", "DOOR crosscut 300\nSAVEPOINT s\nCURSOR c areas")
    expect send("ann", "CHEKC") == unknown
    expect send("ann", "FETCH c 10")
      == "OK rows=2 left=0\nmerensky-crew merensky 25\nug2-crew ug2 33"
    expect list("ann", "airways")[0] == "crosscut level-1 return-1 0.4 door=shut,300"
    expect send("ann", "COMMIT\nROLLBACK TO s\nCOMMIT") == "{incomplete}\nOK\nOK revision=2"
  })
}

test "a name with a # in it isn't taken for a shorter one" {
  with_mine(() => {
    accept("ann", "BEGIN\nSAVEPOINT try")
    before = everything("ann")
    accept("ann", "DOOR crosscut 50")
    expect send("ann", each("SAVEPOINT try#2", "DROP AREA west-crew#2")).starts_with("ERR bad ")
    expect list("ann", "areas").size == 2 and send("ann", "COMMIT") == incomplete
    accept("ann", "ROLLBACK TO try")
    expect everything("ann") == before
  })
}

test "bytes that aren't text keep a session open, and make its plan incomplete" {
  with_sample(() => {
    expect write_bytes("ann", [0xff, '\n'], 1s).bytes().utf8_lossy() == "{unknown}\n"
    expect send("ann", "COMMIT") == incomplete
  })
}

test "a savepoint that's made after a refused line brings the incomplete plan back" {
  with_sample(() => {
    expect send("ann", "DOOR nowhere 5") == "ERR missing there's no airway nowhere"
    accept("ann", "SAVEPOINT s\nDISMISS\nROLLBACK TO s")
    expect send("ann", "COMMIT\nDISMISS\nCOMMIT") == "{incomplete}\nOK\nOK revision=2"
  })
}

// ## Refusals that don't count

test "a well-formed question, or a refused edit that was rolled back, doesn't stop a commit" {
  with_mine(() => {
    question = each(
      "FETCH nothing 1",
      "RELEASE t",
      "FAN raise 60:1500 100:600\nCHECK\nFAN raise 0:1600 100:600",
    )
    lines = "BEGIN\nSAVEPOINT s\nDOOR nowhere 5\nROLLBACK TO s\n{question}\nCOMMIT"
    expect send("ann", lines).lines().last() == "OK revision=2"
  })
}

test "a seventeenth savepoint makes the plan incomplete, and a seventeenth cursor doesn't" {
  with_sample(() => {
    for i in 1..=16 { accept("ann", "SAVEPOINT s{i}") }
    expect send("ann", "SAVEPOINT s17") == "ERR limit there would be too many savepoints"
    expect send("ann", "COMMIT\nDISMISS\nCOMMIT") == "{incomplete}\nOK\nOK revision=2"

    for i in 1..=16 { accept("bo", "CURSOR c{i} areas") }
    expect send("bo", "CURSOR c17 areas") == "ERR limit there would be too many cursors"
    expect send("bo", "COMMIT") == "OK revision=3"
  })
}

// ## With no session

test "with no session, a line that isn't a command closes the connection, and no more are run" {
  with_server(() => {
    has_had_session = each(false, true)
    if has_had_session { accept("stranger", "BEGIN\nCOMMIT") }
    reply = write_bytes("stranger", "HELLO\nREVISION\n", 1s)
    expect reply.bytes().utf8_lossy() == "{unknown}\n"
    expect reply.is_closed()
  })
}

test "with no session, a refused command keeps the connection, and holds back no later plan" {
  with_sample(() => {
    expect send("dee", "CHECK now") == "ERR bad write CHECK"
    expect send("dee", "CLOSE c") == "ERR no-session send BEGIN first"
    expect send("dee", "BEGIN\nCOMMIT") == "OK revision=1\nOK revision=2"
  })
}
