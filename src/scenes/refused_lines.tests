// A mistyped or refused line never loses an open plan, and never lets it commit without that line.
import server/scenarios { write_bytes }
import ./helpers {
  accept, commit_each, everything, incomplete, list, send, with_mine, with_renamed_stope,
  with_sample, with_server,
}

with scenarios

const unknown = "ERR unknown that isn't a command"

test "a script with a refused edit or a typo doesn't commit the rest, until that's dismissed" {
  with_mine(() => {
    slip = each(
      "AREA crew east 1,5",
      "AREA crew eest 15",
      "TUNNEL ring foot foot 1",
      "DOOR east shut",
      "FAN east 0:900",
      "DROP TUNNEL east",
      "SAVEPOINT",
      "ROLLBACK TO nowhere",
      "AERA crew east 15",
      "check",
      "CHEKC#2",
      "ÄREA crew east 15",
      "BEGIN",
      "CURSOR c all",
      "FETCH c 0",
      "RELEASE",
      "CLOSE c",
      "CHECK it",
      "CHECK#2",
      "REFRESH it",
      "REVISION 1",
      "COMMIT it",
      "DISMISS it",
      "QUIT it",
    )
    replies = send("ann", "BEGIN\n{slip}\nDOOR crosscut 500\nCHECK\nREFRESH\nCOMMIT").lines()
    expect replies.last() == incomplete
    expect send("ann", "DISMISS\nCOMMIT") == "OK\nOK revision=2"
  })
}

test "a mistyped edit that begins like another request doesn't let the plan commit without it" {
  with_sample(() => {
    commit_each(["DOOR crosscut open\nFAN haulage 0:1500 40:1100 80:0"])
    (line, reply): (Str, Str) = each(
      ("CLOSE DOOR crosscut", "ERR bad write CLOSE cursor"),
      ("CHECK AREA night ug2 50", "ERR bad write CHECK"),
      ("COMMIT now", "ERR bad write COMMIT"),
      ("CLOSE crosscut", "ERR missing there's no cursor crosscut"),
    )
    expect send("loader", "BEGIN\n{line}\nCOMMIT") == "OK revision=2\n{reply}\n{incomplete}"
    expect send("loader", "DISMISS\nCOMMIT") == "OK\nOK revision=3"
  })
}

test "a refused upset makes the plan incomplete" {
  with_sample(() => {
    (line, word) = each(
      ("UPSET x 0 raise:off", "bad"),
      ("UPSET x 101 raise:off", "bad"),
      ("UPSET x 7.5 raise:off", "bad"),
      ("UPSET x 50", "bad"),
      ("UPSET x 50 raise:off raise:on", "bad"),
      ("UPSET x 50 raise:open", "missing"),
      ("DROP UPSET x", "missing"),
    )
    expect send("cy", line).starts_with("ERR {word} ")
    expect send("cy", "COMMIT") == incomplete
  })
}

test "a refused rename changes nothing, and makes the plan incomplete" {
  with_renamed_stope(() => {
    (line, word) = each(
      ("RENAME TUNNEL shaft", "bad"),
      ("RENAME shaft downcast", "bad"),
      ("RENAME AREA ug2-crew night-crew", "bad"),
      ("RENAME TUNNEL nowhere a:b", "bad"),
      ("RENAME TUNNEL nowhere shaft", "missing"),
      ("RENAME TUNNEL nowhere nowhere", "missing"),
      ("RENAME TUNNEL haulage shaft", "occupied"),
      ("RENAME TUNNEL crosscut ug2-stope", "occupied"),
    )
    before = everything("ann") + list("ann", "upsets")
    expect send("ann", line).starts_with("ERR {word} ")
    expect everything("ann") + list("ann", "upsets") == before
    expect send("ann", "COMMIT\nROLLBACK TO s\nCOMMIT") == "{incomplete}\nOK\nOK revision=2"
  })
}

test "a mistyped command keeps the session, and its plan doesn't commit without that line" {
  with_sample(() => {
    accept("ann", "DOOR crosscut 300\nSAVEPOINT s\nCURSOR c areas")
    expect send("ann", "CHEKC") == unknown
    expect send("ann", "FETCH c 10")
      == "OK rows=2 left=0\nmerensky-crew merensky 25\nug2-crew ug2 33"
    expect list("ann", "airways")[0] == "crosscut level-1 return-1 0.4 door=shut,300"
    expect send("ann", "COMMIT\nROLLBACK TO s\nCOMMIT") == "{incomplete}\nOK\nOK revision=2"

    expect send("ann", "BEGIN\narea new-crew haulage 20") == "OK revision=2\n{unknown}"
    expect send("ann", "COMMIT\nDISMISS\nCOMMIT") == "{incomplete}\nOK\nOK revision=3"
    last = write_bytes("ann", "CHEKC\n", 1s)
    expect last.bytes().utf8_lossy() == "{unknown}\n" and last.is_closed()
  })
}

test "a name with a # in it isn't taken for a shorter one" {
  with_mine(() => {
    accept("ann", "BEGIN\nSAVEPOINT try")
    before = everything("ann")
    accept("ann", "DOOR crosscut 50")
    expect send("ann", each("SAVEPOINT try#2", "DROP AREA west-crew#2")).starts_with("ERR bad ")
    expect list("ann", "areas").size == 2 and send("ann", "COMMIT") == incomplete
    accept("ann", "ROLLBACK TO try")
    expect everything("ann") == before
  })
}

test "bytes that aren't text keep a session open, but QUIT and a line that's too long don't" {
  with_mine(() => {
    accept("ann", "BEGIN")
    expect write_bytes("ann", [0xff, '\n'], 1s).bytes().utf8_lossy() == "{unknown}\n"
    expect send("ann", "COMMIT") == incomplete
    line = if each(true, false) { Text("QUIT") } else { "x".repeat(5_000) }
    expect write_bytes("ann", "{line}\n", 1s).is_closed()
  })
}

test "a savepoint that's made after a refused line brings the incomplete plan back" {
  with_sample(() => {
    expect send("ann", "DOOR nowhere 5") == "ERR missing there's no airway nowhere"
    accept("ann", "SAVEPOINT s\nDISMISS\nROLLBACK TO s")
    expect send("ann", "COMMIT\nDISMISS\nCOMMIT") == "{incomplete}\nOK\nOK revision=2"
  })
}

// ## Refusals that don't count

test "a well-formed question, or a refused edit that was rolled back, doesn't stop a commit" {
  with_mine(() => {
    question = each(
      "FETCH nothing 1",
      "RELEASE t",
      "FAN raise 60:1500 100:600\nCHECK\nFAN raise 0:1600 100:600",
    )
    lines = "BEGIN\nSAVEPOINT s\nDOOR nowhere 5\nROLLBACK TO s\n{question}\nCOMMIT"
    expect send("ann", lines).lines().last() == "OK revision=2"
  })
}

test "a seventeenth savepoint makes the plan incomplete, and a seventeenth cursor doesn't" {
  with_sample(() => {
    for i in 1..=16 { accept("ann", "SAVEPOINT s{i}") }
    expect send("ann", "SAVEPOINT s17") == "ERR limit there would be too many savepoints"
    expect send("ann", "COMMIT\nDISMISS\nCOMMIT") == "{incomplete}\nOK\nOK revision=2"

    for i in 1..=16 { accept("bo", "CURSOR c{i} areas") }
    expect send("bo", "CURSOR c17 areas") == "ERR limit there would be too many cursors"
    expect send("bo", "COMMIT") == "OK revision=3"
  })
}

// ## With no session

test "with no session, a line that isn't a command closes the connection, and no more are run" {
  with_server(() => {
    reply = write_bytes("stranger", "HELLO\nREVISION\n", 1s)
    expect reply.bytes() == "ERR unknown that isn't a command\n"
    expect reply.is_closed()
  })
}

test "with no session, a refused command keeps the connection, and holds back no later plan" {
  with_sample(() => {
    expect send("dee", "CHECK now") == "ERR bad write CHECK"
    expect send("dee", "CLOSE c") == "ERR no-session send BEGIN first"
    expect send("dee", "BEGIN\nCOMMIT") == "OK revision=1\nOK revision=2"
  })
}
