// These tests run the real main on a simulated network, disk and clock.
import server/scenarios { write_bytes }
import ./scenes/helpers {
  accept, commit_each, everything, incomplete, list, send, with_mine, with_renamed_stope,
  with_sample, with_server,
}

with scenarios

test "a new mine is at revision 0, and blank lines and comments get no reply" {
  with_server(() => {
    expect send("ann", "\n# a note\nREVISION # why not") == "OK revision=0"
  })
}

test "with no session, a line that isn't a command closes the connection, and no more are run" {
  with_server(() => {
    reply = write_bytes("stranger", "HELLO\nREVISION\n", 1s)
    expect reply.bytes() == "ERR unknown that isn't a command\n"
    expect reply.is_closed()
  })
}

test "QUIT and a line that's too long each close the connection" {
  with_server(() => {
    expect write_bytes("ann", "QUIT\n", 1s).is_closed()
    expect send("bo", "x".repeat(5_000)) == "ERR long a line may have 4096 bytes"
  })
}

test "edits need a session, and a rollback ends it" {
  with_server(() => {
    expect send("ann", "TUNNEL t a b 1") == "ERR no-session send BEGIN first"
    expect send("ann", "BEGIN\nTUNNEL t a b 1") == "OK revision=0\nOK"
    expect send("ann", "BEGIN") == "ERR in-session send COMMIT or ROLLBACK first"
    expect send("ann", "TUNNEL t") == "ERR bad write TUNNEL name from to resistance"
    expect send("ann", "ROLLBACK\nROLLBACK") == "OK\nERR no-session send BEGIN first"
    expect send("ann", "BEGIN\nDROP TUNNEL t") == "OK revision=0\nERR missing there's no airway t"
  })
}

// ## Cursors

test "cursors list the settings as they were typed" {
  with_mine(() => {
    accept(
      "ann",
      "BEGIN\nFAN crosscut 0:20.5 7.25:0\nFAN crosscut off\nDOOR raise 70\nDOOR raise open",
    )
    expect list("ann", "areas") == ["east-crew east 15", "west-crew west 9"]
    expect list("ann", "airways") == [
      "crosscut foot top 0.1 door=shut,1000000 fan=off,0:20.5,7.25:0",
      "east foot top 1",
      "raise top surface 0.5 door=open,70 fan=on,0:1600,100:600",
      "shaft surface foot 0.5",
      "west foot top 4",
    ]
  })
}

test "cursors list the flows, the starved areas and the reversals" {
  with_mine(() => {
    accept("ann", "BEGIN\nDROP TUNNEL crosscut\nCOMMIT\nBEGIN")
    expect list("ann", "supply") == ["east-crew east 15 20.000000", "west-crew west 9 10.000000"]
    expect list("ann", "starved") == [] and list("ann", "reversed") == []

    // With 40 m³/s in the shaft, the foot is 400 Pa below the top, which drives 10 back.
    accept("ann", "FAN east 0:2900 100:2900")
    expect send("ann", "CHECK") == "OK starved=1 reversed=1"
    expect list("ann", "starved") == ["west-crew west 9 0.000000"]
    expect list("ann", "reversed") == ["west foot top -10.000000 was=10.000000"]
    expect list("ann", "supply")[0] == "east-crew east 15 40.000000"
    expect list("ann", "flows") == [
      "east foot top 50.000000",
      "raise top surface 40.000000",
      "shaft surface foot 40.000000",
      "west foot top -10.000000",
    ]
  })
}

test "a cursor keeps its rows through later edits, and ends with its session" {
  with_mine(() => {
    expect send("ann", "BEGIN\nCURSOR c areas") == "OK revision=1\nOK rows=2"
    expect send("ann", "FETCH c 1") == "OK rows=1 left=1\neast-crew east 15"
    accept("ann", "DROP AREA west-crew")
    expect send("ann", "FETCH c 5\nFETCH c 5")
      == "OK rows=1 left=0\nwest-crew west 9\nOK rows=0 left=0"
    accept("ann", "{each("CLOSE c", "ROLLBACK\nBEGIN", "COMMIT\nBEGIN")}")
    expect send("ann", "FETCH c 1") == "ERR missing there's no cursor c"
  })
}

// ## Rolling back

const upheaval = """
  DOOR crosscut open
  FAN raise 0:2000 200:0
  DROP AREA west-crew
  DROP TUNNEL west
  TUNNEL east foot top 1.000001
  TUNNEL new foot top 7
  AREA east-crew new 1
  """

test "a rollback restores every airway and setting" {
  with_mine(() => {
    accept("ann", "BEGIN")
    before = everything("ann")
    accept("ann", "{upheaval}\nROLLBACK\nBEGIN")
    expect everything("ann") == before
  })
}

test "a planner can go back and forth between savepoints, whatever others commit" {
  with_mine(() => {
    accept("ann", "BEGIN\nDOOR crosscut 500\nSAVEPOINT calm")
    calm = everything("ann")
    accept("ann", "{upheaval}\nSAVEPOINT wild")
    wild = everything("ann")
    accept("bo", "BEGIN\nTUNNEL heading foot face 1\nCOMMIT")

    accept("ann", "ROLLBACK TO calm")
    expect everything("ann") == calm
    accept("ann", "ROLLBACK TO wild\nRELEASE calm")
    expect everything("ann") == wild and wild != calm
    expect send("ann", "ROLLBACK TO calm") == "ERR missing there's no savepoint calm"
  })
}

test "a name with a # in it isn't taken for a shorter one" {
  with_mine(() => {
    accept("ann", "BEGIN\nSAVEPOINT try")
    before = everything("ann")
    accept("ann", "DOOR crosscut 50")
    expect send("ann", each("SAVEPOINT try#2", "DROP AREA west-crew#2")).starts_with("ERR bad ")
    expect list("ann", "areas").size == 2 and send("ann", "COMMIT") == incomplete
    accept("ann", "ROLLBACK TO try")
    expect everything("ann") == before
  })
}

// ## Commits

test "a script with a refused edit or a typo doesn't commit the rest, until that's dismissed" {
  with_mine(() => {
    slip = each(
      "AREA crew east 1,5",
      "AREA crew eest 15",
      "TUNNEL ring foot foot 1",
      "DOOR east shut",
      "FAN east 0:900",
      "DROP TUNNEL east",
      "SAVEPOINT",
      "ROLLBACK TO nowhere",
      "AERA crew east 15",
      "check",
      "CHEKC#2",
      "ÄREA crew east 15",
      "BEGIN",
      "CURSOR c all",
      "FETCH c 0",
      "RELEASE",
      "CLOSE c",
      "CHECK it",
      "CHECK#2",
      "REFRESH it",
      "REVISION 1",
      "COMMIT it",
      "DISMISS it",
      "QUIT it",
    )
    replies = send("ann", "BEGIN\n{slip}\nDOOR crosscut 500\nCHECK\nREFRESH\nCOMMIT").lines()
    expect replies.last() == incomplete
    expect send("ann", "DISMISS\nCOMMIT") == "OK\nOK revision=2"
  })
}

test "a well-formed question, or a refused edit that was rolled back, doesn't stop a commit" {
  with_mine(() => {
    question = each(
      "FETCH nothing 1",
      "RELEASE t",
      "FAN raise 60:1500 100:600\nCHECK\nFAN raise 0:1600 100:600",
    )
    lines = "BEGIN\nSAVEPOINT s\nDOOR nowhere 5\nROLLBACK TO s\n{question}\nCOMMIT"
    expect send("ann", lines).lines().last() == "OK revision=2"
  })
}

test "a seventeenth savepoint makes the plan incomplete, and a seventeenth cursor doesn't" {
  with_sample(() => {
    for i in 1..=16 { accept("ann", "SAVEPOINT s{i}") }
    expect send("ann", "SAVEPOINT s17") == "ERR limit there would be too many savepoints"
    expect send("ann", "COMMIT\nDISMISS\nCOMMIT") == "{incomplete}\nOK\nOK revision=2"

    for i in 1..=16 { accept("bo", "CURSOR c{i} areas") }
    expect send("bo", "CURSOR c17 areas") == "ERR limit there would be too many cursors"
    expect send("bo", "COMMIT") == "OK revision=3"
  })
}

test "with no session, a refused command keeps the connection, and holds back no later plan" {
  with_sample(() => {
    expect send("dee", "CHECK now") == "ERR bad write CHECK"
    expect send("dee", "CLOSE c") == "ERR no-session send BEGIN first"
    expect send("dee", "BEGIN\nCOMMIT") == "OK revision=1\nOK revision=2"
  })
}

test "a savepoint that's made after a refused line brings the incomplete plan back" {
  with_sample(() => {
    expect send("ann", "DOOR nowhere 5") == "ERR missing there's no airway nowhere"
    accept("ann", "SAVEPOINT s\nDISMISS\nROLLBACK TO s")
    expect send("ann", "COMMIT\nDISMISS\nCOMMIT") == "{incomplete}\nOK\nOK revision=2"
  })
}

const unknown = "ERR unknown that isn't a command"

test "a mistyped command keeps the session, and its plan doesn't commit without that line" {
  with_sample(() => {
    accept("ann", "DOOR crosscut 300\nSAVEPOINT s\nCURSOR c areas")
    expect send("ann", "CHEKC") == unknown
    expect send("ann", "FETCH c 10")
      == "OK rows=2 left=0\nmerensky-crew merensky 25\nug2-crew ug2 33"
    expect list("ann", "airways")[0] == "crosscut level-1 return-1 0.4 door=shut,300"
    expect send("ann", "COMMIT\nROLLBACK TO s\nCOMMIT") == "{incomplete}\nOK\nOK revision=2"

    expect send("ann", "BEGIN\narea new-crew haulage 20") == "OK revision=2\n{unknown}"
    expect send("ann", "COMMIT\nDISMISS\nCOMMIT") == "{incomplete}\nOK\nOK revision=3"
    last = write_bytes("ann", "CHEKC\n", 1s)
    expect last.bytes().utf8_lossy() == "{unknown}\n" and last.is_closed()
  })
}

test "a mistyped edit that begins like another request doesn't let the plan commit without it" {
  with_sample(() => {
    commit_each(["DOOR crosscut open\nFAN haulage 0:1500 40:1100 80:0"])
    (line, reply): (Str, Str) = each(
      ("CLOSE DOOR crosscut", "ERR bad write CLOSE cursor"),
      ("CHECK AREA night ug2 50", "ERR bad write CHECK"),
      ("COMMIT now", "ERR bad write COMMIT"),
      ("CLOSE crosscut", "ERR missing there's no cursor crosscut"),
    )
    expect send("loader", "BEGIN\n{line}\nCOMMIT") == "OK revision=2\n{reply}\n{incomplete}"
    expect send("loader", "DISMISS\nCOMMIT") == "OK\nOK revision=3"
  })
}

test "bytes that aren't text keep a session open, but QUIT and a line that's too long don't" {
  with_mine(() => {
    accept("ann", "BEGIN")
    expect write_bytes("ann", [0xff, '\n'], 1s).bytes().utf8_lossy() == "{unknown}\n"
    expect send("ann", "COMMIT") == incomplete
    line = if each(true, false) { Text("QUIT") } else { "x".repeat(5_000) }
    expect write_bytes("ann", "{line}\n", 1s).is_closed()
  })
}

// ## Upsets

test "a refused upset makes the plan incomplete" {
  with_sample(() => {
    (line, word) = each(
      ("UPSET x 0 raise:off", "bad"),
      ("UPSET x 101 raise:off", "bad"),
      ("UPSET x 7.5 raise:off", "bad"),
      ("UPSET x 50", "bad"),
      ("UPSET x 50 raise:off raise:on", "bad"),
      ("UPSET x 50 raise:open", "missing"),
      ("DROP UPSET x", "missing"),
    )
    expect send("cy", line).starts_with("ERR {word} ")
    expect send("cy", "COMMIT") == incomplete
  })
}

// ## Renaming

test "a refused rename changes nothing, and makes the plan incomplete" {
  with_renamed_stope(() => {
    (line, word) = each(
      ("RENAME TUNNEL shaft", "bad"),
      ("RENAME shaft downcast", "bad"),
      ("RENAME AREA ug2-crew night-crew", "bad"),
      ("RENAME TUNNEL nowhere a:b", "bad"),
      ("RENAME TUNNEL nowhere shaft", "missing"),
      ("RENAME TUNNEL nowhere nowhere", "missing"),
      ("RENAME TUNNEL haulage shaft", "occupied"),
      ("RENAME TUNNEL crosscut ug2-stope", "occupied"),
    )
    before = everything("ann") + list("ann", "upsets")
    expect send("ann", line).starts_with("ERR {word} ")
    expect everything("ann") + list("ann", "upsets") == before
    expect send("ann", "COMMIT\nROLLBACK TO s\nCOMMIT") == "{incomplete}\nOK\nOK revision=2"
  })
}
