// Scenes of connections, cursors and rollbacks. The other rules each have a file in scenes/.
import server/scenarios { write_bytes }
import ./scenes/helpers { accept, everything, list, send, with_mine, with_server }

with scenarios

test "a new mine is at revision 0, and blank lines and comments get no reply" {
  with_server(() => {
    expect send("ann", "\n# a note\nREVISION # why not") == "OK revision=0"
  })
}

test "QUIT and a line that's too long each close the connection, even in a session" {
  with_server(() => {
    if each(false, true) {
      for who in ["ann", "bo"] { accept(who, "BEGIN") }
    }

    expect write_bytes("ann", "QUIT\n", 1s).is_closed()
    reply = write_bytes("bo", "x".repeat(5_000) + "\n", 1s)
    expect reply.bytes() == "ERR long a line may have 4096 bytes\n" and reply.is_closed()
  })
}

test "edits need a session, and a rollback ends it" {
  with_server(() => {
    expect send("ann", "TUNNEL t a b 1") == "ERR no-session send BEGIN first"
    expect send("ann", "BEGIN\nTUNNEL t a b 1") == "OK revision=0\nOK"
    expect send("ann", "BEGIN") == "ERR in-session send COMMIT or ROLLBACK first"
    expect send("ann", "TUNNEL t") == "ERR bad write TUNNEL name from to resistance"
    expect send("ann", "ROLLBACK\nROLLBACK") == "OK\nERR no-session send BEGIN first"
    expect send("ann", "BEGIN\nDROP TUNNEL t") == "OK revision=0\nERR missing there's no airway t"
  })
}

// ## Cursors

test "cursors list the settings as they were typed" {
  with_mine(() => {
    accept(
      "ann",
      "BEGIN\nFAN crosscut 0:20.5 7.25:0\nFAN crosscut off\nDOOR raise 70\nDOOR raise open",
    )
    expect list("ann", "areas") == ["east-crew east 15", "west-crew west 9"]
    expect list("ann", "airways") == [
      "crosscut foot top 0.1 door=shut,1000000 fan=off,0:20.5,7.25:0",
      "east foot top 1",
      "raise top surface 0.5 door=open,70 fan=on,0:1600,100:600",
      "shaft surface foot 0.5",
      "west foot top 4",
    ]
  })
}

test "cursors list the flows, the starved areas and the reversals" {
  with_mine(() => {
    accept("ann", "BEGIN\nDROP TUNNEL crosscut\nCOMMIT\nBEGIN")
    expect list("ann", "supply") == ["east-crew east 15 20.000000", "west-crew west 9 10.000000"]
    expect list("ann", "starved") == [] and list("ann", "reversed") == []

    // With 40 m³/s in the shaft, the foot is 400 Pa below the top, which drives 10 back.
    accept("ann", "FAN east 0:2900 100:2900")
    expect send("ann", "CHECK") == "OK starved=1 reversed=1"
    expect list("ann", "starved") == ["west-crew west 9 0.000000"]
    expect list("ann", "reversed") == ["west foot top -10.000000 was=10.000000"]
    expect list("ann", "supply")[0] == "east-crew east 15 40.000000"
    expect list("ann", "flows") == [
      "east foot top 50.000000",
      "raise top surface 40.000000",
      "shaft surface foot 40.000000",
      "west foot top -10.000000",
    ]
  })
}

test "a cursor keeps its rows through later edits, and ends with its session" {
  with_mine(() => {
    expect send("ann", "BEGIN\nCURSOR c areas") == "OK revision=1\nOK rows=2"
    expect send("ann", "FETCH c 1") == "OK rows=1 left=1\neast-crew east 15"
    accept("ann", "DROP AREA west-crew")
    expect send("ann", "FETCH c 5\nFETCH c 5")
      == "OK rows=1 left=0\nwest-crew west 9\nOK rows=0 left=0"
    accept("ann", "{each("CLOSE c", "ROLLBACK\nBEGIN", "COMMIT\nBEGIN")}")
    expect send("ann", "FETCH c 1") == "ERR missing there's no cursor c"
  })
}

// ## Rolling back

const upheaval = """
  DOOR crosscut open
  FAN raise 0:2000 200:0
  DROP AREA west-crew
  DROP TUNNEL west
  TUNNEL east foot top 1.000001
  TUNNEL new foot top 7
  AREA east-crew new 1
  """

test "a rollback restores every airway and setting" {
  with_mine(() => {
    accept("ann", "BEGIN")
    before = everything("ann")
    accept("ann", "{upheaval}\nROLLBACK\nBEGIN")
    expect everything("ann") == before
  })
}

test "a planner can go back and forth between savepoints, whatever others commit" {
  with_mine(() => {
    accept("ann", "BEGIN\nDOOR crosscut 500\nSAVEPOINT calm")
    calm = everything("ann")
    accept("ann", "{upheaval}\nSAVEPOINT wild")
    wild = everything("ann")
    accept("bo", "BEGIN\nTUNNEL heading foot face 1\nCOMMIT")

    accept("ann", "ROLLBACK TO calm")
    expect everything("ann") == calm
    accept("ann", "ROLLBACK TO wild\nRELEASE calm")
    expect everything("ann") == wild and wild != calm
    expect send("ann", "ROLLBACK TO calm") == "ERR missing there's no savepoint calm"
  })
}
