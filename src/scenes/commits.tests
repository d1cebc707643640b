// No plan commits if it leaves an area short or doesn't settle, counting all that's committed.
import server/scenarios
import ./helpers {
  accept, bypasses, everything, list, mine, race, send, with_flags, with_mine, with_server,
}

with scenarios

test "a plan that starves an area doesn't commit, and its session stays open to mend it" {
  with_mine(() => {
    accept("ann", "BEGIN\nDOOR crosscut open")
    expect send("ann", "COMMIT") == "ERR starved east-crew and 1 more would be short of air"
    expect send("bo", "REVISION") == "OK revision=1"
    expect send("ann", "DOOR crosscut 500\nCOMMIT") == "OK\nOK revision=2"
    expect send("ann", "COMMIT") == "ERR no-session send BEGIN first"
  })
}

test "a plan that doesn't settle doesn't commit" {
  with_flags(["--max-rounds", "2"], () => {
    accept("ann", "BEGIN\n{mine}")
    expect send("ann", "CHECK") == "ERR unsettled the flows didn't settle"
    expect send("ann", "COMMIT\nREVISION") == "ERR unsettled the flows didn't settle\nOK revision=0"
  })
}

test "a plan whose fan would stall doesn't commit" {
  with_mine(() => {
    accept("ann", "BEGIN\nFAN raise 60:1500 100:600")
    expect send("ann", "COMMIT") == "ERR off-curve the fan in raise would run outside its curve"
  })
}

test "equal fans with level curves get equal shares, and a crew is judged by its share" {
  with_server(() => {
    fans = ["d1", "d2", "d3"]
    accept("ann", "BEGIN\nTUNNEL seal far surface 1000000")
    for name in fans {
      accept("ann", "TUNNEL {name} surface far 0.000001\nFAN {name} 0:3000 1000:3000")
    }

    expect list("ann", "flows")
      == fans.map(name => "{name} surface far 0.018257") + ["seal far surface 0.054772"]
    expect send("ann", "AREA crew d1 0.025\nCOMMIT") == "OK\nERR starved crew would be short of air"

    for name in fans { accept("ann", "FAN {name} 0.01:3000 1000:3000") }
    expect send("ann", "AREA crew d3 0.018\nCOMMIT") == "OK\nOK revision=1"
  })
}

// ## Together with others' commits

test "a plan is checked together with what others have committed since it began" {
  with_mine(() => {
    expect send("ann", "BEGIN\n{bypasses[0]}\nCHECK")
      == "OK revision=1\nOK\nOK starved=0 reversed=0"
    accept("bo", "BEGIN\n{bypasses[1]}\nCOMMIT")
    expect send("ann", "COMMIT") == "ERR starved west-crew would be short of air"
  })
}

test "a plan is checked against an area that it never saw" {
  with_mine(() => {
    accept("ann", "BEGIN\n{bypasses[0]}")
    accept("bo", "BEGIN\nAREA new-crew east 19.9\nCOMMIT")
    expect send("ann", "COMMIT") == "ERR starved new-crew would be short of air"
  })
}

test "of plans that commit at once and are only safe alone, just one gets through" {
  with_mine(() => {
    for i, who in ["ann", "bo"] { accept(who, "BEGIN\n{bypasses[i]}") }
    expect race(["ann", "bo"]) == ["ERR starved west-crew would be short of air", "OK revision=2"]
  })
}

test "plans that commit at once and don't interfere are all kept" {
  with_mine(() => {
    planners: [Str; 3] = ["ann", "bo", "cy"]
    for i, who in planners { accept(who, "BEGIN\nTUNNEL heading-{i} foot face-{i} 1") }
    expect race(planners) == ["OK revision=2", "OK revision=3", "OK revision=4"]
    accept("reader", "BEGIN\nDROP TUNNEL heading-0\nDROP TUNNEL heading-1\nDROP TUNNEL heading-2")
  })
}

test "REFRESH shows why a commit was refused, and a savepoint still goes back to before it" {
  with_mine(() => {
    accept("ann", "BEGIN\n{bypasses[0]}\nSAVEPOINT alone")
    alone = everything("ann")
    accept("bo", "BEGIN\n{bypasses[1]}\nCOMMIT")
    expect everything("ann") == alone

    expect send("ann", "REFRESH") == "OK revision=2"
    expect list("ann", "starved").map(row => row.starts_with("west-crew west 9 8.")) == [true]
    accept("ann", "ROLLBACK TO alone")
    expect everything("ann") == alone
    expect send("ann", "COMMIT") == "ERR starved west-crew would be short of air"
    expect send("ann", "REFRESH\nDROP TUNNEL south\nCOMMIT") == "OK revision=2\nOK\nOK revision=3"
  })
}
