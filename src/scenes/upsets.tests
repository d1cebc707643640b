// No plan commits if an upset fails, and trying an upset or a risk changes nothing.
import server/scenarios { power_loss, start }
import ./helpers {
  accept, everything, list, mine, race, send, with_bridge, with_flags, with_sample,
}

with scenarios

const commit_ajar = "UPSET ajar 75 crosscut:open\nCOMMIT"
const ajar_fails = "ERR exposed ajar would fail"

const two_failures =
  "AREA ug2-crew ug2 33.000001\nUPSET dark 1 raise:off\nUPSET ajar 80 crosscut:open"

// The sample mine's fan is on this curve only while the crosscut is shut.
const short_curve = "FAN raise 0:2600 60:2200 85:1783"

// Ann has a plan of `mine`, with no crews and its fan off. A calculation gets two rounds, in
// which still air settles, and a running fan doesn't.
fn with_two_rounds(scenario: fn()) {
  with_flags(["--max-rounds", "2"], () => {
    accept("ann", "BEGIN\n{mine}\nDROP AREA east-crew\nDROP AREA west-crew\nFAN raise off")
    scenario()
  })
}

// ## Editing them

test "upsets are listed by name, and their settings by airway, with a door before a fan" {
  with_sample(() => {
    accept("ann", "DOOR raise 9\nTUNNEL raise-2 return-1 surface 1\nDOOR raise-2 9")
    accept("ann", "UPSET z 1 raise-2:open raise:on raise:open crosscut:shut\nUPSET a 100 raise:off")
    expect list("ann", "upsets")
      == ["a 100 raise:off", "z 1 crosscut:shut raise:open raise:on raise-2:open"]
    expect list("bo", "upsets") == []
  })
}

test "two planners who list an upset's settings in different orders don't conflict" {
  with_sample(() => {
    accept("ann", "UPSET ajar 75 crosscut:open raise:on\nCOMMIT")
    accept("bo", "UPSET ajar 75 raise:on crosscut:open\nCOMMIT")
  })
}

test "a door can't be dropped from under an upset, whoever wrote that" {
  with_sample(() => {
    accept("ann", commit_ajar)
    expect send("cy", "DROP DOOR crosscut\nCOMMIT")
      == "OK\nERR conflict another planner has changed the upset ajar"

    accept("cy", "ROLLBACK\nBEGIN\nSAVEPOINT s")
    for line in ["DROP DOOR crosscut", "DROP TUNNEL crosscut"] {
      expect send("cy", line) == "ERR occupied the upset ajar sets that door or fan"
    }

    accept("cy", "DROP UPSET ajar\nDROP DOOR crosscut\nROLLBACK TO s")
    expect list("cy", "upsets") == ["ajar 75 crosscut:open"]
  })
}

// ## Trying them

test "CHECK counts the upsets that fail, and trying them leaves the plan and its flows alone" {
  with_sample(() => {
    before = everything("ann")
    expect send("ann", "CHECK") == "OK starved=0 reversed=0" and list("ann", "exposed") == []
    expect send("ann", "UPSET ajar 80 crosscut:open\nCHECK")
      == "OK\nOK starved=0 reversed=0 exposed=1"
    expect list("ann", "exposed") == ["ajar starved ug2-crew 26.4 26.065259"]
    expect everything("ann") == before
    expect list("ann", "airways")[0] == "crosscut level-1 return-1 0.4 door=shut,400"
    expect list("ann", "supply")[1] == "ug2-crew ug2 33 35.083763"
    expect send("ann", "UPSET ajar 75 crosscut:open\nCHECK")
      == "OK\nOK starved=0 reversed=0 exposed=0"
  })
}

test "the exposed view has a row for each short area, by upset and then by area" {
  with_sample(() => {
    accept("cy", "DROP AREA merensky-crew\nAREA merensky-crew merensky 25\n{two_failures}")
    expect send("cy", "CHECK") == "OK starved=0 reversed=0 exposed=2"
    expect list("cy", "exposed") == [
      "ajar starved ug2-crew 26.400001 26.065259",
      "dark starved merensky-crew 0.25 0.000000",
      "dark starved ug2-crew 0.330001 0.000000",
    ]
  })
}

test "an upset fails if a fan runs off its curve, and isn't tried if one does in the plan" {
  with_sample(() => {
    accept("cy", "UPSET ajar 75 crosscut:open\n{short_curve}")
    expect list("cy", "exposed") == ["ajar off-curve raise"]
    accept("cy", "DOOR crosscut open")
    for line in ["CURSOR c flows", "CURSOR c exposed", "CHECK"] {
      expect send("cy", line) == "ERR off-curve the fan in raise would run outside its curve"
    }

    expect list("cy", "upsets") == ["ajar 75 crosscut:open"]
  })
}

test "an upset fails if it doesn't settle, and isn't tried if the plan doesn't" {
  with_two_rounds(() => {
    accept("ann", "UPSET start 1 raise:on")
    expect list("ann", "exposed") == ["start unsettled"]
    expect send("ann", "FAN raise on\nCURSOR c exposed")
      == "OK\nERR unsettled the flows didn't settle"
  })
}

test "reversals in an upset don't matter" {
  with_bridge(() => {
    accept("ann", "DOOR west-out 8\nDOOR west-out open\nUPSET slam 100 west-out:shut")
    expect send("ann", "CHECK\nCOMMIT") == "OK starved=0 reversed=0 exposed=0\nOK revision=2"
    expect send("ann", "BEGIN\nDOOR west-out shut\nCHECK").ends_with("reversed=1 exposed=0")
  })
}

// ## Committing

test "a plan whose upset fails doesn't commit, and its session stays as it was" {
  with_sample(() => {
    accept("ann", "UPSET ajar 80 crosscut:open")
    before = everything("ann")
    expect send("ann", "COMMIT\nREVISION") == "{ajar_fails}\nOK revision=1"
    expect everything("ann") == before
    expect send("ann", commit_ajar) == "OK\nOK revision=2"

    accept("ann", "BEGIN")
    expect everything("ann") == before
  })
}

test "a plan is checked against an upset that it never saw" {
  with_sample(() => {
    accept("ann", commit_ajar)
    expect send("bo", "TUNNEL crosscut level-1 return-1 0.2\nCHECK")
      == "OK\nOK starved=0 reversed=0"
    expect send("bo", "COMMIT\nREFRESH") == "{ajar_fails}\nOK revision=2"
    expect list("bo", "exposed") == ["ajar starved ug2-crew 24.75 23.202672"]
  })
}

test "of an upset and a change that defeats it, which commit at once, just one gets through" {
  with_sample(() => {
    accept("ann", "UPSET ajar 75 crosscut:open")
    accept("bo", "TUNNEL crosscut level-1 return-1 0.2")
    expect race(["ann", "bo"]) == [ajar_fails, "OK revision=2"]
  })
}

test "a refusal names the first upset that fails, and counts the rest" {
  with_sample(() => {
    accept("cy", "UPSET a-calm 100 crosscut:shut\n{two_failures}")
    expect send("cy", "COMMIT") == "ERR exposed ajar and 1 more would fail"
  })
}

test "an upset that's off a curve stops a commit, though a starved area comes first" {
  with_sample(() => {
    accept("ann", commit_ajar)
    accept("cy", short_curve)
    expect send("cy", "COMMIT") == ajar_fails
    expect send("cy", "AREA ug2-crew ug2 40\nCOMMIT")
      == "OK\nERR starved ug2-crew would be short of air"
  })
}

test "an upset that doesn't settle stops a commit" {
  with_two_rounds(() => {
    expect send("ann", "UPSET start 1 raise:on\nCOMMIT") == "OK\nERR exposed start would fail"
  })
}

const standby = """
  TUNNEL standby return-1 surface 0.05
  DOOR standby 1000
  FAN standby 0:1800 50:1400 120:0
  FAN standby off
  DOOR raise 1000
  DOOR raise open
  """

test "a standby fan carries the mine once the stopped fan is shut off, and upsets are saved" {
  with_sample(() => {
    accept("ann", commit_ajar)
    accept("cy", "REFRESH\n{standby}\nUPSET trip 80 standby:on standby:open raise:off")
    expect list("cy", "exposed")
      == ["trip starved merensky-crew 20 11.818503", "trip starved ug2-crew 26.4 11.226058"]
    accept("cy", "UPSET trip 80 standby:on standby:open raise:off raise:shut")
    expect send("cy", "CHECK\nCOMMIT") == "OK starved=0 reversed=1 exposed=0\nOK revision=3"

    power_loss()
    start([])
    accept("reader", "BEGIN")
    expect list("reader", "upsets")
      == ["ajar 75 crosscut:open", "trip 80 raise:shut raise:off standby:open standby:on"]
  })
}

// ## Risks

test "risks are tried against full needs, whatever upsets exist, and change and stop nothing" {
  with_sample(() => {
    before = everything("ann")
    has_upset = each(false, true)
    if has_upset { accept("ann", "UPSET ajar 1 crosscut:open") }
    expect list("ann", "risks") == [
      "crosscut:open starved 1 ug2-crew 33 26.065259",
      "raise:off starved 2 merensky-crew 25 0.000000",
    ]
    expect everything("ann") == before
    expect send("ann", "CHECK")
      == "OK starved=0 reversed=0{if has_upset { " exposed=0" } else { "" }}"
    expect send("ann", "COMMIT") == "OK revision=2"
  })
}

test "a try that harms nobody has no row, and one counts the areas that were short already" {
  with_sample(() => {
    accept("ann", "AREA ug2-crew ug2 26")
    expect list("ann", "risks") == ["raise:off starved 2 merensky-crew 25 0.000000"]
    accept("ann", "AREA ug2-crew ug2 27\nAREA z ug2 40")
    expect list("ann", "risks")[0] == "crosscut:open starved 2 z 40 26.065259"
  })
}

test "a risk may put a fan off its curve, and none is tried if the plan does" {
  with_sample(() => {
    accept("cy", short_curve)
    expect list("cy", "risks")[0] == "crosscut:open off-curve raise"
    expect send("cy", "DOOR crosscut open\nCURSOR c risks")
      == "OK\nERR off-curve the fan in raise would run outside its curve"
  })
}

test "a risk may not settle, and none is tried if the plan doesn't" {
  with_two_rounds(() => {
    // Two equal fans that face each other leave the air still, until one of them stops.
    accept("ann", "FAN raise on\nTUNNEL shaft foot surface 0.5\nFAN shaft 0:1600 100:600")
    expect list("ann", "risks") == ["raise:off unsettled", "shaft:off unsettled"]
    expect send("ann", "FAN shaft off\nCURSOR c risks")
      == "OK\nERR unsettled the flows didn't settle"
  })
}
