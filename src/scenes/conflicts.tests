// A plan never undoes another planner's work, and its crews and drops never land on an airway that
// it didn't mean.
import server/scenarios
import ./helpers {
  accept, commit_each, everything, expect_conflict, list, race, send, with_mine, with_sample,
}

with scenarios

test "a plan can't overwrite another planner's change" {
  with_mine(() => {
    accept("ann", "BEGIN\nDOOR crosscut 800")
    accept("bo", "BEGIN\nDOOR crosscut 900\nCOMMIT")
    expect send("ann", "COMMIT") == "ERR conflict another planner has changed the airway crosscut"
  })
}

test "a conflict stops a REFRESH until the planner puts their own change back" {
  with_mine(() => {
    accept("ann", "BEGIN\nDOOR crosscut 800")
    accept("bo", "BEGIN\nDOOR crosscut 900\nCOMMIT")
    expect send("ann", "REFRESH") == "ERR conflict another planner has changed the airway crosscut"
    accept("ann", "DOOR crosscut 1000000\nREFRESH")
    expect list("ann", "airways")[0] == "crosscut foot top 0.1 door=shut,900"
  })
}

// ## Renames

test "a rename never undoes another planner's change, or doubles an airway" {
  with_sample(() => {
    accept("ann", "RENAME TUNNEL crosscut xcut-1")
    other = each("DROP TUNNEL crosscut", "DOOR crosscut 300", "RENAME TUNNEL crosscut xcut-2")
    accept("bo", "{other}\nCOMMIT\nBEGIN")
    expect_conflict("ann", "xcut-1")

    accept("ann", "RENAME TUNNEL xcut-1 crosscut\nREFRESH")
    expect everything("ann") == everything("bo")
  })
}

test "of two names for one airway that commit at once, just one gets through" {
  with_sample(() => {
    for who in ["ann", "bo"] { accept(who, "RENAME TUNNEL crosscut {who}") }
    replies = race(["ann", "bo"])
    expect replies[0].starts_with("ERR conflict ") and replies[1] == "OK revision=2"
    accept("cy", "REFRESH")
    expect list("cy", "airways").size == 8
  })
}

test "two planners' equal new tunnels count as two once one is renamed" {
  with_sample(() => {
    tunnel = "TUNNEL new1 level-1 return-1 100"
    accept("bo", tunnel)
    commit_each([tunnel, "RENAME TUNNEL new1 east"])
    expect send("bo", "COMMIT\nBEGIN") == "OK revision=4\nOK revision=4"
    flows = list("bo", "flows")
    for name in ["east", "new1"] { expect flows.has("{name} level-1 return-1 3.887379") }
  })
}

// ## Names that are used again

test "a crew doesn't land in a new tunnel that has the name of its renamed and dropped stope" {
  with_sample(() => {
    accept("bo", "AREA night ug2 5")
    commit_each([
      "RENAME TUNNEL ug2 ug2-old",
      "TUNNEL ug2 level-1 return-1 30",
      "DROP AREA ug2-crew\nDROP TUNNEL ug2-old",
    ])
    expect_conflict("bo", "ug2")
  })
}

test "a crew, an upset or a setting doesn't land in a new tunnel that has a dropped one's name" {
  with_sample(() => {
    accept("bo", each("AREA night crosscut 1", "UPSET ajar 1 crosscut:open", "DOOR crosscut 500"))
    commit_each([
      "DROP TUNNEL crosscut",
      each(
        "TUNNEL crosscut level-1 return-2 300",
        "TUNNEL crosscut level-1 return-1 0.4\nDOOR crosscut 400",
      ),
    ])
    expect_conflict("bo", "crosscut")
  })
}

test "a crew doesn't land in an airway that's renamed to a dropped one's name" {
  with_sample(() => {
    accept("ann", "AREA night crosscut 1")
    commit_each(["TUNNEL 1 level-1 face 1\nDROP TUNNEL crosscut\nRENAME TUNNEL haulage crosscut"])
    expect_conflict("ann", "crosscut")
    expect send("ann", "AREA night haulage 1\nCOMMIT\nBEGIN") == "OK\nOK revision=3\nOK revision=3"
    expect list("ann", "supply").has("night crosscut 1 35.436358")
  })
}

test "dropping an old airway leaves the new tunnel that has its name" {
  with_sample(() => {
    accept("bo", "DROP TUNNEL crosscut")
    again = "TUNNEL crosscut level-1 return-1 0.4\nDOOR crosscut 400"
    if each(true, false) {
      commit_each(["RENAME TUNNEL crosscut old", "{again}\nDROP TUNNEL old"])
    } else {
      commit_each(["DROP TUNNEL crosscut", again])
    }

    expect send("bo", "COMMIT\nBEGIN") == "OK revision=4\nOK revision=4"
    expect list("bo", "airways")[0] == "crosscut level-1 return-1 0.4 door=shut,400"
  })
}

test "a plan that's put back can REFRESH, though another airway had borrowed a name" {
  with_sample(() => {
    accept("bo", "DROP TUNNEL crosscut\nRENAME TUNNEL merensky crosscut")
    commit_each(["DOOR crosscut 500"])
    expect_conflict("bo", "crosscut")
    accept("bo", "RENAME TUNNEL crosscut merensky")
    accept("bo", "TUNNEL crosscut level-1 return-1 0.4\nDOOR crosscut 400")
    expect send("bo", "REFRESH") == "OK revision=2"
    expect list("bo", "airways")[0] == "crosscut level-1 return-1 0.4 door=shut,500"
  })
}

// ## Moved tunnels

const move_crosscut = "TUNNEL crosscut level-2 return-2 0.4"

test "a crew that's put in a tunnel conflicts with moving that elsewhere, whoever commits first" {
  with_sample(() => {
    accept("bo", each("AREA night crosscut 1", "AREA merensky-crew crosscut 1"))
    name = each("crosscut", "lower")
    accept("ann", "{move_crosscut}\nRENAME TUNNEL crosscut {name}")
    (first, second, airway) = each(("ann", "bo", "crosscut"), ("bo", "ann", name))
    expect send(first, "COMMIT") == "OK revision=2"
    expect_conflict(second, airway)
  })
}

test "a new crew isn't taken to another level one junction at a time, or with the mover's own" {
  with_sample(() => {
    accept("bo", "AREA night crosscut 1")
    if each(true, false) {
      commit_each(["TUNNEL crosscut level-2 return-1 0.4", move_crosscut])
    } else {
      commit_each(["{move_crosscut}\nAREA day crosscut 1"])
    }

    expect_conflict("bo", "crosscut")
  })
}

test "a new crew stays in a tunnel that keeps a junction" {
  with_sample(() => {
    accept("bo", "AREA night crosscut 1")
    commit_each(["TUNNEL crosscut level-1 mid 0.2\nTUNNEL crosscut2 mid return-1 0.2"])
    expect send("bo", "COMMIT\nBEGIN") == "OK revision=3\nOK revision=3"
    expect list("bo", "supply")[1] == "night crosscut 1 2.022018"
  })
}

test "a move doesn't conflict if both made it, both put the crew there, or it was there before" {
  with_sample(() => {
    (bo, ann): (Text, Text) = each(
      ("{move_crosscut}\nAREA night crosscut 1", move_crosscut),
      ("AREA night crosscut 1", "{move_crosscut}\nAREA night crosscut 1"),
      ("AREA day crosscut 0.5", move_crosscut),
    )
    commit_each(["AREA day crosscut 1"])
    accept("bo", "REFRESH\n{bo}")
    accept("ann", "REFRESH\n{ann}")
    for who in each(["ann", "bo"], ["bo", "ann"]) { accept(who, "COMMIT") }
  })
}

test "of a new crew and a move of its tunnel that commit at once, just one gets through" {
  with_sample(() => {
    accept("bo", "AREA night crosscut 1")
    accept("ann", move_crosscut)
    expect race(["ann", "bo"])
      == ["ERR conflict another planner has changed the airway crosscut", "OK revision=2"]
  })
}
