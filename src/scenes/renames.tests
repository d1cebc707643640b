// A rename changes nothing in the mine but that one name.
import server/scenarios { power_loss, start }
import ./helpers { accept, everything, list, send, with_sample }

with scenarios

// Ann has renamed a stope, added an upset, and saved that as `s`.
fn with_renamed_stope(scenario: fn()) {
  with_sample(() => {
    accept("ann", "RENAME TUNNEL ug2 ug2-stope\nUPSET ajar 75 crosscut:open raise:on\nSAVEPOINT s")
    scenario()
  })
}

test "a renamed airway keeps its crew and its air, and only its planner's new cursors show it" {
  with_sample(() => {
    expect send("ann", "CURSOR before areas\nRENAME TUNNEL ug2 ug2-stope") == "OK rows=2\nOK"
    expect list("ann", "areas") == ["merensky-crew merensky 25", "ug2-crew ug2-stope 33"]
    flows = list("ann", "flows")
    expect flows.size == 8 and flows.last() == "ug2-stope far-end return-2 35.083763"
    expect send("ann", "CHECK") == "OK starved=0 reversed=0"
    expect send("ann", "FETCH before 9").ends_with("\nug2-crew ug2 33")
    expect list("bo", "areas")[1] == "ug2-crew ug2 33"
  })
}

test "upsets go on setting a renamed airway's door and fan, and a savepoint has the old names" {
  with_renamed_stope(() => {
    before = everything("ann")
    accept("ann", "RENAME TUNNEL crosscut xcut-1\nRENAME TUNNEL raise upcast")
    expect list("ann", "upsets") == ["ajar 75 upcast:on xcut-1:open"]
    expect send("ann", "CHECK") == "OK starved=0 reversed=0 exposed=0"
    expect list("ann", "airways")[6..] == [
      "upcast return-1 surface 0.04 fan=on,0:2600,60:2200,120:1200,160:0",
      "xcut-1 level-1 return-1 0.4 door=shut,400",
    ]
    expect list("ann", "risks") == [
      "upcast:off starved 2 merensky-crew 25 0.000000",
      "xcut-1:open starved 1 ug2-crew 33 26.065259",
    ]

    expect send("ann", "DOOR crosscut open").starts_with("ERR missing ")
    expect send("ann", "DROP TUNNEL xcut-1").starts_with("ERR occupied ")
    accept("ann", "ROLLBACK TO s")
    expect list("ann", "upsets") == ["ajar 75 crosscut:open raise:on"]
    expect everything("ann") == before
  })
}

test "an airway may take its own name, a junction's or an area's" {
  with_renamed_stope(() => {
    accept("ann", "RENAME TUNNEL shaft shaft\nRENAME TUNNEL haulage far-end")
    accept("ann", "RENAME TUNNEL far-end ug2-crew")
    expect list("ann", "airways")[6..]
      == ["ug2-crew level-2 far-end 0.3", "ug2-stope far-end return-2 0.9"]
    expect list("ann", "areas")[1] == "ug2-crew ug2-stope 33"
  })
}

test "a rename is saved" {
  with_renamed_stope(() => {
    expect send("ann", "RENAME TUNNEL crosscut xcut-1\nCOMMIT") == "OK\nOK revision=2"
    power_loss()
    start([])
    accept("reader", "BEGIN")
    expect list("reader", "airways").map(row => Text(row.cut(' ').0))
      == ["haulage", "merensky", "raise", "shaft", "subraise", "subshaft", "ug2-stope", "xcut-1"]
    expect list("reader", "upsets") == ["ajar 75 raise:on xcut-1:open"]
    expect list("reader", "supply")[1] == "ug2-crew ug2-stope 33 35.083763"
  })
}

const swap_stopes = """
  RENAME TUNNEL merensky spare
  RENAME TUNNEL ug2-stope merensky
  RENAME TUNNEL spare ug2-stope
  """

test "two airways can swap names, and their crews stay where they are" {
  with_renamed_stope(() => {
    accept("ann", swap_stopes)
    expect list("ann", "supply")
      == ["merensky-crew ug2-stope 25 36.935277", "ug2-crew merensky 33 35.083763"]
  })
}

test "a swap of names that's committed twice, as after `uncertain`, isn't swapped back" {
  with_sample(() => {
    lines = "RENAME TUNNEL ug2 ug2-stope\n{swap_stopes}\nTUNNEL ug2 far-end face 1\nCOMMIT"
    for who in ["ann", "bo"] { accept(who, lines) }
    accept("cy", "REFRESH")
    expect list("cy", "areas") == ["merensky-crew ug2-stope 25", "ug2-crew merensky 33"]
    expect list("cy", "airways").size == 9
  })
}

test "a crew that's added to an airway stays in it, through any commits that rename it" {
  with_renamed_stope(() => {
    accept("bo", "AREA new-crew merensky 1\nAREA ug2-crew ug2 34\nUPSET slip 1 raise:on")
    is_bo_first = each(true, false)
    if is_bo_first { accept("bo", "COMMIT") }
    accept("ann", "COMMIT\nBEGIN\n{swap_stopes}\nCOMMIT")
    accept("cy", "RENAME TUNNEL raise upcast\nTUNNEL raise level-1 end 1\nCOMMIT")
    if not is_bo_first {
      accept("bo", if each(true, false) { "COMMIT" } else { "REFRESH\nCOMMIT" })
    }

    accept("bo", "BEGIN")
    expect list("bo", "areas")
      == ["merensky-crew ug2-stope 25", "new-crew ug2-stope 1", "ug2-crew merensky 34"]
    expect list("bo", "upsets") == ["ajar 75 crosscut:open upcast:on", "slip 1 upcast:on"]
  })
}
