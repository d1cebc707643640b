// No commit reverses an airway unless its planner's own view lists it, running that way.
import server/scenarios { set_disk_fault }
import ./helpers {
  accept, everything, list, race, send, turn_link, with_backward_link, with_bridge,
  with_sample_link,
}

with scenarios

// On the bridge, these two turn the link's air around together, and neither does it alone.
const choke_east = "TUNNEL east-in top east 3"
const choke_west = "TUNNEL west-out west surface 3"

const link_turns = "ERR reversed link would turn around: send REFRESH and look again"

test "two plans that only reverse a flow together don't both commit without a REFRESH" {
  with_bridge(() => {
    expect send("ann", "{choke_east}\nCHECK") == "OK\nOK starved=0 reversed=0"
    expect send("bo", "{choke_west}\nCHECK") == "OK\nOK starved=0 reversed=0"
    expect send("ann", "COMMIT") == "OK revision=2"
    expect send("bo", "COMMIT\nCOMMIT\nREVISION") == "{link_turns}\n{link_turns}\nOK revision=2"

    expect send("bo", "REFRESH") == "OK revision=2"
    expect list("bo", "reversed") == ["link east west -3.123590 was=1.216685"]
    expect send("bo", "COMMIT") == "OK revision=3"
  })
}

test "of plans that commit at once and only reverse a flow together, just one gets through" {
  with_bridge(() => {
    accept("ann", choke_east)
    accept("bo", choke_west)
    expect race(["ann", "bo"]) == [link_turns, "OK revision=2"]
  })
}

test "a reversal that the session's own view lists commits without a REFRESH" {
  with_bridge(() => {
    accept("ann", "{choke_east}\nCOMMIT")
    accept("bo", turn_link)
    if each(true, false) {
      expect list("bo", "reversed") == ["link east west -2.846382 was=6.066401"]
    }

    expect send("bo", "COMMIT\nBEGIN") == "OK revision=3\nOK revision=3"
    expect list("bo", "flows").has("link east west -6.316837")
  })
}

test "a reversal that's already committed isn't laid to a plan that began before it" {
  with_bridge(() => {
    accept("ann", "{turn_link}\nCOMMIT")
    expect send("bo", "{choke_east}\nCOMMIT") == "OK\nOK revision=3"
  })
}

test "an airway that the view lists with its air running the other way hasn't been seen" {
  with_bridge(() => {
    accept("ann", "{turn_link}\nCOMMIT")
    accept("bo", "TUNNEL shaft top surface 0.1")
    expect list("bo", "reversed").has("link east west -6.066401 was=6.066401")
    expect send("bo", "COMMIT") == link_turns
  })
}

test "a view that would be refused shows no reversal, and stops no plan that has none" {
  with_bridge(() => {
    accept("ann", "{choke_east}\nCOMMIT")

    // Only Ann's change slows the fan enough to bring it onto its curve.
    (lines, reply): (Str, Str) = each(
      ("FAN shaft 0:2000 30:1400\n{turn_link}", link_turns),
      ("FAN shaft 0:2000 37:1260", "OK revision=3"),
    )
    accept("bo", lines)
    expect send("bo", "CURSOR c reversed").starts_with("ERR off-curve")
    expect send("bo", "COMMIT") == reply
  })
}

test "a commit that reverses a flow can be sent again after it was uncertain" {
  with_bridge(() => {
    accept("ann", "{choke_east}\nCOMMIT")
    accept("bo", turn_link)
    set_disk_fault(:error)
    expect send("bo", "COMMIT").starts_with("ERR uncertain")
    set_disk_fault(:ok)

    // This store drops the write. Had it been kept, the mine would be as Cy leaves it.
    was_kept = each(false, true)
    if was_kept { accept("cy", "BEGIN\n{turn_link}\nCOMMIT") }

    expect send("bo", "COMMIT") == "OK revision={if was_kept { 4 } else { 3 }}"
    accept("bo", "BEGIN")
    expect list("bo", "flows").has("link east west -6.316837")
  })
}

// ## The refusal

test "a refusal names the first unseen reversal, counts the rest, and leaves the session alone" {
  with_bridge(() => {
    accept("ann", "TUNNEL z east west 1\nTUNNEL x east west 1\nTUNNEL y east west 1\nCOMMIT")
    accept("bo", "SAVEPOINT s\n{turn_link}\nCURSOR c reversed")
    before = everything("bo")
    expect send("bo", "COMMIT")
      == "ERR reversed x and 2 more would turn around: send REFRESH and look again"
    expect everything("bo") == before
    expect send("bo", "FETCH c 9") == "OK rows=1 left=0\nlink east west -2.846382 was=6.066401"
    expect send("bo", "ROLLBACK TO s\nCOMMIT") == "OK\nOK revision=3"
  })
}

test "a commit's other refusals come before an unseen reversal" {
  with_bridge(() => {
    accept("ann", "{choke_east}\nCOMMIT")
    (line, word) = each(
      ("DOOR nowhere 1", "incomplete"),
      ("TUNNEL east-in top east 4", "conflict"),
      ("FAN shaft 50:1000 100:0", "off-curve"),
      ("AREA crew link 1", "starved"),
      ("AREA crew shaft 1\nUPSET trip 1 shaft:off", "exposed"),
    )
    _ = send("bo", "{choke_west}\n{line}")
    expect send("bo", "COMMIT").starts_with("ERR {word} ")
  })
}

// ## Renamed and moved airways

test "a rename by either planner doesn't let an unseen reversal commit" {
  with_backward_link(() => {
    accept(each("ann", "bo"), "RENAME TUNNEL link tie")
    accept("ann", "{choke_east}\nCOMMIT")
    expect send("bo", "{choke_west}\nCOMMIT")
      == "OK\nERR reversed tie would turn around: send REFRESH and look again"
    accept("bo", "REFRESH")
    expect list("bo", "reversed") == ["tie west east 3.123590 was=-1.216685"]
    expect send("bo", "COMMIT") == "OK revision=4"
  })
}

test "a reversal has still been seen if another planner renames the airway" {
  with_backward_link(() => {
    accept("ann", "RENAME TUNNEL link tie\nRENAME TUNNEL shaft link\nCOMMIT")
    expect send("bo", "{turn_link}\nCOMMIT") == "OK\nOK revision=4"
  })
}

test "seeing one airway reversed doesn't count for another that takes its name" {
  with_bridge(() => {
    accept("ann", "RENAME TUNNEL link tie\nTUNNEL link east west 1\nCOMMIT")
    expect send("bo", "{turn_link}\nCOMMIT") == "OK\n{link_turns}"
  })
}

test "a reversal has still been seen if another planner swaps the airway's ends" {
  with_bridge(() => {
    accept("ann", "TUNNEL link west east 1\nCOMMIT")
    expect send("bo", "{turn_link}\nCOMMIT") == "OK\nOK revision=3"
  })
}

test "splitting a tunnel doesn't let its unseen reversal commit" {
  with_backward_link(() => {
    accept("ann", "{choke_east}\nCOMMIT")
    accept("bo", "TUNNEL link west mid 0.5\nTUNNEL link2 mid east 0.5")
    expect send("bo", "{choke_west}\nCOMMIT") == "OK\n{link_turns}"
    accept("bo", "REFRESH")
    expect list("bo", "reversed") == ["link west mid 3.123590 was=-1.216685"]
    expect send("bo", "COMMIT") == "OK revision=4"
  })
}

test "a reversal has to be seen again if another planner moves one end of its airway" {
  with_sample_link(() => {
    accept("bo", "DROP AREA ug2-crew\nTUNNEL merensky level-1 return-1 0.01")
    accept("bo", "FAN merensky 0:3000 400:0")
    seen = list("bo", "reversed")
    expect seen.size == 6 and seen.has("link return-1 level-1 3.497673 was=-3.965894")

    accept("ann", "TUNNEL link return-2 level-1 100\nCOMMIT")
    expect send("bo", "COMMIT") == link_turns
    accept("bo", "REFRESH")
    expect list("bo", "reversed").has("link return-2 level-1 3.370846 was=-3.825269")
    expect send("bo", "COMMIT") == "OK revision=4"
  })
}
