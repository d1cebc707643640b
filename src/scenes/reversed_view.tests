// The `reversed` view compares each airway with the one that it was in the session's revision.
import server/scenarios
import ./helpers {
  accept, commit_each, list, send, turn_link, with_backward_link, with_mine, with_sample_link,
}

with scenarios

test "a new airway that runs against its declared direction is listed as reversed" {
  with_mine(() => {
    accept(
      "ann",
      "BEGIN\nDROP TUNNEL crosscut\nDROP AREA west-crew\nDROP TUNNEL west\nTUNNEL new top foot 4",
    )
    expect list("ann", "reversed") == ["new top foot -10.000000 was=new"]
  })
}

test "a split tunnel is compared at the junction that it keeps, and its other half is new" {
  with_sample_link(() => {
    accept("ann", "TUNNEL link return-1 mid 50\nTUNNEL link2 mid level-1 50\nFAN link 0:3000 40:0")
    expect list("ann", "reversed") == ["link return-1 mid 3.263900 was=-3.965894"]
    expect send("ann", "CHECK") == "OK starved=0 reversed=1"
    accept("ann", "DROP FAN link")
    expect list("ann", "reversed") == ["link2 mid level-1 -3.965894 was=new"]
    accept("ann", "TUNNEL link mid return-1 50\nFAN link2 0:3000 40:0")
    expect list("ann", "reversed") == ["link mid return-1 -3.263900 was=3.965894"]
    expect send("ann", "COMMIT") == "OK revision=3"
  })
}

// ## Renamed airways

test "a rename isn't a reversal, and doesn't hide one" {
  with_backward_link(() => {
    accept("ann", "RENAME TUNNEL link a\nRENAME TUNNEL a tie")
    expect send("ann", "CHECK") == "OK starved=0 reversed=0"
    accept("ann", turn_link)
    expect list("ann", "reversed") == ["tie west east 2.846382 was=-6.066401"]
    expect send("ann", "CHECK\nCOMMIT") == "OK starved=0 reversed=1\nOK revision=3"
  })
}

test "an airway doesn't take on the earlier flow of one whose name it takes" {
  with_backward_link(() => {
    (lines, flow): (Str, Str) = each(
      ("RENAME TUNNEL link tie\nTUNNEL tie west east 4\nTUNNEL link west east 4", "-3.033200"),
      ("TUNNEL tie west east 1\nDROP TUNNEL link\nRENAME TUNNEL tie link", "-6.066401"),
    )
    accept("ann", "SAVEPOINT s\n{lines}")
    expect list("ann", "reversed") == ["link west east {flow} was=new"]
    expect send("ann", "ROLLBACK TO s\nCHECK") == "OK\nOK starved=0 reversed=0"
  })
}

test "a rename is still known after a REFRESH, and a savepoint goes back to the names before it" {
  with_backward_link(() => {
    accept("ann", "RENAME TUNNEL link tie\nSAVEPOINT s")
    accept("bo", "RENAME TUNNEL shaft downcast\nCOMMIT")
    expect send("ann", "REFRESH\nCHECK") == "OK revision=3\nOK starved=0 reversed=0"
    expect send("ann", "FAN downcast on\nROLLBACK TO s\nFAN shaft on") == "OK\nOK\nOK"
    expect send("ann", "COMMIT") == "OK revision=4"
  })
}

// ## Tunnels that are dropped and declared again

test "a dropped tunnel that's declared again shows its reversal, whatever borrowed its name" {
  with_sample_link(() => {
    (borrow, give_back): (Str, Str) = each(
      ("RENAME TUNNEL crosscut link", "RENAME TUNNEL link crosscut"),
      ("TUNNEL spare a b 1\nRENAME TUNNEL spare link", "DROP TUNNEL link"),
      (
        "RENAME TUNNEL crosscut link\nDROP TUNNEL link",
        "TUNNEL link level-1 return-1 0.4\nDOOR link 400\nRENAME TUNNEL link crosscut",
      ),
    )
    accept("ann", "DROP TUNNEL link\n{borrow}")
    if each(false, true) {
      commit_each(["RENAME TUNNEL shaft downcast"])
      accept("ann", "REFRESH")
    }

    accept("ann", "{give_back}\nTUNNEL link return-1 level-1 100\nFAN link 0:3000 40:0")
    expect list("ann", "reversed") == ["link return-1 level-1 3.263900 was=-3.965894"]
  })
}

test "a tunnel only comes back under the name that it was dropped under, even after ROLLBACK TO" {
  with_sample_link(() => {
    accept("ann", "RENAME TUNNEL link tie\nDROP TUNNEL tie\nSAVEPOINT s")
    accept("ann", "TUNNEL tie return-1 level-1 100")
    expect list("ann", "reversed") == []
    accept("ann", "ROLLBACK TO s\nTUNNEL link return-1 level-1 100")
    expect list("ann", "reversed") == ["link return-1 level-1 -3.965894 was=new"]
    accept("ann", "ROLLBACK TO s\nTUNNEL tie return-1 level-1 100\nRENAME TUNNEL tie link")
    expect list("ann", "reversed") == []
  })
}

test "of two airways that were dropped under one name, the last is the one that's declared again" {
  with_sample_link(() => {
    accept("ann", "DROP TUNNEL crosscut\nRENAME TUNNEL link crosscut\nDROP TUNNEL crosscut")
    accept("ann", "TUNNEL crosscut return-1 level-1 100\nFAN crosscut 0:3000 40:0")
    expect list("ann", "reversed").map(row => row.ends_with(" was=-3.965894")) == [true]
  })
}

test "a tunnel that another planner has dropped too doesn't come back after a REFRESH" {
  with_sample_link(() => {
    link = "TUNNEL link return-1 level-1 100"
    accept("ann", "DROP TUNNEL link")
    commit_each(["DROP TUNNEL link", link])
    accept("ann", "REFRESH\nRENAME TUNNEL link tie\n{link}")
    expect list("ann", "reversed").map(row => row.starts_with("link ") and row.ends_with("=new"))
      == [true]
  })
}
