// A plan commits whole or not at all, and a commit that was confirmed is never lost.
import tasks
import server/scenarios { close, power_loss, send_sigterm, set_disk_fault, start, write_bytes }
import ./helpers { accept, bypasses, commit_at_once, list, send, with_mine }

with scenarios

test "a commit survives a power failure, and an open session doesn't" {
  with_mine(() => {
    accept("ann", "BEGIN\nDROP DOOR crosscut")
    power_loss()
    start([])
    expect send("bo", "BEGIN\nCHECK\nDOOR crosscut open\nCHECK")
      == "OK revision=1\nOK starved=0 reversed=0\nOK\nOK starved=2 reversed=0"
  })
}

test "a session that's cut off, or open at a shutdown, commits nothing" {
  with_mine(() => {
    for planner in ["ann", "bo"] { accept(planner, "BEGIN\nDROP AREA west-crew") }
    close("ann")
    send_sigterm()
    start([])
    expect send("cy", "BEGIN\nDROP AREA west-crew") == "OK revision=1\nOK"
  })
}

test "a commit that can't be saved isn't seen, and can be sent again" {
  with_mine(() => {
    accept("ann", "BEGIN\n{bypasses[0]}")
    set_disk_fault(:full)
    expect send("ann", "COMMIT") == "ERR unsaved the plan couldn't be saved"
    expect send("bo", "REVISION") == "OK revision=1"
    set_disk_fault(:ok)
    expect send("ann", "COMMIT") == "OK revision=2"
  })
}

test "a script gets its earlier replies while its commit is still being saved" {
  with_mine(() => {
    set_disk_fault(:slow(5s))
    expect send("ann", "BEGIN\nCOMMIT") == "OK revision=1"
    expect send("ann", "") == "OK revision=2"
  })
}

test "a commit that waits over 5 minutes for its turn is refused, and can be sent again" {
  with_mine(() => {
    for i in 0..18 {
      accept("planner-{i}", "BEGIN\nTUNNEL heading-{i} foot face-{i} 1")
    }

    // How many get a turn depends on how often the store syncs, but it can't be all of them.
    set_disk_fault(:slow(19s))
    began = Clock.now()
    was_saved = tasks.map_index(18, i => {
      reply = write_bytes("planner-{i}", "COMMIT\n", 10m).bytes().utf8_lossy()
      is_saved = reply.starts_with("OK")
      expect is_saved or (reply == "ERR busy try again later\n" and 5m <= Clock.now() - began < 6m)
      is_saved
    })

    set_disk_fault(:ok)
    late = was_saved.find(false) else panic("they all got a turn")
    expect send("planner-{late}", "COMMIT") == "OK revision={was_saved.count(it => it) + 2}"
  })
}

test "whatever fails, a plan commits whole or not at all, and a confirmed one is kept" {
  with_mine(() => {
    accept("ann", "BEGIN\n{bypasses[0]}\nAREA north-crew north 1")
    reply = simulate(() => send("ann", "COMMIT"))

    seen = send("reader", "BEGIN\nDROP AREA north-crew\nDROP TUNNEL north")
    was_saved = seen == "OK revision=2\nOK\nOK"
    was_dropped = seen
      == "OK revision=1\nERR missing there's no area north-crew\nERR missing there's no airway north"
    expect was_saved or (was_dropped and not reply.starts_with("OK"))
  })
}

test "whatever fails as two plans race, they aren't both kept, and a confirmed one is" {
  with_mine(() => {
    for i, who in ["ann", "bo"] { accept(who, "BEGIN\n{bypasses[i]}") }
    replies = simulate(() => commit_at_once(["ann", "bo"]))
    power_loss()
    start([])

    accept("reader", "BEGIN")
    airways = list("reader", "airways")
    is_kept = bypasses.map(bypass => airways.has(bypass.trim_prefix("TUNNEL ")))
    expect not (is_kept[0] and is_kept[1])
    for i, reply in replies {
      if reply.starts_with("OK") { expect is_kept[i] }
      if reply.starts_with("ERR") and not reply.starts_with("ERR uncertain") {
        expect not is_kept[i]
      }
    }
  })
}
