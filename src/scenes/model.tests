// Drawn scripts for two planners, on the server and on the model in plain_server.tests.
import server/scenarios { close, power_loss, start }
import ../plain_server { Action, Item, Label, Level, PlainServer, Renamable, rows_of }
import ./helpers { Who, list, send, with_mine }

with scenarios

// Edits and commits are drawn more often than the rest, so that plans meet.
type Event =
  | act(Who, Action)
  | set(Who, Item, Level)
  | rename(Who, Renamable, Label)
  | commit(Who)
  | hang_up(Who)
  | power_cut

fn expect_settings(connection: Str, plan: plain_server.Plan) {
  expect list(connection, "airways") + list(connection, "areas") + list(connection, "upsets")
    == rows_of(plan)
}

fn act(edit model: PlainServer, who: Who, action: Action) {
  if not model.sessions.has(who.name) {
    expect send(who.name, "BEGIN") == "OK revision={model.revision}"
    model.begin(who.name)
  }

  expect send(who.name, action.line(model.sessions[who.name].plan))
      .words()
      .list()
      .first_items(2)
      .join(" ")
    == model.answer(who.name, action)
  for name, session in model.sessions { expect_settings(name, session.plan) }
}

fn hang_up(edit model: PlainServer, who: Who) {
  _ = send(who.name, "REVISION")  // Only a connection that has been opened can be closed.
  close(who.name)
  model.sessions.swap_remove(who.name)
}

test "the server accepts, refuses and keeps just what a plain model does" (events: List<Event>) {
  set_time_limit(120s)
  with_mine(() => {
    var model = PlainServer {}
    for event in events {
      match event {
        :act(who, action) => act(edit model, who, action)
        :set(who, item, level) => act(edit model, who, :set(item, level))
        :rename(who, airway, to) => act(edit model, who, :rename(airway, to))
        :commit(who) => act(edit model, who, :commit)
        :hang_up(who) => hang_up(edit model, who)
        :power_cut => {
          power_loss()
          start([])
          for who in Who.all { hang_up(edit model, who) }
        }
      }
    }

    expect send("reader", "BEGIN") == "OK revision={model.revision}"
    expect_settings("reader", model.committed)
  })
}
