// What one connection holds, and how it carries out each request.
import cores
import tasks
import server/rules
import server/saved_state
import server/slots
import ./airflow { Airflow }
import ./cursors { Cursors }
import ./network { Network }
import ./protocol { Command, Request }
import ./rejection { Rejection }
import ./reversals
import ./session { Draft, Session }
import ./state { State, database }
import ./trials
import ./units { Name }

pub type Planner { max_rounds: Int, session: Session? = none, cursors: Cursors = Cursors() }
  claim @session is not none or @cursors.is_empty()

pub fn Planner.new(max_rounds: Int) -> Planner { Planner { max_rounds } }

// Returns the reply.
pub fn Planner.respond(edit self, request: Request) -> Text {
  claim if fails or request is :revision | :quit { identical(@session, old @session) }
  claim if fails { identical(@cursors, old @cursors) }

  // A rollback leaves nothing of a session, and the next one has just what's committed.
  claim if request is :rollback { @session is none and succeeds == (old @session is not none) }
  claim if request is :begin { succeeds == (old @session is none) }
  claim if request is :begin and succeeds {
    any saved_state.Database<State>.state(_) returned seen {
      @session is some(session) and session.is_new_on(seen.latest)
    }
  }

  claim before commit(session, _) {
    request is :commit and identical(some(session), old @session)
  }

  claim if request is :commit and succeeds { @session is none and commit returned _ }

  claim if request is :in_session(command) and succeeds {
    old @session is some(before) and @session is some(after) and obeys(after, before, command)
  }

  match request {
    :revision => "OK revision={database.state().latest.number}"
    :quit => "OK"
    :begin => {
      if @session is not none { fail Rejection.in_session }
      session = Session.begin(database.state().latest)
      @session = session
      "OK revision={session.draft.base.number}"
    }
    :commit => {
      number = commit(@session else fail Rejection.no_session, @max_rounds)
      @end_session()
      "OK revision={number}"
    }
    :rollback => {
      if @session is none { fail Rejection.no_session }
      @end_session()
      "OK"
    }
    :in_session(command) => @run(command)
  }
}

// Whether a session has changed as the command asks, and in no other way.
spec fn obeys(after: Session, before: Session, command: Command) -> Bool {
  (was, now) = (before.draft, after.draft)
  is_draft_right = match command {
    :change(change) => now.is_edit_of(was, change)
    :roll_back_to(name) => identical(some(now), before.savepoint(name))
    :refresh =>
      was.is_joined_in(now.plan.network, now.base) and now.is_incomplete == was.is_incomplete
    :dismiss => identical(now, Draft { ..was, is_incomplete: false })
    :save(_) | :release(_) | :check_plan | :open_cursor(_, _) | :fetch(_, _) | :close_cursor(_) =>
      identical(now, was)
  }

  is_draft_right and every name: Name {
    match command {
      :save(named) if named == name => identical(after.savepoint(name), some(was))
      :release(named) if named == name => after.savepoint(name) is none
      else => identical(after.savepoint(name), before.savepoint(name))
    }
  }
}

pub fn Planner.has_session(self) -> Bool { @session is not none }

// This has all the work that `before` had, and its plan can't commit as it stands.
pub spec fn Planner.is_held_back(self, before: Planner) -> Bool {
  before.session is some(was)
    and @session is some(now)
    and identical(now.draft, Draft { ..was.draft, is_incomplete: true })
    and identical(@cursors, before.cursors)
    and every name: Name { identical(now.savepoint(name), was.savepoint(name)) }
}

// Makes the plan incomplete, if there is one.
pub fn Planner.hold_back(edit self) {
  claim if (old self).has_session() { @is_held_back(old self) } else { not @has_session() }

  if edit @session is some(session) { session.set_incomplete(true) }
}

fn Planner.end_session(edit self) {
  @session = none
  @cursors = Cursors()
}

fn Planner.run(edit self, command: Command) -> Text {
  max_rounds = @max_rounds
  edit session = @session else fail Rejection.no_session
  match command {
    :change(change) => {
      session.apply(change)
      "OK"
    }
    :save(name) => {
      session.save(name)
      "OK"
    }
    :roll_back_to(name) => {
      session.roll_back_to(name)
      "OK"
    }
    :release(name) => {
      session.release(name)
      "OK"
    }
    :refresh => {
      session.refresh(database.state().latest)
      "OK revision={session.draft.base.number}"
    }
    :dismiss => {
      session.set_incomplete(false)
      "OK"
    }
    :check_plan => {
      airflow = calculate(session.draft.plan.network, max_rounds)
      reversed = reversals.since(session.draft.baseline(), airflow)
      reply = "OK starved={airflow.starved().size} reversed={reversed.size}"
      if airflow.network.upsets.is_empty() { return reply }
      exposed = in_background(() => trials.exposed(airflow.network, max_rounds).size)
      "{reply} exposed={exposed}"
    }
    :open_cursor(name, view) => {
      rows = match view {
        :settings(settings) => settings.rows(session.draft.plan.network)
        :results(results) =>
          results.rows(session.draft.baseline(), calculate(session.draft.plan.network, max_rounds))
        :trials(kind) => {
          // Upsets and risks are only tried on a plan whose own flows are sound.
          sound = calculate(session.draft.plan.network, max_rounds)
          in_background(() => kind.rows(sound.network, max_rounds))
        }
      }

      count = rows.size
      @cursors.open(name, rows)
      "OK rows={count}"
    }
    :fetch(name, size) => {
      page = @cursors.fetch(name, size)
      var reply = "OK rows={page.rows.size} left={page.left}"
      for row in page.rows { reply.add("\n{row}") }
      reply
    }
    :close_cursor(name) => {
      @cursors.close(name)
      "OK"
    }
  }
}

// Returns the new revision's number once it's on disk. Commits take turns, so that a calculation
// isn't wasted on a revision that's out of date by the time it ends.
fn commit(session: Session, max_rounds: Int) -> Int {
  // What's published is this plan, merged with the very revision that it replaces.
  claim before State.publish(_, next) {
    any saved_state.Database<State>.state(_) returned seen {
      next.number == seen.latest.number + 1
        and session.draft.is_joined_in(next.network, seen.latest)
        and next.pressures is not none
        and not session.draft.is_incomplete
        and session.draft.shows_every_turn(seen.latest, next, max_rounds)
    }
  }

  // It survives every upset, whoever wrote it.
  claim before State.publish(_, next) { trials.survives_all(next.network, max_rounds) }

  // A commit is only confirmed once the store has said that it's on disk.
  claim if succeeds { saved_state.Database<State>.change<Bool>(_, _) returned true }
  claim if succeeds {
    any State.publish(_, next) returned true { next.number == result }
  }

  claim saved_state.Database.change.calls.size <= 1

  number = slots.run_when_free("commit", () => 1, 5m, () => {
    latest = database.state().latest
    next = in_background(() => Frozen.of(session.propose(latest, max_rounds)))

    // These keep the proofs of the claims above short, so that they're found on every machine.
    prove next.number == latest.number + 1 and next.pressures is not none
    prove not session.draft.is_incomplete
    prove session.draft.is_joined_in(next.network, latest)
    prove session.draft.shows_every_turn(latest, next, max_rounds)
    prove trials.survives_all(next.network, max_rounds)
    is_published = database.change(rules.no_caller(), (state, _) => state.publish(next)) catch e {
      Log.line("can't save a commit: {e}")
      fail if e.had_no_effect() { Rejection.unsaved } else { Rejection.uncertain }
    }

    if not is_published { fail Rejection.busy }
    next.number
  })

  number else fail Rejection.busy
}

fn calculate(network: Network, max_rounds: Int) -> Frozen<Airflow> {
  in_background(() => Frozen.of(Airflow.of(Frozen.of(network), max_rounds)))
}

// Other connections are served while this runs.
fn in_background<R: Copy + Owned>(work: pure fn() -> R fails Rejection allowing tasks.Pauses) -> R
    fails Rejection {
  cores.compute(work) else fail Rejection.busy
}
