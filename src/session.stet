// A planner's private copy of the mine, and the savepoints that they can roll it back to.
import ./airflow { Airflow }
import ./alignment { Merged, Side }
import ./laws { Flows }
import ./network { Edit, Network }
import ./plan { Plan }
import ./rejection { Rejection }
import ./reversals { Baseline }
import ./revision { Revision }
import ./trials
import ./units { Name }

const max_savepoints = 16

// A plan, and the revision that it's built on. An incomplete one may lack a line that was refused,
// and can't commit. talk.makes_incomplete says which refusals count.
pub data Draft { base: Frozen<Revision>, plan: Plan, is_incomplete: Bool = false }

// What the draft's own `reversed` view compares its air with.
pub fn Draft.baseline(self) -> Baseline { Baseline { revision: @base, renames: @plan.renames } }

pub type Session { pub readonly draft: Draft, savepoints: Map<Name, Draft> = Map() }
  // Nothing else that a planner does can disturb a savepoint.
  claim every method except [save, release] { identical(@savepoints, old @savepoints) }
  claim every method except [apply, set_incomplete, refresh, roll_back_to] {
    identical(@draft, old @draft)
  }

// The session has exactly that revision's airways, areas and upsets, and nothing of its own.
pub spec fn Session.is_new_on(self, latest: Frozen<Revision>) -> Bool {
  identical(@draft.base, latest)
    and @draft.plan.is_new_on(latest.network)
    and not @draft.is_incomplete
    and @savepoints.is_empty()
}

pub fn Session.begin(latest: Frozen<Revision>) -> Session {
  claim result.is_new_on(latest)

  Session { draft: Draft { base: latest, plan: Plan(latest.network) } }
}

// Only the plan has changed, as the edit says.
pub spec fn Draft.is_edit_of(self, before: Draft, change: Edit) -> Bool {
  @plan.is_edit_of(before.plan, @base.network, change)
    and identical(self, Draft { ..before, plan: @plan })
}

pub fn Session.apply(edit self, change: Edit) fails Rejection {
  claim succeeds == (old @draft.plan.network).allows(change)
  claim if succeeds { @draft.is_edit_of(old @draft, change) }
  claim if fails { identical(@draft, old @draft) }

  @draft.plan.apply(@draft.base.network, change)
}

pub fn Session.set_incomplete(edit self, is_incomplete: Bool) {
  claim identical(@draft, Draft { ..old @draft, is_incomplete })

  @draft.is_incomplete = is_incomplete
}

// `merged` has every change that this draft or `latest` made since the base, and no others.
pub spec fn Draft.is_joined_in(self, merged: Network, latest: Revision) -> Bool {
  mine = Side { network: @plan.network, renames: @plan.renames }
  theirs = Side { network: latest.network, renames: latest.renames_since(@base) }
  alignment.joins(merged, @base.network, mine, theirs)
}

fn Draft.merged_with(self, latest: Revision) -> Merged fails Rejection {
  claim if succeeds { @is_joined_in(result.network, latest) }

  their_renames = latest.renames_since(@base)
  theirs = Side { network: latest.network, renames: their_renames }
  alignment.merge_sides(@base.network, @plan.as_side(), theirs)
}

// Takes in what others have committed, and keeps this session's own changes.
pub fn Session.refresh(edit self, latest: Frozen<Revision>) fails Rejection {
  claim if fails { identical(@draft, old @draft) }
  claim @draft.is_incomplete == old @draft.is_incomplete
  claim if succeeds {
    identical(@draft.base, latest) and (old @draft).is_joined_in(@draft.plan.network, latest)
  }

  their_renames = latest.renames_since(@draft.base)
  theirs = Side { network: latest.network, renames: their_renames }
  @draft.plan = @draft.plan.rebased(@draft.base.network, theirs)
  @draft.base = latest
}

// Returns the revision that committing would publish after `latest`.
pub fn Session.propose(self, latest: Revision, max_rounds: Int) -> Revision fails Rejection {
  claim if succeeds {
    result.number == latest.number + 1
      and @draft.is_joined_in(result.network, latest)
      and laws.is_balanced(result.network, result.flows)
      and laws.fans_are_on_curves(result.network, result.flows)
      and result.pressures is some(pressures)
      and laws.is_settled(result.network, result.flows, pressures)
  }

  claim if @draft.is_incomplete { fails }

  // No upset fails, and no air is turned around unseen. A plan that's otherwise sound is refused
  // only for those.
  claim if succeeds { trials.survives_all(result.network, max_rounds) }
  claim if succeeds { @draft.shows_every_turn(latest, result, max_rounds) }
  claim if not @draft.is_incomplete
      and @draft.merged_with(latest) returns merged
      and Airflow.of(merged.network, max_rounds) returns balanced
      and latest.next(balanced, merged.since_theirs) returns sound {
    succeeds
      == (trials.survives_all(merged.network, max_rounds)
        and @draft.shows_every_turn(latest, sound, max_rounds))
  }

  if @draft.is_incomplete { fail Rejection.incomplete }
  merged = @draft.merged_with(latest)
  airflow = Airflow.of(merged.network, max_rounds)
  next = latest.next(airflow, merged.since_theirs)
  exposed = trials.exposed(airflow.network, max_rounds)
  if exposed.first() is some(upset) { fail Rejection.exposed(upset, exposed.size - 1) }
  unseen = @draft.unseen_reversals(latest, merged, airflow, max_rounds)
  if unseen.first() is some(airway) {
    // This airway is why the draft doesn't show every turn.
    prove turns(latest, merged, next.flows, airway)
      and not @draft.shows(merged, next.flows, airway, max_rounds)
    prove not @draft.shows_every_turn(latest, next, max_rounds)
    fail Rejection.reversed(airway, unseen.size - 1)
  }

  next
}

// Returns what the merge reverses that this draft's own view doesn't show, in order of name.
fn Draft.unseen_reversals(
  self,
  latest: Revision,
  merged: Merged,
  airflow: Airflow,
  max_rounds: Int,
) -> List<Name> {
  proved require identical(airflow.network, merged.network)

  claim every name: Name {
    result.has(name)
      == (turns(latest, merged, airflow.flows, name)
        and not @shows(merged, airflow.flows, name, max_rounds))
  }

  turned = reversals.since(Baseline { revision: latest, renames: merged.since_theirs }, airflow)
  if turned.is_empty() { return turned }

  // If the merge brought in nothing, the plan has been balanced already.
  seen = if merged.since_mine.is_empty() and merged.network.value == @plan.network {
    reversals.foreseen(@baseline(), airflow, merged, airflow.flows)
  } else {
    own = Airflow.of(Frozen.of(@plan.network), max_rounds) catch _ { return turned }
    reversals.foreseen(@baseline(), own, merged, airflow.flows)
  }

  turned.filter(name => not seen.has(name))
}

// The draft's own view shows all that `next` reverses against `latest`.
pub spec fn Draft.shows_every_turn(
  self,
  latest: Revision,
  next: Revision,
  max_rounds: Int,
) -> Bool {
  opaque  // Callers only pass this fact on, and their proofs get lost if they look inside it.

  @merged_with(latest) returns merged
    and identical(next.network, merged.network)
    and every name: Name {
      if turns(latest, merged, next.flows, name) { @shows(merged, next.flows, name, max_rounds) }
    }
}

// With these flows, the merged network turns the airway's air around against `latest`.
spec fn turns(latest: Revision, merged: Merged, flows: Flows, name: Name) -> Bool {
  baseline = Baseline { revision: latest, renames: merged.since_theirs }
  reversals.is_turned(baseline, merged.network, flows, name)
}

// The draft's `reversed` view lists the merged airway, with its air running as it does in `flows`.
// A view that would be refused lists nothing.
spec fn Draft.shows(self, merged: Merged, flows: Flows, name: Name, max_rounds: Int) -> Bool {
  baseline = Baseline { revision: @base, renames: @plan.renames }
  if merged.since_mine.is_empty() and merged.network.value == @plan.network {
    return reversals.is_turned(baseline, merged.network, flows, name)
  }

  Airflow.of(Frozen.of(@plan.network), max_rounds) returns own
    and reversals.is_listed(baseline, own, merged, flows, name)
}

// So a commit tells other planners nothing of the savepoints that its session had.
pub proof fn proposal_ignores_savepoints(
  a: Session,
  b: Session,
  latest: Revision,
  max_rounds: Int,
) {
  require identical(a.draft, b.draft)

  claim if a.propose(latest, max_rounds) returns proposed {
    b.propose(latest, max_rounds) returns other and identical(other, proposed)
  }
}

// ## Savepoints

pub spec fn Session.savepoint(self, name: Name) -> Draft? { @savepoints.get(name) }

// This replaces any savepoint that has the same name.
pub fn Session.save(edit self, name: Name) fails Rejection {
  claim succeeds == (old @savepoints.has(name) or old @savepoints.size < 16)
  claim if succeeds { identical(@savepoints.get(name), some(old @draft)) }
  claim every other: Name {
    (succeeds and other == name) or identical(@savepoints.get(other), (old @savepoints).get(other))
  }

  if not @savepoints.has(name) and @savepoints.size >= max_savepoints {
    fail Rejection.too_many("savepoints")
  }

  @savepoints[name] = @draft
}

// Later savepoints are kept, so that a planner can go back and forth between two ideas.
pub fn Session.roll_back_to(edit self, name: Name) fails Rejection {
  claim succeeds == @savepoints.has(name)
  claim identical(@draft, @savepoints.get(name) else old @draft)

  @draft = @savepoints.get(name) else fail Rejection.missing("savepoint", name)
}

pub fn Session.release(edit self, name: Name) fails Rejection {
  claim succeeds == old @savepoints.has(name) and not @savepoints.has(name)
  claim every other: Name {
    other == name or identical(@savepoints.get(other), (old @savepoints).get(other))
  }

  if @savepoints.swap_remove(name) is none { fail Rejection.missing("savepoint", name) }
}
