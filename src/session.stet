// A planner's private copy of the mine.
import ./airflow { Airflow }
import ./laws
import ./merge
import ./network { Edit, Network }
import ./rejection { Rejection }
import ./revision { Revision }

pub type Session {
  pub readonly base: Frozen<Revision>,  // The revision that the plan is built on.
  pub readonly plan: Frozen<Network>,
}

pub fn Session.begin(latest: Frozen<Revision>) -> Session {
  Session { base: latest, plan: latest.network }
}

pub fn Session.apply(edit self, change: Edit) fails Rejection {
  @plan.edit_value(plan => plan.apply(change))
}

// Returns the revision that committing would publish after `latest`.
pub fn Session.propose(self, latest: Revision, max_rounds: Int) -> Revision fails Rejection {
  claim if succeeds {
    result.number == latest.number + 1
      and merge.has_both(result.network, @base.network, @plan, latest.network)
      and laws.is_balanced(result.network, result.flows)
  }

  merged = merge.networks(@base.network, @plan, latest.network)
  latest.next(Airflow.of(Frozen.of(merged), max_rounds))
}
