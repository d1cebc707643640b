// A planner's private copy of the mine.
import ./network { Edit, Network }
import ./rejection { Rejection }
import ./revision { Revision }

pub type Session {
  pub readonly base: Frozen<Revision>,  // The revision that the plan is built on.
  pub readonly plan: Frozen<Network>,
}

pub fn Session.begin(latest: Frozen<Revision>) -> Session {
  Session { base: latest, plan: latest.network }
}

pub fn Session.apply(edit self, change: Edit) fails Rejection {
  @plan.edit_value(plan => plan.apply(change))
}
