// Why a request was refused.
import ./units { Name }

pub type Rejection =
  | unknown
  | bad(why: Text)
  | missing(kind: Text, name: Name)
  | too_many(kind: Text)
  | occupied(area: Name)
  | named_by(upset: Name)
  | taken(airway: Name)
  | unsettled
  | off_curve(airway: Name)
  | starved(area: Name, others: Int)
  | exposed(upset: Name, others: Int)
  | reversed(airway: Name, others: Int)
  | conflict(kind: Text, name: Name)
  | incomplete
  | no_session
  | in_session
  | busy
  | unsaved
  | uncertain

// The client gets this after "ERR". Its first word is for programs, and the rest is for people.
pub fn Rejection.reply(self) -> Text {
  match self {
    :unknown => "unknown that isn't a command"
    :bad(why) => "bad {why}"
    :missing(kind, name) => "missing there's no {kind} {name}"
    :too_many(kind) => "limit there would be too many {kind}"
    :occupied(area) => "occupied the area {area} is in that airway"
    :named_by(upset) => "occupied the upset {upset} sets that door or fan"
    :taken(airway) => "occupied there's already an airway {airway}"
    :unsettled => "unsettled the flows didn't settle"
    :off_curve(airway) => "off-curve the fan in {airway} would run outside its curve"
    :starved(area, 0) => "starved {area} would be short of air"
    :starved(area, others) => "starved {area} and {others} more would be short of air"
    :exposed(upset, 0) => "exposed {upset} would fail"
    :exposed(upset, others) => "exposed {upset} and {others} more would fail"
    :reversed(airway, 0) => "reversed {airway} would turn around: send REFRESH and look again"
    :reversed(airway, others) =>
      "reversed {airway} and {others} more would turn around: send REFRESH and look again"
    :conflict(kind, name) => "conflict another planner has changed the {kind} {name}"
    :incomplete => "incomplete an earlier request was refused: send DISMISS to go on without it"
    :no_session => "no-session send BEGIN first"
    :in_session => "in-session send COMMIT or ROLLBACK first"
    :busy => "busy try again later"
    :unsaved => "unsaved the plan couldn't be saved"
    :uncertain => "uncertain the plan may or may not have been saved"
  }
}
