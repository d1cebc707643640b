// Why a request was refused.
import ./units { Name }

pub type Rejection =
  | unknown
  | bad(why: Text)
  | missing(kind: Text, name: Name)
  | too_many(kind: Text)
  | occupied(area: Name)
  | unsettled
  | off_curve(airway: Name)
  | conflict(kind: Text, name: Name)
  | no_session
  | in_session
  | full
  | busy

// The client gets this after "ERR". Its first word is for programs, and the rest is for people.
pub fn Rejection.reply(self) -> Text {
  match self {
    :unknown => "unknown that isn't a command"
    :bad(why) => "bad {why}"
    :missing(kind, name) => "missing there's no {kind} {name}"
    :too_many(kind) => "limit there would be too many {kind}"
    :occupied(area) => "occupied the area {area} is in that airway"
    :unsettled => "unsettled the flows didn't settle"
    :off_curve(airway) => "off-curve the fan in {airway} would run outside its curve"
    :conflict(kind, name) => "conflict another planner has changed the {kind} {name}"
    :no_session => "no-session send BEGIN first"
    :in_session => "in-session send COMMIT or ROLLBACK first"
    :full => "full the server has no room"
    :busy => "busy try again later"
  }
}
