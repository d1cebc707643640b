// Why a request was refused.

pub type Rejection = | unknown

// The client gets this after "ERR". Its first word is for programs, and the rest is for people.
pub fn Rejection.reply(self) -> Text {
  match self {
    :unknown => "unknown that isn't a command"
  }
}
