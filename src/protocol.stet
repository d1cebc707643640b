// Parses a line into a request. README.md lists the commands.
import ./rejection { Rejection }

pub type Request = revision | quit

// Returns none for a blank line or a comment, so that a file of commands can have both.
pub fn parse(line: [u8]) -> Request? {
  text = line.utf8() else fail Rejection.unknown
  (command, _) = text.cut('#')
  match command.words().list()[..] {
    [] => none
    ["REVISION"] => :revision
    ["QUIT"] => :quit
    else => fail Rejection.unknown
  }
}
