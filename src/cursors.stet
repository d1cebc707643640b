// A session's open cursors. Each holds the rows that it had when it was opened, so later edits
// don't make it skip or repeat one.
import ./rejection { Rejection }
import ./units { Name }

const max_cursors = 16

pub type FetchSize = Int where 1 <= it <= 1_000

// The rows that haven't been fetched yet, by cursor.
pub type Cursors { unread: Map<Name, List<Text>> = Map() }

pub data Page { rows: List<Text>, left: Size }

pub fn Cursors.new() -> Cursors { Cursors {} }

pub spec fn Cursors.is_empty(self) -> Bool { @unread.is_empty() }

// This replaces any cursor that has the same name.
pub fn Cursors.open(edit self, name: Name, take rows: List<Text>) {
  if not @unread.has(name) and @unread.size == max_cursors { fail Rejection.too_many("cursors") }
  @unread[name] = rows
}

pub fn Cursors.fetch(edit self, name: Name, size: FetchSize) -> Page {
  edit unread = @unread.get(name) else fail Rejection.missing("cursor", name)
  later = unread.split_off(min(size, unread.size))
  Page { left: later.size, rows: replace(edit unread, later) }
}

pub fn Cursors.close(edit self, name: Name) {
  if @unread.swap_remove(name) is none { fail Rejection.missing("cursor", name) }
}
