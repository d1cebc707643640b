// Parses a line into a request. README.md lists the commands.
import ./cursors { FetchSize }
import ./curve { Curve, Point }
import ./network { Area, Edit }
import ./rejection { Rejection }
import ./units { FanFlow, FanPressure, Flow, Name, Need, Pascals, Resistance, SquareLaw }
import ./upset { Percent, Position, Setting, Upset, max_settings }
import ./views { View }

pub type Request = revision | quit | begin | commit | rollback | in_session(Command)

pub type Command =
  | change(Edit)
  | save(Name)
  | roll_back_to(Name)
  | release(Name)
  | refresh
  | dismiss
  | check_plan
  | open_cursor(Name, View)
  | fetch(Name, FetchSize)
  | close_cursor(Name)

// A request's first word is one of these, in capitals.
table Verb  | usage: Str {
  revision  | "REVISION"
  quit      | "QUIT"
  begin     | "BEGIN"
  tunnel    | "TUNNEL name from to resistance"
  door      | "DOOR airway resistance|open|shut"
  fan       | "FAN airway on|off, or FAN airway flow:pressure flow:pressure ..."
  area      | "AREA name airway need"
  upset     | "UPSET name percent airway:open|shut|on|off ..."
  rename    | "RENAME TUNNEL old new"
  drop      | "DROP TUNNEL|DOOR|FAN|AREA|UPSET name"
  savepoint | "SAVEPOINT name"
  release   | "RELEASE savepoint"
  refresh   | "REFRESH"
  check     | "CHECK"
  cursor    | "CURSOR name airways|areas|upsets|flows|supply|starved|reversed|exposed|risks"
  fetch     | "FETCH cursor count, with a count from 1 to 1000"
  close     | "CLOSE cursor"
  dismiss   | "DISMISS"
  commit    | "COMMIT"
  rollback  | "ROLLBACK, or ROLLBACK TO savepoint"
}

// Returns none for a blank line or a comment, so that a file of commands can have both.
pub fn parse(line: [u8]) -> Request? {
  words = words_of(line) else fail Rejection.unknown
  verb = verb_named(try words.first()) else fail Rejection.unknown
  if has_hash_in_word(line) {
    fail Rejection.bad("a # begins a comment, and needs a space before it")
  }

  match (verb, words[1..]) {
    (:revision, []) => :revision
    (:quit, []) => :quit
    (:begin, []) => :begin
    (:commit, []) => :commit
    (:rollback, []) => :rollback
    else => :in_session(parse_command(verb, words[1..]))
  }
}

fn words_of(line: [u8]) -> List<Str>? {
  (command, _) = line.cut('#')
  (try command.utf8()).words().list()
}

// Were that a comment, `try#1` and `try#2` would both name `try`.
fn has_hash_in_word(line: [u8]) -> Bool {
  (command, comment) = line.cut('#')
  comment is not none and command.last() is some(last) and not last.is_space()
}

fn verb_named(word: Str) -> Verb? {
  Verb.all.first_where(verb => verb.name.upper_ascii() == word)
}

fn parse_command(verb: Verb, words: [Str]) -> Command {
  match (verb, words) {
    (:savepoint, [name]) => :save(parse_name(name))
    (:rollback, ["TO", name]) => :roll_back_to(parse_name(name))
    (:release, [name]) => :release(parse_name(name))
    (:refresh, []) => :refresh
    (:dismiss, []) => :dismiss
    (:check, []) => :check_plan
    (:cursor, [name, word]) if View.named(word) is some(view) =>
      :open_cursor(parse_name(name), view)
    (:fetch, [name, word]) if word.parse_digits(10) is some(n) and FetchSize.of(n) is some(size) =>
      :fetch(parse_name(name), size)
    (:close, [name]) => :close_cursor(parse_name(name))
    else => :change(parse_edit(verb, words))
  }
}

fn parse_edit(verb: Verb, words: [Str]) -> Edit {
  match (verb, words) {
    (:tunnel, [name, from, to, resistance]) =>
      :tunnel(parse_name(name), parse_name(from), parse_name(to), parse_resistance(resistance))
    (:door, [airway, "open"]) => :set_door(parse_name(airway), false)
    (:door, [airway, "shut"]) => :set_door(parse_name(airway), true)
    (:door, [airway, resistance]) => :fit_door(parse_name(airway), parse_resistance(resistance))
    (:fan, [airway, "on"]) => :set_fan(parse_name(airway), true)
    (:fan, [airway, "off"]) => :set_fan(parse_name(airway), false)
    (:fan, [airway, _, _, ..]) => :fit_fan(parse_name(airway), parse_curve(words[1..]))
    (:area, [name, airway, need]) =>
      :area(parse_name(name), Area { airway: parse_name(airway), need: parse_need(need) })
    (:upset, [name, percent, _, ..]) => :upset(parse_name(name), parse_upset(percent, words[2..]))
    (:rename, ["TUNNEL", name, new_name]) => :rename_tunnel(parse_name(name), parse_name(new_name))
    (:drop, ["TUNNEL", name]) => :drop_tunnel(parse_name(name))
    (:drop, ["DOOR", airway]) => :drop_door(parse_name(airway))
    (:drop, ["FAN", airway]) => :drop_fan(parse_name(airway))
    (:drop, ["AREA", name]) => :drop_area(parse_name(name))
    (:drop, ["UPSET", name]) => :drop_upset(parse_name(name))
    else => fail Rejection.bad("write {verb.usage}")
  }
}

fn parse_name(word: Str) -> Name {
  Name.of(word) else fail Rejection.bad("a name is 1 to 32 letters, digits, dots, - or _")
}

fn parse_resistance(word: Str) -> Resistance {
  if SquareLaw.read(word) is some(number) and Resistance.of(number) is some(resistance) {
    return resistance
  }

  fail Rejection.bad("a resistance is from 0.000001 to 1000000, with up to 6 places")
}

fn parse_need(word: Str) -> Need {
  if Flow.read(word) is some(number) and Need.of(number) is some(need) { return need }
  fail Rejection.bad("a need is from 0.000001 to 100000, with up to 6 places")
}

fn parse_curve(words: [Str]) -> Curve {
  points = words.map(word => {
    parse_point(word) else fail Rejection.bad(
      "a point is flow:pressure, from 0 to 100000, with up to 6 and 3 places"
    )
  })

  Curve.through(points) else fail Rejection.bad(
    "a curve has 2 to {curve.max_points} points, with rising flows and no rise in pressure"
  )
}

fn parse_point(word: Str) -> Point? {
  (flow, pressure) = word.cut(':')
  Point {
    flow: try FanFlow.of(try Flow.read(flow)),
    pressure: try FanPressure.of(try Pascals.read(try pressure)),
  }
}

fn parse_upset(percent: Str, settings: [Str]) -> Upset {
  Upset.of(parse_percent(percent), settings.map(word => parse_setting(word)))
    else fail Rejection.bad(
      "an upset has 1 to {max_settings} settings, and sets no door or fan twice"
    )
}

fn parse_percent(word: Str) -> Percent {
  if word.parse_digits(10) is some(number) and Percent.of(number) is some(percent) {
    return percent
  }

  fail Rejection.bad("a percent is a whole number from 1 to 100")
}

fn parse_setting(word: Str) -> Setting {
  if word.cut(':') is (airway, some(state)) and Position.from_name(state) is some(position) {
    return Setting { airway: parse_name(airway), position }
  }

  fail Rejection.bad("a setting is airway:open, airway:shut, airway:on or airway:off")
}
