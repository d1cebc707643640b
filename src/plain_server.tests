// A plain model of the server, written from NOTES.md, for the mine in scenes/helpers.tests. Its
// airways all run side by side between two junctions, so its flows have a formula.

pub type Item = north | south | crosscut | west_crew | ajar
pub type Level = Int where 0 <= it <= 2

// The door and the upset are in one of these, and a crew is in the other.
pub type Renamable = crosscut | west

// Each item's level, and then which name each renamable airway has.
pub type Plan = [Level; 7]

const airway_names: [Str; 3] = ["crosscut", "west", "spare"]

fn name_at(airway: Renamable) -> Size { 5 + Int(airway) }

fn name_in(plan: Plan, airway: Renamable) -> Str { airway_names[plan[name_at(airway)]] }

fn has_name_twice(plan: Plan) -> Bool { name_in(plan, :crosscut) == name_in(plan, :west) }

// By level. A bypass or an upset at level 0 isn't there.
const bypass_resistances: [F64; 3] = [0.0, 30.0, 900.0]
const door_resistances: [F64; 3] = [1_000_000.0, 500.0, 50.0]
const west_needs: [F64; 3] = [9.0, 5.0, 9.7]
const ajar_percents: [Int; 3] = [0, 38, 40]

fn is_safe(plan: Plan) -> Bool { has_air(plan, door_resistances[plan[2]], 1.0) }

// The upset leaves the crosscut's door open.
fn is_exposed(plan: Plan) -> Bool {
  plan[4] > 0 and not has_air(plan, 0.0, F64(ajar_percents[plan[4]]) / 100.0)
}

// Whether both crews get this share of their needs.
fn has_air(plan: Plan, door_resistance: F64, share: F64) -> Bool {
  var conductance = 1.0 + 0.5 + 1.0 / (0.1 + door_resistance).sqrt()
  for level in plan[..2] {
    if level > 0 { conductance += 1.0 / bypass_resistances[level].sqrt() }
  }

  // The fan gives 1600 - 10·Q, and the mine loses resistance·Q².
  resistance = 1.0 + 1.0 / (conductance * conductance)
  total = ((100.0 + 4.0 * resistance * 1600.0).sqrt() - 10.0) / (2.0 * resistance)
  total / conductance >= share * 15.0 and total * 0.5 / conductance >= share * west_needs[plan[3]]
}

// What the views `airways`, `areas` and `upsets` list.
pub fn rows_of(plan: Plan) -> List<Text> {
  (crosscut, west) = (name_in(plan, :crosscut), name_in(plan, :west))
  var rows: List<Text> = [
    "{crosscut} foot top 0.1 door=shut,{door_resistances[plan[2]]}",
    "east foot top 1",
    "raise top surface 0.5 fan=on,0:1600,100:600",
    "shaft surface foot 0.5",
    "{west} foot top 4",
  ]
  for i, level in plan[..2] {
    if level > 0 {
      rows.push("{Item.all[i].name} foot top {bypass_resistances[level]}")
    }
  }

  rows = rows.sorted() + ["east-crew east 15", "west-crew {west} {west_needs[plan[3]]}"]
  if plan[4] > 0 { rows.push("ajar {ajar_percents[plan[4]]} {crosscut}:open") }
  rows
}

pub type Action =
  | set(Item, Level)
  | rename(Renamable, Level)
  | save
  | go_back
  | refresh
  | dismiss
  | commit
  | rollback
  | mistype

pub fn Action.line(self, plan: Plan) -> Text {
  (crosscut, west) = (name_in(plan, :crosscut), name_in(plan, :west))
  match self {
    :set(:crosscut, level) => "DOOR {crosscut} {door_resistances[level]}"
    :set(:west_crew, level) => "AREA west-crew {west} {west_needs[level]}"
    :set(:ajar, 0) => "DROP UPSET ajar"
    :set(:ajar, level) => "UPSET ajar {ajar_percents[level]} {crosscut}:open"
    :set(bypass, 0) => "DROP TUNNEL {bypass.name}"
    :set(bypass, level) => "TUNNEL {bypass.name} foot top {bypass_resistances[level]}"
    :rename(airway, to) => "RENAME TUNNEL {name_in(plan, airway)} {airway_names[to]}"
    :save => "SAVEPOINT s"
    :go_back => "ROLLBACK TO s"
    :mistype => "DOR crosscut 50"
    :refresh | :dismiss | :commit | :rollback => "{self}".upper_ascii()
  }
}

pub data Sketch { base: Plan, plan: Plan, is_incomplete: Bool = false }

pub data PlainServer {
  revision: Int = 1,
  committed: Plan = [0, 0, 0, 0, 0, 0, 1],
  sessions: Map<Text, Sketch> = Map(),
  savepoints: Map<Text, Sketch> = Map(),
}

pub fn PlainServer.begin(edit self, who: Str) {
  @sessions[who] = Sketch { base: @committed, plan: @committed }
  @savepoints.swap_remove(who)
}

// Returns the first two words of the reply.
pub fn PlainServer.answer(edit self, who: Str, action: Action) -> Text {
  var mine = @sessions[who], reply: Text = "OK"
  match action {
    :set(item, 0) if item is :north | :south | :ajar and mine.plan[Int(item)] == 0 =>
      reply = "ERR missing"
    :set(item, level) => mine.plan[Int(item)] = level
    :rename(airway, to) => {
      var renamed = mine.plan
      renamed[name_at(airway)] = to
      if has_name_twice(renamed) { reply = "ERR occupied" } else { mine.plan = renamed }
    }
    :save => @savepoints[who] = mine
    :go_back => if @savepoints.get(who) is some(saved) {
      mine = saved
    } else {
      reply = "ERR missing"
    }
    :mistype => reply = "ERR unknown"
    :dismiss => mine.is_incomplete = false
    :refresh => {
      mine.plan = @merged(mine) else return "ERR conflict"
      mine.base = @committed
      reply = "OK revision={@revision}"
    }
    :commit => return @commit(who)
    :rollback => {
      @sessions.swap_remove(who)
      return "OK"
    }
  }

  if reply is "ERR missing" | "ERR occupied" | "ERR unknown" { mine.is_incomplete = true }
  @sessions[who] = mine
  reply
}

fn PlainServer.commit(edit self, who: Str) -> Text {
  if @sessions[who].is_incomplete { return "ERR incomplete" }
  plan = @merged(@sessions[who]) else return "ERR conflict"
  if not is_safe(plan) { return "ERR starved" }
  if is_exposed(plan) { return "ERR exposed" }
  @sessions.swap_remove(who)
  @committed = plan
  @revision += 1
  "OK revision={@revision}"
}

// The crosscut's door and its name are one item.
fn crosscut_in(plan: Plan) -> (Level, Level) { (plan[2], plan[name_at(:crosscut)]) }

fn PlainServer.merged(self, mine: Sketch) -> Plan? {
  (was, my, their) = (crosscut_in(mine.base), crosscut_in(mine.plan), crosscut_in(@committed))
  if my != was and their != was and my != their { return none }

  var plan = @committed
  for i, level in mine.plan {
    if level == mine.base[i] { continue }
    if plan[i] != mine.base[i] and plan[i] != level { return none }
    plan[i] = level
  }

  if has_name_twice(plan) { none } else { plan }
}
