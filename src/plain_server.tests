// A plain model of the server, written from the rules in README.md, for the mine in
// scenes/helpers.tests. Its airways all run side by side between two junctions, so its flows have a
// formula.

pub type Item = north | south | crosscut | west_crew | ajar
pub type Level = Int where 0 <= it <= 2

// The door and the upset are in one of these, and a crew is in the other.
pub type Renamable = crosscut | west

// The names that those two can have.
pub type Label = crosscut | west | spare

// The crosscut's name and its door are one item.
pub data Crosscut { name: Label = :crosscut, door: Level = 0 }

// The defaults are the mine as it's first loaded.
pub data Plan {
  north: Level = 0,
  south: Level = 0,
  crosscut: Crosscut = Crosscut {},
  west: Label = :west,
  west_need: Level = 0,
  ajar: Level = 0,
}

fn Plan.set(edit self, item: Item, level: Level) {
  match item {
    :north => @north = level
    :south => @south = level
    :crosscut => @crosscut.door = level
    :west_crew => @west_need = level
    :ajar => @ajar = level
  }
}

fn Plan.name_of(self, airway: Renamable) -> Label {
  if airway == :crosscut { @crosscut.name } else { @west }
}

fn has_name_twice(plan: Plan) -> Bool { plan.crosscut.name == plan.west }

// By level. A bypass or an upset at level 0 isn't there.
const bypass_resistances: [F64; 3] = [0.0, 30.0, 900.0]
const door_resistances: [F64; 3] = [1_000_000.0, 500.0, 50.0]
const west_needs: [F64; 3] = [9.0, 5.0, 9.7]
const ajar_percents: [Int; 3] = [0, 38, 40]

fn is_safe(plan: Plan) -> Bool { has_air(plan, door_resistances[plan.crosscut.door], 1.0) }

// The upset leaves the crosscut's door open.
fn is_exposed(plan: Plan) -> Bool {
  plan.ajar > 0 and not has_air(plan, 0.0, F64(ajar_percents[plan.ajar]) / 100.0)
}

// Whether both crews get this share of their needs.
fn has_air(plan: Plan, door_resistance: F64, share: F64) -> Bool {
  var conductance = 1.0 + 0.5 + 1.0 / (0.1 + door_resistance).sqrt()
  for level in [plan.north, plan.south] {
    if level > 0 { conductance += 1.0 / bypass_resistances[level].sqrt() }
  }

  // The fan gives 1600 - 10·Q, and the mine loses resistance·Q².
  resistance = 1.0 + 1.0 / (conductance * conductance)
  total = ((100.0 + 4.0 * resistance * 1600.0).sqrt() - 10.0) / (2.0 * resistance)
  total / conductance >= share * 15.0
    and total * 0.5 / conductance >= share * west_needs[plan.west_need]
}

// What the views `airways`, `areas` and `upsets` list.
pub fn rows_of(plan: Plan) -> List<Text> {
  (crosscut, west) = (plan.crosscut.name, plan.west)
  var rows: List<Text> = [
    "{crosscut} foot top 0.1 door=shut,{door_resistances[plan.crosscut.door]}",
    "east foot top 1",
    "raise top surface 0.5 fan=on,0:1600,100:600",
    "shaft surface foot 0.5",
    "{west} foot top 4",
  ]
  for (name, level) in [("north", plan.north), ("south", plan.south)] {
    if level > 0 { rows.push("{name} foot top {bypass_resistances[level]}") }
  }

  rows = rows.sorted() + ["east-crew east 15", "west-crew {west} {west_needs[plan.west_need]}"]
  if plan.ajar > 0 { rows.push("ajar {ajar_percents[plan.ajar]} {crosscut}:open") }
  rows
}

pub type Action =
  | set(Item, Level)
  | rename(Renamable, Label)
  | save
  | go_back
  | refresh
  | dismiss
  | commit
  | rollback
  | mistype

pub fn Action.line(self, plan: Plan) -> Text {
  (crosscut, west) = (plan.crosscut.name, plan.west)
  match self {
    :set(:crosscut, level) => "DOOR {crosscut} {door_resistances[level]}"
    :set(:west_crew, level) => "AREA west-crew {west} {west_needs[level]}"
    :set(:ajar, 0) => "DROP UPSET ajar"
    :set(:ajar, level) => "UPSET ajar {ajar_percents[level]} {crosscut}:open"
    :set(bypass, 0) => "DROP TUNNEL {bypass.name}"
    :set(bypass, level) => "TUNNEL {bypass.name} foot top {bypass_resistances[level]}"
    :rename(airway, to) => "RENAME TUNNEL {plan.name_of(airway)} {to}"
    :save => "SAVEPOINT s"
    :go_back => "ROLLBACK TO s"
    :mistype => "DOR crosscut 50"
    :refresh | :dismiss | :commit | :rollback => "{self}".upper_ascii()
  }
}

pub data Sketch { base: Plan, plan: Plan, is_incomplete: Bool = false }

pub data PlainServer {
  revision: Int = 1,
  committed: Plan = Plan {},
  sessions: Map<Text, Sketch> = Map(),
  savepoints: Map<Text, Sketch> = Map(),
}

pub fn PlainServer.begin(edit self, who: Str) {
  @sessions[who] = Sketch { base: @committed, plan: @committed }
  @savepoints.swap_remove(who)
}

// Returns the first two words of the reply.
pub fn PlainServer.answer(edit self, who: Str, action: Action) -> Text {
  var mine = @sessions[who], reply: Text = "OK"
  match action {
    :set(item, level) => {
      before = mine.plan
      mine.plan.set(item, level)
      is_drop = level == 0 and item is :north | :south | :ajar
      if is_drop and mine.plan == before { reply = "ERR missing" }
    }
    :rename(airway, to) => {
      var renamed = mine.plan
      if airway == :crosscut { renamed.crosscut.name = to } else { renamed.west = to }
      if has_name_twice(renamed) { reply = "ERR occupied" } else { mine.plan = renamed }
    }
    :save => @savepoints[who] = mine
    :go_back => if @savepoints.get(who) is some(saved) {
      mine = saved
    } else {
      reply = "ERR missing"
    }
    :mistype => reply = "ERR unknown"
    :dismiss => mine.is_incomplete = false
    :refresh => {
      mine.plan = @merged(mine) else return "ERR conflict"
      mine.base = @committed
      reply = "OK revision={@revision}"
    }
    :commit => return @commit(who)
    :rollback => {
      @sessions.swap_remove(who)
      return "OK"
    }
  }

  if reply is "ERR missing" | "ERR occupied" | "ERR unknown" { mine.is_incomplete = true }
  @sessions[who] = mine
  reply
}

fn PlainServer.commit(edit self, who: Str) -> Text {
  if @sessions[who].is_incomplete { return "ERR incomplete" }
  plan = @merged(@sessions[who]) else return "ERR conflict"
  if not is_safe(plan) { return "ERR starved" }
  if is_exposed(plan) { return "ERR exposed" }
  @sessions.swap_remove(who)
  @committed = plan
  @revision += 1
  "OK revision={@revision}"
}

fn PlainServer.merged(self, mine: Sketch) -> Plan? {
  (was, my, their) = (mine.base, mine.plan, @committed)
  plan = Plan {
    north: try both(was.north, my.north, their.north),
    south: try both(was.south, my.south, their.south),
    crosscut: try both(was.crosscut, my.crosscut, their.crosscut),
    west: try both(was.west, my.west, their.west),
    west_need: try both(was.west_need, my.west_need, their.west_need),
    ajar: try both(was.ajar, my.ajar, their.ajar),
  }

  if has_name_twice(plan) { none } else { plan }
}

// Returns none for a conflict.
fn both<T: Equal + Plain>(was: T, my: T, their: T) -> T? {
  if my == was { their } else if their == was or their == my { my } else { none }
}
