// A plain model of which airway is which, written from the rules in README.md. Each tunnel has a
// number that's never used again, and crews and merges go by that.

pub type Label = a | b | c | d
pub type Crew = day | night

// A tunnel runs from the junction with this number to the next.
pub type Level = Int where 0 <= it <= 2

pub data Tunnel { name: Label, level: Level }
pub data Mine { tunnels: Map<Int, Tunnel>, crews: Map<Crew, Int> }

pub fn Mine.number_of(self, name: Label) -> Int? {
  @tunnels.keys().first_where(it => @tunnels[it].name == name)
}

// `dropped` has each tunnel that's still dropped, with the name that it had, in order of time.
pub data Sketch { base: Mine, plan: Mine, dropped: List<(Label, Int)> = [] }

pub fn Sketch.declare(edit self, tunnel: Tunnel, unused: Int) {
  again = @dropped.last_where(((name, it)) => name == tunnel.name and @base.tunnels.has(it))
  number = @plan.number_of(tunnel.name) else again.map(((_, it)) => it) else unused
  @dropped.retain(((_, it)) => it != number)
  @plan.tunnels[number] = tunnel
}

pub fn Sketch.drop(edit self, number: Int) {
  @dropped.push((@plan.tunnels[number].name, number))
  @plan.tunnels.swap_remove(number)
}

// Returns none for a conflict.
pub fn Sketch.merged_with(self, theirs: Mine) -> Mine? {
  // Two planners' equal new tunnels are one.
  var mine = copy @plan
  for number, tunnel in @plan.tunnels {
    twin = theirs.number_of(tunnel.name) else continue
    if @base.tunnels.has(number) or @base.tunnels.has(twin) { continue }
    mine.tunnels.swap_remove(number)
    mine.tunnels[twin] = tunnel
    for _, edit place in mine.crews {
      if place == number { place = twin }
    }
  }

  tunnels = try both(@base.tunnels, mine.tunnels, theirs.tunnels)
  crews = try both(@base.crews, mine.crews, theirs.crews)
  if Set.of(tunnels.map((_, it) => it.name)).size < tunnels.size { return none }
  if crews.any((_, place) => not tunnels.has(place)) { return none }
  if carries_off(@base, mine, theirs) or carries_off(@base, theirs, mine) { return none }
  Mine { tunnels, crews }
}

// Only tunnels that are two levels apart have no junction in common.
fn carries_off(base: Mine, staffed: Mine, moved: Mine) -> Bool {
  staffed.crews.any((crew, place) => {
    base.crews.get(crew) != place
      and moved.crews.get(crew) != place
      and base.tunnels.get(place) is some(was)
      and moved.tunnels.get(place) is some(now)
      and (now.level - was.level).abs() == 2
      and staffed.tunnels[place] != now
  })
}

fn both<K: Key + Plain, V: Equal + Plain>(
  base: Map<K, V>,
  mine: Map<K, V>,
  theirs: Map<K, V>,
) -> Map<K, V>? {
  var merged = Map<K, V>()
  for key in mine.keys() + theirs.keys() {
    (was, my, their) = (base.get(key), mine.get(key), theirs.get(key))
    if my != was and their != was and my != their { return none }
    if (if my == was { their } else { my }) is some(it) { merged[key] = it }
  }

  merged
}
