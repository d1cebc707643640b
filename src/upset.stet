// A mishap that the mine has to survive, such as a door that's left open or a fan that trips.
import bytes { Bytes }
import ./units { Name }

pub const max_settings = 8

pub type Percent = Int where 1 <= it <= 100

pub type Position = open | shut | on | off

// How an airway's door or fan is set.
pub data Setting { airway: Name, position: Position }

pub fn Setting.is_for_fan(self) -> Bool { @position is :on | :off }

// With these settings, each area has to get this percent of its need. They're kept in one order, so
// that two planners who list them differently have the same upset.
pub type Upset { pub readonly percent: Percent, pub readonly settings: List<Setting> }
  where is_in_order(settings)

pub Upset is Bytes

// No door or fan is set twice.
fn is_in_order(settings: [Setting]) -> Bool {
  1 <= settings.size <= max_settings and every later in 0..settings.size {
    every earlier in 0..later { comes_before(settings[earlier], settings[later]) }
  }
}

fn comes_before(a: Setting, b: Setting) -> Bool {
  if a.airway == b.airway { b.is_for_fan() and not a.is_for_fan() } else { a.airway < b.airway }
}

// Returns none if there are no settings or too many, or two for one door or fan.
pub fn Upset.of(percent: Percent, take settings: List<Setting>) -> Upset? {
  settings.sort_with(comes_before)
  if is_in_order(settings) { Upset { percent, settings } } else { none }
}

pub fn Upset.single(percent: Percent, setting: Setting) -> Upset {
  Upset { percent, settings: [setting] }
}

// ## Renaming

// The new name of each airway that gets one, by the name that it has now.
pub type NewNames = Map<Name, Name>

pub fn Setting.renamed(self, names: NewNames) -> Setting {
  Setting { ..self, airway: names.get(@airway) else @airway }
}

// No two of its airways may end up with one name.
pub fn Upset.renamed(self, names: NewNames) -> Upset {
  claim result.percent == @percent
  claim every it in @settings { result.settings.has(it.renamed(names)) }
  claim every it in result.settings {
    any was in @settings { it == was.renamed(names) }
  }

  Upset.of(@percent, @settings.map(it => it.renamed(names))) else panic("the names are distinct")
}
