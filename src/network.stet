// A mine's airways and working areas, and the edits that a planner can make to them.
import bytes { Bytes }
import ./curve { Curve }
import ./rejection { Rejection }
import ./units { Name, Need, Resistance }

pub const max_airways = 10_000
pub const max_areas = 1_000

// A shut door adds its resistance to its airway's, and an open one adds nothing.
pub data Door { resistance: Resistance, is_shut: Bool }

// A fan blows from its airway's first junction to its second. One that's off does nothing.
pub data Fan { curve: Curve, is_on: Bool }

// A junction exists for as long as an airway names it.
pub data Airway { from: Name, to: Name, resistance: Resistance, door: Door?, fan: Fan? }

// A crew in an airway, whose air has to come from the airway's first junction.
pub data Area { airway: Name, need: Need }

pub fn Airway.total_resistance(self) -> F64 {
  F64(
    if @door is some(door) and door.is_shut { @resistance + door.resistance } else { @resistance }
  )
}

pub fn Airway.running_curve(self) -> read Curve? {
  if @fan is some(fan) and fan.is_on { fan.curve } else { none }
}

pub type Network {
  pub readonly airways: Map<Name, Airway> = Map(),
  pub readonly areas: Map<Name, Area> = Map(),
}
  claim @airways.size <= max_airways and @areas.size <= max_areas
  claim every _, area in @areas { @airways.has(area.airway) }

pub Network is Bytes

pub fn Network.empty() -> Network { Network {} }

pub fn Network.of(take airways: Map<Name, Airway>, take areas: Map<Name, Area>) -> Network {
  proved require every _, area in areas { airways.has(area.airway) }

  if airways.size > max_airways { fail Rejection.too_many("airways") }
  if areas.size > max_areas { fail Rejection.too_many("areas") }
  Network { airways, areas }
}

pub type Edit =
  | tunnel(name: Name, from: Name, to: Name, resistance: Resistance)
  | fit_door(airway: Name, resistance: Resistance)
  | set_door(airway: Name, is_shut: Bool)
  | fit_fan(airway: Name, curve: Curve)
  | set_fan(airway: Name, is_on: Bool)
  | area(name: Name, area: Area)
  | drop_tunnel(name: Name)
  | drop_door(airway: Name)
  | drop_fan(airway: Name)
  | drop_area(name: Name)

pub fn Network.apply(edit self, change: Edit) fails Rejection {
  claim if fails { identical(self, old self) }

  match change {
    :tunnel(name, from, to, resistance) => {
      if from == to { fail Rejection.bad("a tunnel joins two different junctions") }
      earlier: read Airway? = @airways.get(name)
      if earlier is none and @airways.size == max_airways { fail Rejection.too_many("airways") }
      @airways[name] = Airway { from, to, resistance, door: earlier?.door, fan: earlier?.fan }
    }
    :fit_door(name, resistance) => @airways[name] = Airway {
      ..@airway(name),
      door: Door { resistance, is_shut: true },
    }
    :set_door(name, is_shut) => @airways[name] = Airway {
      ..@airway(name),
      door: Door { ..@door(name), is_shut },
    }
    :fit_fan(name, curve) => @airways[name] = Airway {
      ..@airway(name),
      fan: Fan { curve, is_on: true },
    }
    :set_fan(name, is_on) => @airways[name] = Airway {
      ..@airway(name),
      fan: Fan { ..@fan(name), is_on },
    }
    :area(name, area) => {
      _ = @airway(area.airway)
      if not @areas.has(name) and @areas.size == max_areas { fail Rejection.too_many("areas") }
      @areas[name] = area
    }
    :drop_tunnel(name) => {
      _ = @airway(name)
      for area_name, area in @areas {
        if area.airway == name { fail Rejection.occupied(area_name) }
      }

      @airways.swap_remove(name)
    }
    :drop_door(name) => {
      _ = @door(name)
      @airways[name] = Airway { ..@airway(name), door: none }
    }
    :drop_fan(name) => {
      _ = @fan(name)
      @airways[name] = Airway { ..@airway(name), fan: none }
    }
    :drop_area(name) => {
      if not @areas.has(name) { fail Rejection.missing("area", name) }
      @areas.swap_remove(name)
    }
  }
}

fn Network.airway(self, name: Name) -> Airway {
  @airways.get(name) else fail Rejection.missing("airway", name)
}

fn Network.door(self, airway: Name) -> Door {
  @airway(airway).door else fail Rejection.missing("door in", airway)
}

fn Network.fan(self, airway: Name) -> Fan {
  @airway(airway).fan else fail Rejection.missing("fan in", airway)
}
