// A mine's airways, working areas and upsets, and the edits that a planner can make to them.
import bytes { Bytes }
import ./curve { Curve }
import ./rejection { Rejection }
import ./units { Name, Need, Resistance }
import ./upset { NewNames, Position, Setting, Upset }

pub const max_airways = 10_000
pub const max_areas = 1_000
pub const max_upsets = 16

// A shut door adds its resistance to its airway's, and an open one adds nothing.
pub data Door { resistance: Resistance, is_shut: Bool }

// A fan blows from its airway's first junction to its second. One that's off does nothing.
pub data Fan { curve: Curve, is_on: Bool }

// A junction exists for as long as an airway names it.
pub data Airway { from: Name, to: Name, resistance: Resistance, door: Door?, fan: Fan? }

// A crew in an airway, whose air has to come from the airway's first junction.
pub data Area { airway: Name, need: Need }

pub fn Airway.total_resistance(self) -> F64 {
  F64(
    if @door is some(door) and door.is_shut { @resistance + door.resistance } else { @resistance }
  )
}

// Whether the two have a junction in common.
pub fn Airway.meets(self, other: Airway) -> Bool {
  @from == other.from or @from == other.to or @to == other.from or @to == other.to
}

pub fn Airway.running_curve(self) -> read Curve? {
  if @fan is some(fan) and fan.is_on { fan.curve } else { none }
}

// Whether the door or the fan that a setting names is there.
pub fn is_fitted(airways: Map<Name, Airway>, setting: Setting) -> Bool {
  airway = airways.get(setting.airway) else return false
  if setting.is_for_fan() { airway.fan is not none } else { airway.door is not none }
}

pub type Network {
  pub readonly airways: Map<Name, Airway> = Map(),
  pub readonly areas: Map<Name, Area> = Map(),
  pub readonly upsets: Map<Name, Upset> = Map(),
}
  claim @airways.size <= max_airways and @areas.size <= max_areas
  claim every _, area in @areas { @airways.has(area.airway) }
  claim @upsets.size <= max_upsets
  claim every _, upset in @upsets {
    every it in upset.settings { is_fitted(@airways, it) }
  }

pub Network is Bytes

pub fn Network.empty() -> Network { Network {} }

pub fn Network.of(
  take airways: Map<Name, Airway>,
  take areas: Map<Name, Area>,
  take upsets: Map<Name, Upset>,
) -> Network {
  proved require every _, area in areas { airways.has(area.airway) }
  proved require every _, upset in upsets {
    every it in upset.settings { is_fitted(airways, it) }
  }

  claim succeeds == (airways.size <= 10_000 and areas.size <= 1_000 and upsets.size <= 16)

  if airways.size > max_airways { fail Rejection.too_many("airways") }
  if areas.size > max_areas { fail Rejection.too_many("areas") }
  if upsets.size > max_upsets { fail Rejection.too_many("upsets") }
  Network { airways, areas, upsets }
}

pub type Edit =
  | tunnel(name: Name, from: Name, to: Name, resistance: Resistance)
  | fit_door(airway: Name, resistance: Resistance)
  | set_door(airway: Name, is_shut: Bool)
  | fit_fan(airway: Name, curve: Curve)
  | set_fan(airway: Name, is_on: Bool)
  | area(name: Name, area: Area)
  | upset(name: Name, upset: Upset)
  | rename_tunnel(name: Name, new_name: Name)
  | drop_tunnel(name: Name)
  | drop_door(airway: Name)
  | drop_fan(airway: Name)
  | drop_area(name: Name)
  | drop_upset(name: Name)

// Whether an edit makes sense in this network, and there's room for it.
pub spec fn Network.allows(self, change: Edit) -> Bool {
  match change {
    :tunnel(name, from, to, _) => from != to and (@airways.has(name) or @airways.size < 10_000)
    :fit_door(name, _) | :fit_fan(name, _) => @airways.has(name)
    :set_door(name, _) => @airways.get(name)?.door is not none
    :set_fan(name, _) => @airways.get(name)?.fan is not none
    :drop_door(name) => @airways.get(name)?.door is not none and not @has_door_upset(name)
    :drop_fan(name) => @airways.get(name)?.fan is not none and not @has_fan_upset(name)
    :area(name, area) => @airways.has(area.airway) and (@areas.has(name) or @areas.size < 1_000)
    :upset(name, upset) => (@upsets.has(name) or @upsets.size < 16)
      and every it in upset.settings { is_fitted(@airways, it) }
    :rename_tunnel(name, new_name) =>
      @airways.has(name) and (new_name == name or not @airways.has(new_name))
    :drop_tunnel(name) => @airways.has(name)
      and not @has_door_upset(name)
      and not @has_fan_upset(name)
      and every _, area in @areas { area.airway != name }
    :drop_area(name) => @areas.has(name)
    :drop_upset(name) => @upsets.has(name)
  }
}

spec fn Network.has_door_upset(self, airway: Name) -> Bool {
  any _, upset in @upsets {
    any it in upset.settings { it.airway == airway and it.position is :open | :shut }
  }
}

spec fn Network.has_fan_upset(self, airway: Name) -> Bool {
  any _, upset in @upsets {
    any it in upset.settings { it.airway == airway and it.position is :on | :off }
  }
}

// This network is `before`, but for the one item that the edit names, which is as the edit says.
pub spec fn Network.is_edit_of(self, before: Network, change: Edit) -> Bool {
  if change is :rename_tunnel(name, new_name) { return @is_rename_of(before, name, new_name) }

  (every name: Name {
    @airways.get(name) == airway_after(change, name, before.airways.get(name))
  })
    and every name: Name {
      @areas.get(name) == area_after(change, name, before.areas.get(name))
    }
    and every name: Name {
      @upsets.get(name) == upset_after(change, name, before.upsets.get(name))
    }
}

spec fn airway_after(change: Edit, name: Name, before: Airway?) -> Airway? {
  match (change, before) {
    (:tunnel(named, from, to, resistance), _) if named == name => Airway {
      from,
      to,
      resistance,
      door: before?.door,
      fan: before?.fan,
    }
    (:fit_door(named, resistance), some(was)) if named == name => Airway {
      ..was,
      door: Door { resistance, is_shut: true },
    }
    (:set_door(named, is_shut), some(was)) if named == name and was.door is some(door) => Airway {
      ..was,
      door: Door { ..door, is_shut },
    }
    (:fit_fan(named, curve), some(was)) if named == name => Airway {
      ..was,
      fan: Fan { curve, is_on: true },
    }
    (:set_fan(named, is_on), some(was)) if named == name and was.fan is some(fan) => Airway {
      ..was,
      fan: Fan { ..fan, is_on },
    }
    (:drop_door(named), some(was)) if named == name => Airway { ..was, door: none }
    (:drop_fan(named), some(was)) if named == name => Airway { ..was, fan: none }
    (:drop_tunnel(named), _) if named == name => none
    else => before
  }
}

spec fn area_after(change: Edit, name: Name, before: Area?) -> Area? {
  match change {
    :area(named, area) if named == name => area
    :drop_area(named) if named == name => none
    else => before
  }
}

spec fn upset_after(change: Edit, name: Name, before: Upset?) -> Upset? {
  match change {
    :upset(named, upset) if named == name => upset
    :drop_upset(named) if named == name => none
    else => before
  }
}

// The airway has its new name, and its areas and upsets go with it. Nothing else differs.
spec fn Network.is_rename_of(self, before: Network, name: Name, new_name: Name) -> Bool {
  @airways.get(new_name) == before.airways.get(name)
    and (name == new_name or not @airways.has(name))
    and every other: Name {
      other == name or other == new_name or @airways.get(other) == before.airways.get(other)
    }
    and every other: Name {
      @areas.get(other) == before.areas.get(other)
        .map(it => Area { ..it, airway: if it.airway == name { new_name } else { it.airway } })
    }
    and every other: Name {
      match (@upsets.get(other), before.upsets.get(other)) {
        (some(now), some(was)) => follows_rename(now, was, name, new_name)
        (now, was) => now is none and was is none
      }
    }
}

spec fn follows_rename(now: Upset, was: Upset, name: Name, new_name: Name) -> Bool {
  now.percent == was.percent and every it: Setting {
    now.settings.has(it)
      == if it.airway == new_name {
        was.settings.has(Setting { ..it, airway: name })
      } else {
        it.airway != name and was.settings.has(it)
      }
  }
}

pub fn Network.apply(edit self, change: Edit) fails Rejection {
  claim succeeds == (old self).allows(change)
  claim if succeeds { @is_edit_of(old self, change) }
  claim if fails { identical(self, old self) }

  // No crew is forgotten, moved or given less by an edit that doesn't name it.
  claim every name, area in old @areas {
    @areas.get(name) == area
      or change == :drop_area(name)
      or (change is :area(it, _) and it == name)
      or (change is :rename_tunnel(it, new_name)
        and it == area.airway
        and @areas.get(name) == Area { ..area, airway: new_name }
        and @airways.get(new_name) == (old @airways).get(it))
  }

  match change {
    :tunnel(name, from, to, resistance) => {
      if from == to { fail Rejection.bad("a tunnel joins two different junctions") }
      earlier: read Airway? = @airways.get(name)
      if earlier is none and @airways.size == max_airways { fail Rejection.too_many("airways") }
      @airways[name] = Airway { from, to, resistance, door: earlier?.door, fan: earlier?.fan }
    }
    :fit_door(name, resistance) => @airways[name] = Airway {
      ..@airway(name),
      door: Door { resistance, is_shut: true },
    }
    :set_door(name, is_shut) => @airways[name] = Airway {
      ..@airway(name),
      door: Door { ..@door(name), is_shut },
    }
    :fit_fan(name, curve) => @airways[name] = Airway {
      ..@airway(name),
      fan: Fan { curve, is_on: true },
    }
    :set_fan(name, is_on) => @airways[name] = Airway {
      ..@airway(name),
      fan: Fan { ..@fan(name), is_on },
    }
    :area(name, area) => {
      _ = @airway(area.airway)
      if not @areas.has(name) and @areas.size == max_areas { fail Rejection.too_many("areas") }
      @areas[name] = area
    }
    :upset(name, upset) => {
      for it in upset.settings {
        if it.is_for_fan() { _ = @fan(it.airway) } else { _ = @door(it.airway) }
      }

      if not @upsets.has(name) and @upsets.size == max_upsets { fail Rejection.too_many("upsets") }
      @upsets[name] = upset
    }
    :rename_tunnel(name, new_name) => @rename(name, new_name)
    :drop_tunnel(name) => {
      _ = @airway(name)
      for area_name, area in @areas {
        if area.airway == name { fail Rejection.occupied(area_name) }
      }

      @refuse_if_set(name, [:open, :shut, :on, :off])
      @airways.swap_remove(name)
    }
    :drop_door(name) => {
      _ = @door(name)
      @refuse_if_set(name, [:open, :shut])
      @airways[name] = Airway { ..@airway(name), door: none }
    }
    :drop_fan(name) => {
      _ = @fan(name)
      @refuse_if_set(name, [:on, :off])
      @airways[name] = Airway { ..@airway(name), fan: none }
    }
    :drop_area(name) => {
      if not @areas.has(name) { fail Rejection.missing("area", name) }
      @areas.swap_remove(name)
    }
    :drop_upset(name) => {
      if not @upsets.has(name) { fail Rejection.missing("upset", name) }
      @upsets.swap_remove(name)
    }
  }
}

fn Network.rename(edit self, name: Name, new_name: Name) fails Rejection {
  claim succeeds == (old self).allows(:rename_tunnel(name, new_name))
  claim if succeeds { @is_rename_of(old self, name, new_name) }
  claim if fails or name == new_name { identical(self, old self) }

  airway = @airway(name)
  if new_name == name { return }
  if @airways.has(new_name) { fail Rejection.taken(new_name) }

  // In this order, the airway keeps its place among the others.
  @airways[new_name] = airway
  @airways.swap_remove(name)
  for _, edit area in @areas {
    if area.airway == name { area.airway = new_name }
  }

  names = NewNames.of_pairs([(name, new_name)])
  for _, edit upset in @upsets { upset = upset.renamed(names) }
}

// Fails if an upset puts the airway's door or fan in one of these positions.
fn Network.refuse_if_set(self, airway: Name, positions: [Position]) {
  claim fails == any _, upset in @upsets {
    any it in upset.settings { it.airway == airway and positions.has(it.position) }
  }

  for name, upset in @upsets {
    if upset.settings.any(it => it.airway == airway and positions.has(it.position)) {
      fail Rejection.named_by(name)
    }
  }
}

fn Network.airway(self, name: Name) -> Airway {
  @airways.get(name) else fail Rejection.missing("airway", name)
}

fn Network.door(self, airway: Name) -> Door {
  @airway(airway).door else fail Rejection.missing("door in", airway)
}

fn Network.fan(self, airway: Name) -> Fan {
  @airway(airway).fan else fail Rejection.missing("fan in", airway)
}

// ## Under other names

// Gives airways their new names all at once. No two may end up with one name.
pub fn Network.renamed(self, names: NewNames) -> Network {
  claim every name, airway in @airways { result.airways.get(names.get(name) else name) == airway }
  claim result.airways.size == @airways.size
  claim every name: Name {
    result.areas.get(name) == @areas.get(name).map(it => it.renamed(names))
  }

  claim every name: Name {
    result.upsets.get(name) == @upsets.get(name).map(it => it.renamed(names))
  }

  var airways = Map<Name, Airway>(), areas = copy @areas, upsets = copy @upsets
  for name, airway in @airways {
    new_name = names.get(name) else name
    if airways.has(new_name) { panic("the names are distinct") }
    airways[new_name] = airway
  }

  prove every it: Setting {
    if is_fitted(@airways, it) { is_fitted(airways, it.renamed(names)) }
  }

  for _, edit area in areas { area = area.renamed(names) }
  for _, edit upset in upsets { upset = upset.renamed(names) }
  Network { airways, areas, upsets }
}

fn Area.renamed(self, names: NewNames) -> Area {
  Area { ..self, airway: names.get(@airway) else @airway }
}

// ## During an upset

// Returns the airways and areas as they are while an upset lasts.
pub fn Network.during(self, upset: Upset) -> Network {
  require every it in upset.settings { is_fitted(@airways, it) }

  claim identical(result.areas, @areas)
  claim every name: Name {
    result.airways.get(name) == airway_during(upset.settings, name, @airways.get(name))
  }

  var airways = copy @airways
  for done, it in upset.settings {
    invariant airways.size == @airways.size
    invariant every name: Name {
      airways.get(name) == airway_during(upset.settings[..done], name, @airways.get(name))
    }

    airways[it.airway].set(it.position)
  }

  Network { airways, areas: @areas }
}

// A door or a fan is as the settings say, or else as it was, and so is the rest of its airway.
spec fn airway_during(settings: [Setting], airway: Name, before: Airway?) -> Airway? {
  some(was) = before else return none
  is_opened = settings.has(Setting { airway, position: :open })
  is_shut = settings.has(Setting { airway, position: :shut })
  is_started = settings.has(Setting { airway, position: :on })
  is_stopped = settings.has(Setting { airway, position: :off })
  Airway {
    ..was,
    door: was.door.map(it => Door { ..it, is_shut: is_shut or (it.is_shut and not is_opened) }),
    fan: was.fan.map(it => Fan { ..it, is_on: is_started or (it.is_on and not is_stopped) }),
  }
}

fn Airway.set(edit self, position: Position) {
  match position {
    :open | :shut => if edit @door is some(door) { door.is_shut = position == :shut }
    :on | :off => if edit @fan is some(fan) { fan.is_on = position == :on }
  }
}
