import bytes
import ./samples { curve_of, edited, upset_of }
import ./upset { Position }

fn one_tunnel() -> Network {
  var network = Network.empty()
  network.apply(:tunnel("drift", "a", "b", 0.5))
  network
}

fn any_curve() -> Curve { curve_of([(0, 900), (90, 0)]) }

test "a door adds its resistance only while it's shut" {
  var network = one_tunnel()
  network.apply(:fit_door("drift", 20))
  expect network.airways["drift"].total_resistance() == 20.5
  network.apply(:set_door("drift", false))
  expect network.airways["drift"].total_resistance() == 0.5
  network.apply(:drop_door("drift"))
  expect network == one_tunnel()
}

test "a fan runs from when it's fitted until it's turned off" {
  var network = one_tunnel()
  network.apply(:fit_fan("drift", any_curve()))
  expect network.airways["drift"].running_curve() is not none
  network.apply(:set_fan("drift", false))
  expect network.airways["drift"].running_curve() is none
  network.apply(:drop_fan("drift"))
  expect network == one_tunnel()
}

test "a tunnel that's declared again keeps its door and its fan" {
  var network = one_tunnel()
  network.apply(:fit_door("drift", 20))
  network.apply(:fit_fan("drift", any_curve()))
  network.apply(:tunnel("drift", "a", "c", 2))
  airway = network.airways["drift"]
  expect airway.to == "c" and airway.total_resistance() == 22.0 and airway.fan is not none
}

test "a tunnel can't be dropped while an area is in it" {
  var network = one_tunnel()
  network.apply(:area("crew", Area { airway: "drift", need: 5 }))
  expect network.apply(:drop_tunnel("drift")) fails :occupied("crew")
  network.apply(:drop_area("crew"))
  network.apply(:drop_tunnel("drift"))
  expect network == Network.empty()
}

test "an edit of something that isn't there is refused" {
  var network = one_tunnel()
  edits: List<Edit> = [
    :fit_door("other", 1),
    :fit_fan("other", any_curve()),
    :set_door("drift", true),
    :set_fan("drift", true),
    :area("crew", Area { airway: "other", need: 5 }),
    :rename_tunnel("other", "drift"),
    :drop_tunnel("other"),
    :drop_door("drift"),
    :drop_fan("drift"),
    :drop_area("crew"),
    :upset("slip", upset_of(50, [("drift", :open)])),
    :upset("slip", upset_of(50, [("drift", :off)])),
    :upset("slip", upset_of(50, [("other", :shut)])),
    :drop_upset("slip"),
  ]
  for change in edits { expect network.apply(change) fails :missing(_, _) }
  expect network.apply(:tunnel("ring", "a", "a", 1)) fails :bad(_)
}

test "a full network takes no more, but what it has can still be changed" {
  var network = Network.empty()
  for i in 0..max_airways { network.apply(:tunnel("t{i}", "a", "b", 1)) }
  for i in 0..max_areas { network.apply(:area("c{i}", Area { airway: "t0", need: 1 })) }

  expect network.apply(:tunnel("more", "a", "b", 1)) fails :too_many("airways")
  expect network.apply(:area("more", Area { airway: "t0", need: 1 })) fails :too_many("areas")
  network.apply(:tunnel("t0", "a", "b", 2))
  network.apply(:area("c0", Area { airway: "t1", need: 2 }))
  network.apply(:rename_tunnel("t0", "more"))
}

fn fitted_tunnel() -> Network {
  edited(one_tunnel(), [:fit_door("drift", 20), :fit_fan("drift", any_curve())])
}

test "what an upset sets can be changed but not dropped, and the airway's other fitting can go" {
  (position, named, other): (Position, Edit, Edit) = each(
    (:open, :drop_door("drift"), :drop_fan("drift")),
    (:shut, :drop_door("drift"), :drop_fan("drift")),
    (:on, :drop_fan("drift"), :drop_door("drift")),
    (:off, :drop_fan("drift"), :drop_door("drift")),
  )
  var network = edited(fitted_tunnel(), [
    :upset("slip", upset_of(50, [("drift", position)])),
    :tunnel("drift", "a", "c", 2),
    :fit_door("drift", 30),
    :fit_fan("drift", any_curve()),
    other,
  ])
  expect network.apply(named) fails :named_by("slip")
  expect network.apply(:drop_tunnel("drift")) fails :named_by("slip")
  expect edited(network, [:drop_upset("slip"), named, :drop_tunnel("drift")]) == Network.empty()
}

test "a seventeenth upset is refused, but one of the sixteen can be replaced" {
  var network = fitted_tunnel()
  ajar = upset_of(50, [("drift", :open)])
  for i in 0..16 { network.apply(:upset("u{i}", ajar)) }
  expect network.apply(:upset("more", ajar)) fails :too_many("upsets")
  network.apply(:upset("u0", upset_of(9, [("drift", :off)])))
  expect network.upsets.size == 16 and network.upsets["u0"].percent == 9
}

// The junction, the area and the upset that are called "a" have nothing to do with an airway's
// name.
fn staffed_tunnel(name: Name) -> Network {
  edited(Network.empty(), [
    :tunnel(name, "a", "b", 0.5),
    :fit_door(name, 20),
    :set_door(name, false),
    :fit_fan(name, any_curve()),
    :set_fan(name, false),
    :tunnel("middle", "b", "a", 1),
    :fit_door("middle", 5),
    :area("a", Area { airway: name, need: 5 }),
    :area("b", Area { airway: "middle", need: 6 }),
    :upset("a", upset_of(50, [(name, :shut), (name, :on), ("middle", :open)])),
  ])
}

test "a rename gives the network that declaring it under the new name would have" {
  (name, new_name): (Name, Name) = (each("a", "z"), each("a", "b", "z"))
  renamed = edited(staffed_tunnel(name), [:rename_tunnel(name, new_name)])
  expect renamed == staffed_tunnel(new_name)
  expect renamed.airways.keys() == [new_name, "middle"]
}

data SavedEarlier { airways: Map<Name, Airway>, areas: Map<Name, Area> }
SavedEarlier is Bytes

test "a network that was saved before there were upsets has none" {
  saved = SavedEarlier { airways: fitted_tunnel().airways, areas: Map() }
  expect bytes.try_decode<Network>(bytes.encode(saved)) == fitted_tunnel()
}

data Saved { airways: Map<Name, Airway>, areas: Map<Name, Area>, upsets: Map<Name, Upset> }
Saved is Bytes

test "a saved upset is only read if its door is there" {
  upsets = Map<Name, Upset>.of_pairs([("ajar", upset_of(50, [("drift", :open)]))])
  sound = Saved { airways: fitted_tunnel().airways, areas: Map(), upsets }
  expect bytes.try_decode<Network>(bytes.encode(sound))?.upsets == upsets
  damaged = Saved { ..sound, airways: one_tunnel().airways }
  expect bytes.try_decode<Network>(bytes.encode(damaged)) is none
}
