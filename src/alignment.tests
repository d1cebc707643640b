import ./network { Area, Edit }
import ./plan { Plan }
import ./samples { edited, two_crews, upset_of }

// The shaft has a door and no crew, and the twin is just like the east airway.
fn base_mine() -> Network {
  edited(two_crews(), [:fit_door("shaft", 5), :tunnel("twin", "foot", "top", 1)])
}

fn plan_of(edits: [Edit]) -> Plan {
  var plan = Plan(base_mine())
  for change in edits { plan.apply(base_mine(), change) }
  plan
}

fn sides_of(mine: [Edit], theirs: [Edit]) -> Merged {
  (my_plan, their_plan) = (plan_of(mine), plan_of(theirs))
  merge_sides(base_mine(), my_plan.as_side(), their_plan.as_side())
}

fn rename(name: Name, new_name: Name) -> Edit { :rename_tunnel(name, new_name) }

fn swap_names(a: Name, b: Name) -> List<Edit> {
  [rename(a, "spare"), rename(b, a), rename("spare", b)]
}

fn crew(airway: Name) -> Edit { :area("crew", Area { airway, need: 1 }) }

test "the other side's areas and upsets stay with a renamed airway" {
  others: List<Edit> = [
    crew("twin"),
    :area("east-crew", Area { airway: "east", need: 2 }),
    :drop_area("west-crew"),
    :upset("slip", upset_of(9, [("raise", :off), ("shaft", :open)])),
  ]
  renaming: List<Edit> = each(
    [rename("east", "e"), rename("west", "w"), rename("shaft", "a")],
    swap_names("east", "twin"),
    swap_names("raise", "shaft"),
    [rename("twin", "t"), :tunnel("twin", "foot", "top", 1)],
  )
  expect sides_of(renaming, others).network.value == edited(base_mine(), others + renaming)
  expect sides_of(others, renaming).network.value == edited(base_mine(), others + renaming)
}

test "a rename conflicts with any different change to its airway, which is called what I call it" {
  (other, name): (List<Edit>, Name) = each(
    ([:drop_tunnel("shaft")], "shaft"),
    ([:set_door("shaft", false)], "shaft"),
    ([rename("shaft", "b")], "b"),
    ([rename("shaft", "a"), :drop_door("a")], "a"),
  )
  expect sides_of([rename("shaft", "a")], other) fails :conflict("airway", "a")
  expect sides_of(other, [rename("shaft", "a")]) fails :conflict("airway", it) and it == name
}

test "two airways can't be given one name" {
  other: Edit = each(rename("east", "a"), :tunnel("a", "foot", "top", 1))
  expect sides_of([rename("twin", "a")], [other]) fails :conflict("airway", "a")
  expect sides_of([other], [rename("twin", "a")]) fails :conflict("airway", "a")
}

test "the same renames on both sides don't conflict, and nor does one that was put back" {
  same = swap_names("east", "west") + [rename("twin", "t"), :tunnel("twin", "a", "b", 1)]
  merged = sides_of(same, same)
  expect merged.network.value == edited(base_mine(), same)
  expect merged.since_mine.is_empty() and merged.since_theirs.is_empty()
  expect sides_of([rename("twin", "t"), rename("t", "twin")], [:drop_tunnel("twin")]).network.value
    == edited(base_mine(), [:drop_tunnel("twin")])
}

test "an area doesn't pass to an airway that takes a dropped one's name" {
  takeover: List<Edit> = [:tunnel("1", "a", "b", 1), :drop_tunnel("twin"), rename("east", "twin")]
  expect sides_of(takeover, [crew("twin")]) fails :conflict("airway", "twin")
  expect sides_of([crew("twin")], takeover) fails :conflict("airway", "twin")

  merged = sides_of(takeover, [crew("east")])
  expect merged.network.value == edited(base_mine(), [crew("east")] + takeover)
  expect ["twin", "east", "1", "2"].map(it => merged.since_theirs.origin(base_mine(), Name(it)))
    == [some("east"), none, none, none]
}

test "an upset conflicts with the dropping of its door from a renamed airway" {
  ajar: Edit = :upset("ajar", upset_of(9, [("shaft", :open)]))
  dropping: List<Edit> = [rename("shaft", "a"), :drop_door("a")]
  expect sides_of([ajar], dropping) fails :conflict("airway", "shaft")
  expect sides_of(dropping, [ajar]) fails :conflict("upset", "ajar")
}

type Label = shaft | twin | raise | west | spare

// Returns those of the edits that the mine accepts.
fn accepted(edits: [Edit]) -> List<Edit> {
  var network = base_mine(), kept = List<Edit>()
  for change in edits {
    network.apply(change) catch _ { continue }
    kept.push(change)
  }

  kept
}

test "merging renames with new crews and upsets is the same as making the renames afterward" (
  pairs: List<(Label, Label)>,
  staffed: Label,
) {
  renaming = accepted(pairs.map(((name, new_name)) => rename(name.name, new_name.name)))
  others =
    accepted([crew(staffed.name), :upset("u", upset_of(9, [("raise", :on), ("shaft", :open)]))])
  expect sides_of(renaming, others).network.value == edited(base_mine(), others + renaming)
  expect sides_of(others, renaming).network.value == edited(base_mine(), others + renaming)
}
