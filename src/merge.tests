import ./network { Area, Edit, max_airways }
import ./samples { edited, two_crews, upset_of }
import ./upset { Percent }

fn merge_of(mine: [Edit], theirs: [Edit]) -> Network {
  networks(two_crews(), edited(two_crews(), mine), edited(two_crews(), theirs))
}

test "changes to different items are all kept" {
  mine: List<Edit> = [:fit_door("east", 5), :drop_area("west-crew"), :tunnel("new", "a", "b", 1)]
  theirs: List<Edit> = [:set_fan("raise", false), :drop_tunnel("shaft")]
  expect merge_of(mine, theirs) == edited(two_crews(), mine + theirs)
}

// Each side leaves the item out, or gives it one of two values, and so does the base.
test "an item conflicts exactly when both sides changed it, in different ways" {
  (base, mine, theirs) = (each(0..3), each(0..3), each(0..3))
  maps = [base, mine, theirs].map(n => if n == 0 {
    Map<Name, Int>()
  } else {
    Map<Name, Int>.of_pairs([("x", n)])
  })

  if base != mine and base != theirs and mine != theirs {
    expect items("area", maps[0], maps[1], maps[2]) fails :conflict("area", "x")
  } else {
    expect items("area", maps[0], maps[1], maps[2]) == maps[if mine == base { 2 } else { 1 }]
  }
}

test "a door and a fan in one airway conflict" {
  expect merge_of([:fit_door("raise", 5)], [:set_fan("raise", false)]) fails :conflict(
    "airway",
    "raise",
  )
}

test "an area conflicts with the dropping of its airway, whichever came first" {
  area: List<Edit> = [:area("sinkers", Area { airway: "shaft", need: 1 })]
  expect merge_of(area, [:drop_tunnel("shaft")]) fails :conflict("airway", "shaft")
  expect merge_of([:drop_tunnel("shaft")], area) fails :conflict("airway", "shaft")
}

test "two plans that each fit can't overfill the network together" {
  var base = Network.empty()
  for i in 1..max_airways { base.apply(:tunnel("t{i}", "a", "b", 1)) }
  mine = edited(base, [:tunnel("mine", "a", "b", 1)])
  theirs = edited(base, [:tunnel("theirs", "a", "b", 1)])
  expect networks(base, mine, theirs) fails :too_many("airways")
}

fn trip(name: Name, percent: Percent) -> Edit { :upset(name, upset_of(percent, [("raise", :off)])) }

test "each upset is an item of its own, apart from the airway that it names" {
  mine: List<Edit> = [trip("a", 10), trip("both", 30)]
  theirs: List<Edit> = [trip("b", 20), trip("both", 30), :fit_door("raise", 5)]
  expect merge_of(mine, theirs) == edited(two_crews(), mine + theirs)
  expect merge_of([trip("a", 10)], [trip("a", 20)]) fails :conflict("upset", "a")
}

test "an upset conflicts with the dropping of its fan, and the refusal names the other's change" {
  drop: Edit = each(:drop_fan("raise"), :drop_tunnel("raise"))
  expect merge_of([trip("a", 10)], [drop]) fails :conflict("airway", "raise")
  expect merge_of([drop], [trip("a", 10)]) fails :conflict("upset", "a")
}

test "two plans may have sixteen upsets between them, and no more" {
  mine = List.filled_by(8, i => trip("mine-{i}", 1))
  theirs = List.filled_by(9, i => trip("theirs-{i}", 1))
  expect merge_of(mine, theirs[..8]).upsets.size == 16
  expect merge_of(mine, theirs) fails :too_many("upsets")
}
