import ./network { Edit }
import ./samples { airflow_of, curve_of, edited, first_revision, two_crews }

// Commits the first edits, and returns what the second ones then reverse.
fn reversed_by(committed: [Edit], planned: [Edit]) -> List<Name> {
  network = edited(two_crews(), committed)
  (revision, renames) = (first_revision(network), Renames())
  since(Baseline { revision, renames }, airflow_of(edited(network, planned)))
}

fn booster() -> Edit { :fit_fan("east", curve_of([(0, 3000), (100, 2000)])) }

test "a booster fan drives air back through the airway beside it" {
  expect reversed_by([], []) == []
  expect reversed_by([], [booster()]) == ["west"]
}

test "an airway that was declared against its flow is listed only when that flow turns" {
  backward: List<Edit> = [:drop_area("west-crew"), :tunnel("west", "top", "foot", 4)]
  expect reversed_by(backward, []) == []
  expect reversed_by(backward, [booster()]) == ["west"]
}

test "swapping an airway's ends doesn't reverse its air, or hide a reversal" {
  expect reversed_by([], [:tunnel("west", "top", "foot", 4)]) == []
  expect reversed_by([], [:tunnel("west", "top", "foot", 4), booster()]) == ["west"]
}

test "a new, moved or still airway is listed if it runs against its declared direction" {
  expect reversed_by([], [:tunnel("a", "top", "foot", 9), :tunnel("b", "foot", "top", 9)]) == ["a"]
  expect reversed_by([], [:tunnel("west", "foot", "surface", 4)]) == ["west"]
  expect reversed_by(
    [:tunnel("a", "top", "foot", 900)],
    [:tunnel("a", "mid", "surface", 9), :tunnel("b", "mid", "top", 9)],
  ) == ["a"]
  expect reversed_by([:tunnel("a", "top", "end", 9)], [:tunnel("b", "foot", "end", 9)]) == ["a"]
}

test "an airway that keeps one junction is compared there, however it's declared" {
  (kept, moved): (Name, Name) = each(("foot", "top"), ("top", "foot"))
  first: Edit = each(:tunnel("a", kept, moved, 900), :tunnel("a", moved, kept, 900))
  half: Edit = each(:tunnel("a", kept, "mid", 400), :tunnel("a", "mid", kept, 400))
  split = [half, :tunnel("b", "mid", moved, 500)]
  expect not reversed_by([first], split).has("a")
  expect reversed_by([first], split + [booster()]).has("a")
}

test "a still airway that keeps one junction goes by its declared direction" {
  heading: Edit = each(:tunnel("a", "foot", "end", 9), :tunnel("a", "end", "foot", 9))
  expect reversed_by([heading], [:tunnel("a", "foot", "top", 9)]) == []
  expect reversed_by([heading], [:tunnel("a", "top", "foot", 9)]) == ["a"]
}

expect not is_reversed(5, -0.01) and is_reversed(5, -0.010001)
expect not is_reversed(-0.01, 5) and is_reversed(-0.010001, 5)
