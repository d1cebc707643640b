import ./plan { Plan }
import ./samples { two_crews }

test "renaming an airway back leaves no trace, however many names it had" {
  base = two_crews()
  var plan = Plan(base)
  plan.apply(base, :drop_tunnel("shaft"))
  before = plan
  plan.apply(base, :rename_tunnel("east", "n0"))
  for i in 0..50 { plan.apply(base, :rename_tunnel("n{i}", "n{i + 1}")) }

  expect plan.renames.origin(base, "n50") == "east" and plan.renames.earlier.size == 1
  plan.apply(base, :rename_tunnel("n50", "shaft"))
  plan.apply(base, :rename_tunnel("shaft", "east"))
  expect plan.renames.is_empty() and plan == before
}
