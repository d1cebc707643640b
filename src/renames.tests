import ./samples { two_crews }

test "renaming an airway back leaves no trace, however many names it had" {
  var renames = Renames(), plan = two_crews()
  renames.follow(two_crews(), edit plan, :drop_tunnel("shaft"))
  before = renames
  renames.follow(two_crews(), edit plan, :rename_tunnel("east", "n0"))
  for i in 0..50 {
    renames.follow(two_crews(), edit plan, :rename_tunnel("n{i}", "n{i + 1}"))
  }

  expect renames.origin(two_crews(), "n50") == "east" and renames.earlier.size == 1
  renames.follow(two_crews(), edit plan, :rename_tunnel("n50", "shaft"))
  renames.follow(two_crews(), edit plan, :rename_tunnel("shaft", "east"))
  expect renames.is_empty() and renames == before
}
