import ./samples { two_crews }

test "renaming an airway back leaves no trace, however many names it had" {
  var renames = Renames()
  renames.add(two_crews(), "east", "n0")
  for i in 0..50 { renames.add(two_crews(), "n{i}", "n{i + 1}") }
  expect renames.origin(two_crews(), "n50") == "east" and renames.earlier.size == 2
  renames.add(two_crews(), "n50", "east")
  expect renames.is_empty()
}
