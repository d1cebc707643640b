test "fetches of any sizes give each row once, in order" (
  rows: List<Text>,
  sizes: List<FetchSize>,
) {
  var cursors = Cursors(), seen = List<Text>()
  cursors.open("c", rows)
  for size in sizes {
    page = cursors.fetch("c", size)
    expect page.rows.size == min(size, rows.size - seen.size)
    seen.extend(page.rows)
    expect seen == rows[..rows.size - page.left]
  }
}

test "closing a cursor makes room for another" {
  var cursors = Cursors()
  for i in 0..max_cursors { cursors.open("c{i}", []) }
  expect cursors.open("more", []) fails :too_many("cursors")
  cursors.open("c0", ["row"])
  cursors.close("c0")
  expect cursors.fetch("c0", 1) fails :missing("cursor", "c0")
  expect cursors.close("c0") fails :missing("cursor", "c0")
  cursors.open("more", [])
}
