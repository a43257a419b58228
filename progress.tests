test "a cursor that repeats with new items hasn't come around" {
  var progress = Progress<Int, Text>.new()
  for item in 0..3 {
    progress.record("scroll", [item])
    expect not progress.has_come_around("scroll")
  }

  progress.record("scroll", [2])
  expect progress.has_come_around("scroll")
}

test "a cycle of cursors comes around on the lap that shows nothing new" {
  var progress = Progress<Int, Text>.new()
  progress.record("a", [1])
  progress.record("b", [2])
  expect not progress.has_come_around("a")

  progress.record("a", [1])
  expect not progress.has_come_around("b")

  progress.record("b", [2])
  expect progress.has_come_around("a")
}

test "empty pages are idle until one has a new item" {
  var progress = Progress<Int, Text>.new()
  progress.record(none, [])
  progress.record("a", [])
  expect progress.idle_pages == 2 and progress.has_come_around("a")

  progress.record("b", [1])
  expect progress.idle_pages == 0 and not progress.has_come_around("a")
}
