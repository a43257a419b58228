import system { FakeLog, FakeStdout }

test "only the cursor with a time and an id holds" {
  var stdout = FakeStdout.new()
  code = with Console = edit stdout, Log = FakeLog.new() { main() }
  expect code == 0
  expect stdout.out.utf8_lossy().trim() == """
    == by_offset
    Walking forward in pages of 1:
      insert post 79 (minute 20), from key 20
      insert post 80 (minute 10), from key 10
      fetch  [post 79 (minute 20)], with next cursor offset(1)
      delete post 79 (minute 20)
      fetch  [], the last page
    Skipped: post 80 (minute 10) was there for the whole walk, and never appeared.
    == by_time
    Walking forward in pages of 1:
      insert post 7 (minute 10), from key 10
      insert post 8 (minute 10), from key 10
      fetch  [post 8 (minute 10)], with next cursor time(10)
      fetch  [], the last page
    Skipped: post 7 (minute 10) was there for the whole walk, and never appeared.
    == by_time_and_id
    It holds, in 2148 walks with 3742 edits.
    """
}
