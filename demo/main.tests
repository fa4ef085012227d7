import system { FakeLog, FakeStdout }

test "Ann and Bo end up with the same note" {
  var stdout = FakeStdout.new()
  code = with Console = edit stdout, Log = FakeLog.new() { main() }
  expect code == 0
  expect stdout.out.utf8_lossy().lines() == [
    "Replica 2 got 13 edits in 26 bytes.",
    "Ann has: Buy eggs, tea, jam.",
    "Bo has:  Buy milk, tea.",
    "Replica 1 got 11 edits in 24 bytes.",
    "Replica 2 got 6 edits in 20 bytes.",
    "Ann has: Buy eggs, milk, tea.",
    "Bo has:  Buy eggs, milk, tea.",
    "Ann's caret: Buy eggs, milk, tea|.",
    "First draft: Buy tea, jam.",
  ]
}
