import system { FakeLog, FakeStdout }

test "the logger loses the driver's loan and keeps the pager's, and no write goes unsaved" {
  var stdout = FakeStdout.new()
  code = with Console = edit stdout, Log = FakeLog.new() { main() }
  expect code == 0
  expect stdout.out.utf8_lossy().lines() == [
    "pager lent frame 4101 to logger",
    "pager lent frame 4101 to files",
    "files lent frame 4101 to driver",
    "driver writes to frame 4101",
    "files starts to revoke, and meanwhile driver lends a page to logger",
    "driver's page 9 leads to nothing",
    "logger's page 1 leads to nothing",
    "logger's page 0 leads to frame 4101",
    "pager has to save its page 5",
    "during the save, logger writes to frame 4101",
    "pager has to save its page 5",
  ]
}
