import system { FakeLog, FakeStdout }

test "the picture names the families on the cone, the stem and the flower" {
  var stdout = FakeStdout.new()
  code = with Console = edit stdout, Log = FakeLog.new() { main() }
  picture = stdout.out.utf8_lossy()
  expect code == 0 and picture.starts_with("<svg")
  expect picture.contains("2/3, 5/3, 5/8, 13/8, 13/21<")
  expect picture.contains(">3/3, 6/3, 6/9")
  expect picture.contains(">13/21, 34/21, 34/55<")
}
