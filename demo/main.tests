import system { FakeLog, FakeStdout }

test "the picture has a circle and a label for each shape" {
  var stdout = FakeStdout.new()
  code = with Console = edit stdout, Log = FakeLog.new() { main() }
  picture = stdout.out.utf8_lossy()
  expect code == 0 and picture.starts_with("<svg") and picture.count(`r="3"`) == 3
  expect samples().all(sample => picture.contains(">{sample.name}</text>"))
}
