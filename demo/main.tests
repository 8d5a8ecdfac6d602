import system { FakeLog, FakeStdout }

test "the picture has a circle, a level label and a turned one for each shape" {
  var stdout = FakeStdout.new()
  code = with Console = edit stdout, Log = FakeLog.new() { main() }
  picture = stdout.out.utf8_lossy()
  expect code == 0 and picture.starts_with("<svg") and picture.count(`r="3"`) == 4
  expect samples().all(sample => picture.count(">{sample.name}</text>") == 2)

  // The runway rises 157 over 178.
  expect picture.count("rotate(") == 4 and picture.contains("rotate(-41.4")

  // Its middle is (118, 119), and all three figures are there.
  expect picture.count(`cx="118.00" cy="119.00"`) == 2
  expect picture.contains(`<text x="118.00" y="119.00"`)
  expect picture.contains("translate(118.00 119.00)")
}
