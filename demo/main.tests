import system { FakeLog, FakeStdout }

// The walls weigh 24 * (1 - e^-2), and the roof weighs 8 / 3 * (5 * e^-2 - 2 * e^-5).
test "the hut's masses match their formulas" {
  var stdout = FakeStdout.new()
  code = with Console = edit stdout, Log = FakeLog.new() { main() }
  expect code == 0

  printed = stdout.out.utf8_lossy()
  expect printed.contains("walls: 20.7519532023 t") and printed.contains("roof: 1.7685347258 t")
  expect printed.contains("flat: doormat")
}
