import system { FakeEnv, FakeLog, FakeStdout }
import unicode

test "each of the demo's arrays keeps to the width that it's given" {
  var stdout = FakeStdout.new()
  env = FakeEnv { arguments: ["60", "12"], trusts_arguments: true }
  code = with Console = edit stdout, Log = FakeLog.new(), Env = env { main() }
  printed = stdout.out.utf8_lossy()
  expect code == 0 and printed.contains("549,755,813,888") and printed.contains("[day 3652, :, :]")
  expect printed.contains("\n5000  …") and printed.contains("[:, Lyon, :]")
  expect printed.count("◄") == 2 and printed.contains(" 25◄")
  expect printed.lines().all(line => unicode.display_width(line) <= 60)
}

test "a size that isn't a count is refused" {
  env = FakeEnv { arguments: each(["60"], ["-1", "5"], ["wide", "5"]), trusts_arguments: true }
  code = with Console = FakeStdout.new(), Log = FakeLog.new(), Env = env { main() }
  expect code == 2
}
