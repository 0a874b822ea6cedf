import system { FakeLog, FakeStdout }

test "the album stays whole, the popular photo is fenced off, and the quiet shards merge" {
  var stdout = FakeStdout.new()
  code = with Console = edit stdout, Log = FakeLog.new() { main() }
  printed = stdout.out.utf8_lossy()
  expect code == 0
  expect printed.contains("[paris/0, paris/9]      weight 120, traffic 6")
  expect printed.contains("[rome/2, rome/2]        weight 20, traffic 30")
  expect printed.contains("(.., rome/4)            weight 60, traffic 0")
  expect printed.contains("Still stored: rome/1 rome/2 rome/3 rome/4 rome/5 rome/6\n")
}
