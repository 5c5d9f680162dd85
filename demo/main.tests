import system { FakeLog, FakeStdout }

test "the glossary's lookups get cheaper once it has rebuilt itself" {
  var stdout = FakeStdout.new()
  _ = with Console = edit stdout, Log = FakeLog.new() { main() }
  output = stdout.out.utf8_lossy()
  lines = output.lines()
  expect lines[0] == "200 OK takes 1 comparison."
  expect lines[5] == "100 lookups took 370 comparisons. Rebuilds: 0."
  expect lines.last() == "100 lookups took 190 comparisons. Rebuilds: 1."
}
