import system { FakeLog, FakeStdout }

test "the bakery's blend leaves last week's sales for the season, and comes back to them" {
  var stdout = FakeStdout.new()
  code = with Console = edit stdout, Log = FakeLog.new() { main() }
  expect code == 0
  printed = stdout.out.utf8_lossy()
  expect printed.contains("Day 56: yesterday 0%, last week 100%\n")
  expect printed.contains("Day 168: yesterday 0%, last week 44%, survey 56%\n")
  expect printed.contains("Day 196: yesterday 0%, last week 98%, survey 2%\n")
  season = printed.lines().first_where(line => line.starts_with("Day 112")) else never
  expect season.contains("last week 2%")
}
