import system { FakeLog, FakeStdout }

test "the coffee break gives way, then the panel, they regain their time, and lunch stays put" {
  var stdout = FakeStdout.new()
  code = with Console = edit stdout, Log = FakeLog.new() { main() }
  expect code == 0
  expect stdout.out.utf8_lossy().lines() == [
    "The talk runs 20 minutes long.",
    "  09:00-10:00  Keynote  as it was",
    "  10:00-11:00  Talk     start 0, length +20",
    "  11:05-11:45  Panel    start +20, length 0",
    "  11:45-12:00  Coffee   start +20, length -15",
    "  12:00-13:00  Lunch    as it was",
    "The speaker asks for 30 more.",
    "  That doesn't fit, but lengthen(1, 10) does.",
    "  09:00-10:00  Keynote  as it was",
    "  10:00-11:10  Talk     start 0, length +10",
    "  11:15-11:45  Panel    start +10, length -10",
    "  11:45-12:00  Coffee   as it was",
    "  12:00-13:00  Lunch    as it was",
    "The talk ends 15 minutes early after all.",
    "  09:00-10:00  Keynote  as it was",
    "  10:00-10:55  Talk     start 0, length -15",
    "  11:00-11:40  Panel    start -15, length +10",
    "  11:40-12:00  Coffee   start -5, length +5",
    "  12:00-13:00  Lunch    as it was",
    "The panel is cancelled.",
    "  09:00-10:00  Keynote  as it was",
    "  10:00-10:55  Talk     as it was",
    "  11:25-11:55  Coffee   start -15, length +10",
    "  12:00-13:00  Lunch    as it was",
  ]
}
