import system { FakeLog, FakeStdout }

// Users keep their numbers to get their test data again, so this also pins what numbers give.
test "the demo prints its queries and their slips" {
  var stdout = FakeStdout.new()
  code = with Console = edit stdout, Log = FakeLog.new() { main() }
  expect code == 0
  expect stdout.out.utf8_lossy().trim_end() == """
    The offee Grinder KG-79 with steel burrs
      dropped_key at 4: 'C' -> ''
    The Coffee Grinder KG-79 ewith steel bures
      extra_key at 25: 'w' -> 'ew'
      neighboring_key at 39: 'r' -> 'e'
    Yhe Coffee Grindr KG-79 with steelo burrs
      mirrored_key at 0: 'T' -> 'Y'
      dropped_key at 16: 'e' -> ''
      extra_key at 34: 'l' -> 'lo'
    Th coffee  Ginder KG-79 with steel burrs
      dropped_key at 2: 'e' -> ''
      missed_shift at 4: 'C' -> 'c'
      repeated_key at 10: ' ' -> '  '
      dropped_key at 12: 'r' -> ''
    """
}
