import system { FakeLog, FakeStdout }

// Users keep their numbers to get their test data again, so this also pins what numbers give.
test "the demo prints its queries and their slips" {
  var stdout = FakeStdout.new()
  code = with Console = edit stdout, Log = FakeLog.new() { main() }
  expect code == 0
  expect stdout.out.utf8_lossy().trim_end() == """
    The offee Grinder KG-79 with steel burrs
      dropped_key at 4: 'C' -> ''
    The Coffee Grinbder KG-79 with steel bures
      extra_key at 14: 'n' -> 'nb'
      neighboring_key at 39: 'r' -> 'e'
    Yhe Coffee Grinde KG-79 with steelo burrs
      mirrored_key at 0: 'T' -> 'Y'
      dropped_key at 17: 'r' -> ''
      extra_key at 34: 'l' -> 'lo'
    The coffe GGrnder KG-79 with steel burrs
      missed_shift at 4: 'C' -> 'c'
      dropped_key at 9: 'e' -> ''
      repeated_key at 11: 'G' -> 'GG'
      dropped_key at 13: 'i' -> ''
    """
}
