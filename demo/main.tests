import system { FakeLog, FakeStdout }

test "the trip's second week shows its bars, its counts and what they hide" {
  var stdout = FakeStdout.new()
  code = with Console = edit stdout, Log = FakeLog.new() { main() }
  expect code == 0

  printed = stdout.out.utf8_lossy()
  expect printed.contains("""
    11         12         13         14         15         16         17
    <Trip to Lisbon=================================================]
    [Workshop======================] [Keynote=]            [Concert=]
               +2 more               +2 more
    Also on January 12: Lunch, Call Ana
    Also on January 14: Review, Museum
    """)

  // Without weekends, it goes on past Friday.
  expect printed.contains("""
    11         12         13         14         15
    <Trip to Lisbon======================================>
    """)
}
