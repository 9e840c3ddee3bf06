import system { FakeLog, FakeStdout }

fn run_demo() -> Text {
  var stdout = FakeStdout.new()
  code = with Console = edit stdout, Log = FakeLog.new() { main() }
  expect code == 0
  stdout.out.utf8_lossy()
}

test "the trip's second week shows its bars, its counts and what they hide" {
  printed = run_demo()
  expect printed.contains("""
    11         12         13         14         15         16         17
    <Trip to Lisbon=================================================]
    [Workshop======================] [Keynote=]            [Concert=]
               +2 more               +2 more
    Also on January 12: Lunch, Call Ana
    Also on January 14: Review, Museum
    """)

  // Without weekends, it goes on past Friday.
  expect printed.contains("""
    11         12         13         14         15
    <Trip to Lisbon======================================>
    """)
}

test "a pin brings a hidden appointment into view" {
  expect run_demo().contains("""
    11         12         13         14         15         16         17
               [Call Ana]            [Keynote=]            [Concert=]
    <Trip to Lisbon=================================================]
    [Workshop> +2 more    <Workshop] +2 more
    Also on January 12: Workshop, Lunch
    Also on January 14: Review, Museum
    """)
}
