import system { FakeLog, FakeStdout }

test "the demo describes both comparisons" {
  var stdout = FakeStdout.new()
  code = with Console = edit stdout, Log = FakeLog.new() { main() }
  expect code == 0
  expect stdout.out.utf8_lossy().lines() == [
    "The drafts are 3 edits apart:",
    "  rename Intro to Preface",
    "  remove Timers",
    "  add Ingredients under Bread",
    "Making them gives Bread(Preface Ingredients(Flour Water) Baking(Ovens))",
    "((..((...))..)) and ((.(((...))))) are 5 apart, with 8 nodes kept",
    "With moves, (((...)).(.(....).)) and (.(.(....)((...)).)) are 1 apart:",
    "  move paired at 1 to 9, depth 2",
    "The script gives the second fold: true",
  ]
}
