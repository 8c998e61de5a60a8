import ./verdict { Finding }

const moves: List<Text> = ["a1a2", "a1b1", "a1b2"]

// The result of a mate in 3 whose legal moves are `moves`. A move with no finding is untried.
fn result_of(findings: [Finding?]) -> Text {
  kings = position.parse("fen 8/8/8/8/8/8/8/K6k w - -".words().list()).position()
  var verdicts = List<Verdict>()
  for at, found in findings {
    if found is some(finding) { verdicts.push(Verdict { move: moves[at], finding }) }
  }

  conclude(kings else panic("this is legal"), 3, verdicts).text()
}

fn ending(name: Str, move: Str) -> Text { "info string result: {name}\nbestmove {move}\n" }

expect result_of([:no_mate, :key(3), :no_mate]) == ending("sound", "a1b1")
expect result_of([:no_mate, :no_mate, :key(2)]) == ending("short", "a1b2")
expect result_of([:no_mate, :no_mate, :no_mate]) == ending("no solution", "(none)")

test "a cook gives the shortest key, and the first of those that tie" {
  expect result_of([:key(3), :key(3), :key(2)]) == ending("cooked", "a1b2")
  expect result_of([:key(3), :key(1), :key(1)]) == ending("cooked", "a1b1")
  expect result_of([:key(3), :no_mate, :key(3)]) == ending("cooked", "a1a2")
}

test "a move that's undecided or untried leaves the result incomplete, unless it's cooked" {
  gap: Finding? = each(none, :undecided(:no_verdict), :undecided(:cut_short(:turn_over)))
  at = each(0..3)
  var findings: List<Finding?> = [each(:no_mate, :key(1), :key(3)), :no_mate]
  findings.insert(at, gap)
  expect result_of(findings) == ending("incomplete", "0000")

  var cooks: List<Finding?> = [:key(2), :key(2)]
  cooks.insert(at, gap)
  expect result_of(cooks) == ending("cooked", if at == 0 { "a1b1" } else { "a1a2" })
}
