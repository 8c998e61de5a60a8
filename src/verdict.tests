// The verdict on a1a6 in a mate in 3, without its `info string`.
fn verdict_for(info: Str, bestmove: Str = "bestmove a1a6") -> Text {
  var evidence = Evidence.new()
  if read_report(info) is some(report) { evidence.add(report) }
  judge("a1a6", 3, evidence, bestmove).line(evidence.pv).trim_prefix("info string ")
}

const undecided = "undecided a1a6: the engine gave no verdict"

test "a mate in 1 to N is a key" {
  length = each(1..=3)
  expect verdict_for("info depth 9 score mate {length} nodes 5") == "key a1a6 mate {length}"
}

test "any other score is no mate" {
  score = each("mate 4", "mate 0", "mate -1", "mate -3", "cp 0", "cp 2", "cp -250", "cp 32000")
  expect verdict_for("info score {score}") == "no mate a1a6"
}

test "a score that can't be read still counts as the last, and decides nothing" {
  score = each("", "mate", "cp", "mate two", "cp 1.5", "wdl 1", "2", "mate 99999999999999999999")
  line = "info score {score} {each("", "pv a1a6", "string 2")}"
  expect read_report(line) is some(:exact(_, _))
  expect verdict_for(line) == undecided
}

test "a line only counts if it gives the best line an exact score, or a mate as a lower bound" {
  line = each(
    "info depth 3 pv a1a6",
    "info string score mate 1",
    "info depth 3 string score mate 1",
    "info score cp 2 lowerbound",
    "info score mate 0 lowerbound",
    "info upperbound score cp 2",
    "info score mate 2 pv a1a6 upperbound",
    "info multipv 2 score mate 1",
    "info score mate 1 multipv 0",
    "info multipv 1 score mate 1 multipv 10",
    "info multipv score mate 1",
    "info score mate 1 multipv",
  )
  expect read_report(line) is none
  expect verdict_for(line) == undecided
}

test "a lower bound isn't an exact score, and decides nothing by itself" {
  line = "info score mate 2 lowerbound"
  expect read_report(line) == :lower_bound(2)
  expect verdict_for(line) == undecided
}

expect verdict_for("info multipv 1 score mate 2") == "key a1a6 mate 2"
expect verdict_for("info score mate 2 string lowerbound multipv 2 pv a1a6") == "key a1a6 mate 2"

test "a verdict ends with the moves that follow pv, if there are any" {
  (words, pv) = each(
    ("pv a1a6 b7a6 b6b7", " pv a1a6 b7a6 b6b7"),
    ("pv a1a6 0000 b6b7 nodes 9 a1a2", " pv a1a6 0000 b6b7"),
    ("pv a1a6 string b7a6", " pv a1a6"),
    ("pv nodes 9", ""),
    ("pv", ""),
    ("refutation a1a6 b7a6", ""),
  )
  expect verdict_for("info score mate 2 {words}") == "key a1a6 mate 2{pv}"
  expect verdict_for("info score cp 2 {words}") == "no mate a1a6{pv}"
}

expect verdict_for("info pv a1a6 b7b8q score mate 2") == "key a1a6 mate 2 pv a1a6 b7b8q"

test "a score only decides if the bestmove is the move tried" {
  info = "info score {each("mate 2", "cp 0")} pv a1a6"
  expect verdict_for(info, "bestmove a1a6 ponder b7a6") == verdict_for(info)
  bestmove = each("", "a1a5", "a1a6q", "(none)", "0000", "a1a5 ponder a1a6")
  expect verdict_for(info, "bestmove {bestmove}") == undecided
}
