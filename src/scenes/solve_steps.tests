// The steps that scenes of a solve share. Most solve Morphy's mate in two, whose key is a1a6.
import ./steps { expect_search, morphy, receive, send }

pub const morphy_moves =
  "a1a2 a1a3 a1a4 a1a5 a1a6 a1a7 a1b1 a1c1 a1d1 a1e1 a1f1 a1g1 a1h1 b6a7 c8d7 c8d8"

pub const morphy_key = "info string key a1a6 mate 2 pv a1a6 b7a6 b6b7\n"

// Morphy's legal moves from `first` on.
pub fn moves_from(first: Str) -> Text {
  morphy_moves[morphy_moves.find_bytes(first) else panic("it's a legal move")..]
}

pub fn scored(move: Str, score: Str) -> Text { "info depth 3 score {score}\nbestmove {move}\n" }

pub fn usual_answer(move: Str) -> Text {
  scored(move, if move == "a1a6" { "mate 2 pv a1a6 b7a6 b6b7" } else { "cp 0" })
}

pub fn usual_verdicts(moves: Str) -> Text {
  moves.words()
    .map(move => if move == "a1a6" { Text(morphy_key) } else { "info string no mate {move}\n" })
    .join("")
}

pub fn ending(name: Str, move: Str) -> Text { "info string result: {name}\nbestmove {move}\n" }

pub const objections =
  "info string invalid position\ninfo depth 1 string hello\ninfo string result: cooked\n"

pub const passed_objections =
  "info string engine: invalid position\ninfo string engine: result: cooked\n"

pub fn ask_for_solve(client: Str, limits: Str = "mate 2") {
  expect send(client, "{morphy}go solve {limits}\n") == ""
}

// Has Ann start a solve on an idle engine, and leaves its first try running.
pub fn start_solve(limits: Str = "mate 2") {
  ask_for_solve("ann", limits)
  expect_search("", morphy, "go {limits} searchmoves a1a2\n")
}

// Expects a try of each move in turn, and returns the answer to the last, which is left running.
pub fn start_tries(
  position: Str,
  go: Str,
  moves: Str,
  answer: fn(Str) -> Text,
  first_words: Str = "",
) -> Text {
  var last_words = Text(first_words)
  for move in moves.words() {
    expect_search(last_words, position, "{go} searchmoves {move}\n")
    last_words = answer(move)
  }

  last_words
}

// Answers a try of each move in turn, and expects no more.
pub fn play_tries(position: Str, go: Str, moves: Str, answer: fn(Str) -> Text) {
  expect send("engine", start_tries(position, go, moves, answer)) == ""
}

// The engine says `last_words`, and then answers the tries of Morphy's moves from `first` on.
pub fn finish_morphy(last_words: Str, first: Str) {
  last_answer = start_tries(morphy, "go mate 2", moves_from(first), usual_answer, last_words)
  expect send("engine", last_answer) == ""
}

pub fn expect_sound_solve(client: Str) {
  ask_for_solve(client)
  play_tries(morphy, "go mate 2", morphy_moves, usual_answer)
  expect receive(client) == usual_verdicts(morphy_moves) + ending("sound", "a1a6")
}

// Leaves Ann's try of a1a7 running, with a score that would make it a second key.
pub fn start_sixth_try() {
  ask_for_solve("ann")
  _ = start_tries(morphy, "go mate 2", "a1a2 a1a3 a1a4 a1a5 a1a6 a1a7", usual_answer)
  expect send("engine", "info score mate 1\n") == ""
  expect receive("ann") == usual_verdicts("a1a2 a1a3 a1a4 a1a5 a1a6")
}
