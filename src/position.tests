import random
import ./chess_model { draw_game }

const morphy = "kbK5/pp6/1P6/8/8/8/8/R7"  // a mate in two

fn reread(text: Str) -> Text? {
  parse(text.words().list()).position().map(position => position.text())
}

test "a position is passed on as it was given" {
  text = each(
    "startpos",
    "startpos moves e2e4 e7e5 g1f3",
    "fen 8/P7/8/4k3/8/8/7p/4K3 w - - 0 1 moves a7a8q h2h1n",
    "fen {morphy} w - - 0 1",
    "fen r3k2r/8/8/8/4P3/8/8/R3K2R b KQkq e3 12 340 moves a8a6",
    "fen r3k2r/8/44/8/8/8/8/R111K2R w qK - 0 1",
  )
  expect reread(text) == text
}

expect reread("fen {morphy} w - - moves a1a6") == "fen {morphy} w - - 0 1 moves a1a6"
expect reread("  startpos\t moves ") == "startpos"

test "a position that an engine could misread is refused" {
  text = each(
    "",
    "moves e2e4",
    "startpos e2e4",
    "startpos moves e2e9",
    "startpos moves e7e8k",
    "startpos moves e2e4q",
    "startpos moves Nf3",
    "startpos moves e2e4 moves e7e5",
    "startpos\rgo",
    "fen",
    "fen {morphy}",
    "fen {morphy} w -",
    "fen {morphy} white - -",
    "fen {morphy} w KK -",
    "fen {morphy} w K- -",
    "fen {morphy} w - e4",
    "fen {morphy} w - - 0",
    "fen {morphy} w - - -1 1",
    "fen {morphy} w - - 0 99999999999",
    "fen {morphy} w - - 0 1 go",
    "fen {morphy}/8 w - -",
    "fen kbK5/pp6/1P6/8/8/8/R7 w - -",
    "fen kbK5/pp6/1P6/8/8/8/8/R6 w - -",
    "fen kbK5/pp6/1P6/8/8/8/8/R8 w - -",
    "fen kbK5/pp6/1P6/8/8/8/8/8R w - -",
    "fen 8/8/8/8/8/8/8/8 w - - moves Nf3",  // This is illegal too.
    "fen kbK5/pp6/1P6/8/8/8/8/S7 w - -",    // Problemists write S for a knight, and FEN doesn't.
  )
  expect parse(text.words().list()) == :refused(:unreadable)
}

test "every move of a position with no pass is passed on, in order" (seed: u64) {
  var rng = random.new(seed)
  game = draw_game(edit rng)
  moves = game.moves[..game.moves.find("0000") else game.moves.size]
  text = "fen {game.start.fen()} 3 17 moves {moves.join(" ")}".trim_suffix(" moves ")
  expect reread(text) == text
}

test "so is every move of the longest position that a client can send" {
  text = "startpos moves{" g1f3 g8f6 f3g1 f6g8".repeat(817)} g1f3 g8f6 f3g1 e7e5"
  expect reread(text) == text
}

test "a position's legal moves are the model's, once each" (seed: u64) {
  var rng = random.new(seed)
  for _ in 0..5 {
    game = draw_game(edit rng)
    line = "fen {game.start.fen()} moves {game.moves.join(" ")}"
    listed = parse(line.words().list()).position().map(position => position.legal_moves().sorted())
    expect (line, listed) == (line, game.end.moves().keys().sorted())
  }
}
