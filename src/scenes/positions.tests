// Which positions and moves are refused, and what the engine is given for the others.
import server/scenarios
import ../main { with_bridge }
import ./steps {
  error, expect_refused, expect_search, failure, long_game, morphy, morphy_fen, receive,
  search_morphy, send, start_search,
}

with scenarios

// `given` and `sent` are the words after `position`, from the client and to the engine.
fn expect_searched(given: Str, sent: Str) {
  expect send("ann", "position {given}\ngo mate 2\n") == ""
  expect_search("", "position {sent}\n", "go mate 2\n")
  expect send("engine", "bestmove (none)\n") == ""
  expect receive("ann") == "bestmove (none)\n"
}

test "an illegal position is refused, and doesn't get the last problem's answer" {
  with_bridge(() => {
    search_morphy()
    (fen, why) = each(
      ("8/8/8/8/8/8/8/R3K3 w - -", "a side hasn't exactly one king"),
      ("4k3/8/8/8/8/8/8/P3K3 w - -", "a pawn is on the first or eighth rank"),
      ("4k3/8/8/8/8/8/8/4RK2 w - -", "the side that isn't to move is in check"),
      ("4k3/8/8/8/8/8/8/R3K3 w K -", "a castling right lacks its king or rook at home"),
      ("4k3/8/8/4P3/8/8/8/4K3 w - d6", "no pawn can have just stepped over the en passant square"),
    )
    expect_refused(each("ann", "bo"), "position fen {fen}", "illegal position: {why}")
  })
}

test "an illegal position abandons the last search" {
  with_bridge(() => {
    start_search("ann", morphy, "go infinite\n")
    expect send("ann", "position fen 8/8/8/8/8/8/8/R3K3 w - -\n")
      == failure("the search was abandoned")
        + error("illegal position: a side hasn't exactly one king")
    expect receive("engine") == "stop\n"
  })
}

test "a composed position is searched, even if no game leads to it or it has no move" {
  with_bridge(() => {
    fen = each(
      "4k3/8/8/8/8/P7/PPPPPPPP/4K3 w - -",
      "4k3/8/8/b7/7b/8/8/r3K2r w - -",  // a fourfold check
      "4k3/8/8/3p4/8/8/8/4K3 w - d6",   // with no pawn to take en passant
      "4k3/8/8/K2pP2r/8/8/8/8 w - d6",
      "kbK5/pP6/p7/8/8/8/8/8 b - -",  // mate
      "k7/2Q5/8/8/8/8/8/4K3 b - -",   // stalemate
    )
    expect_searched("fen {fen}", "fen {fen} 0 1")
  })
}

test "the first illegal move is named, and the engine hears of none" {
  with_bridge(() => {
    search_morphy()
    (fen, moves, illegal) = each(
      (morphy_fen, "a1a6 b7b5", "b7b5"),
      (morphy_fen, "a1a6 b7b5 h1h2", "b7b5"),
      (morphy_fen, "a1a7 0000", "0000"),
      ("4k3/8/8/8/8/8/5r2/R3K2R w KQ -", "e1g1", "e1g1"),
      ("4k3/8/8/8/8/8/8/R3K2R w KQ -", "e1h1", "e1h1"),
      ("4k3/P7/8/8/8/8/8/4K3 w - -", "a7a8", "a7a8"),
      ("4k3/R7/8/8/8/8/8/4K3 w - -", "a7a8q", "a7a8q"),
      ("4k3/8/8/K2pP2r/8/8/8/8 w - d6", "e5d6", "e5d6"),
      ("4k3/8/8/K2pP3/8/8/8/8 w - d6", "0000 0000 e5d6", "e5d6"),
    )
    expect_refused("ann", "position fen {fen} moves {moves}", "illegal move {illegal}")
  })
}

test "legal moves are searched" {
  with_bridge(() => {
    (fen, moves) = each(
      (morphy_fen, "a1a6 b7a6 b6b7"),
      ("4k3/8/8/8/8/8/5r2/R3K2R w KQ -", "e1c1"),
      ("4k3/P7/8/8/8/8/8/4K3 w - -", "a7a8n"),
      ("4k3/8/8/K2pP3/8/8/8/8 w - d6", "e5d6"),
    )
    expect_searched("fen {fen} moves {moves}", "fen {fen} 0 1 moves {moves}")
  })
}

test "a draw makes no move illegal" { with_bridge(() => expect_searched(long_game(), long_game())) }

test "the engine gets the diagram after the last pass, and the moves since" {
  with_bridge(() => {
    (given, sent) = each(
      ("fen {morphy_fen} moves a1a6 0000", "fen kbK5/pp6/RP6/8/8/8/8/8 w - - 0 1"),
      (
        "startpos moves e2e4 0000 g1f3",
        "fen rnbqkbnr/pppppppp/8/8/4P3/8/PPPP1PPP/RNBQKBNR w KQkq - 0 1 moves g1f3",
      ),
      (
        "fen r3k2r/8/8/8/8/8/8/R3K2R w qkQK - 7 30 moves 0000 h8h1 e1e2 0000 e2e3",
        "fen r3k3/8/8/8/8/8/4K3/R6r w q - 0 1 moves e2e3",
      ),
      ("fen k7/2Q5/8/8/8/8/8/4K3 b - - moves 0000", "fen k7/2Q5/8/8/8/8/8/4K3 w - - 0 1"),
    )
    expect_searched(given, sent)
  })
}

test "a go with an illegal move in its searchmoves fails, and the position stays set" {
  with_bridge(() => {
    search_morphy()
    (tries, illegal) = each(("a1a5 a1b2", "a1b2"), ("0000 a1b2", "0000"), ("a1a6 b7a6", "b7a6"))
    expect send("ann", "go mate 2 searchmoves {tries}\n") == failure("illegal move {illegal}")
    expect receive("engine") == ""
    expect send("ann", "go mate 2 searchmoves a1a5\n") == ""
    expect_search("", morphy, "go mate 2 searchmoves a1a5\n")
  })
}

test "a go with an illegal move in its searchmoves abandons the last search" {
  with_bridge(() => {
    start_search("ann", morphy, "go infinite\n")
    expect send("ann", "go searchmoves a1b2\n")
      == failure("the search was abandoned") + failure("illegal move a1b2")
    expect receive("engine") == "stop\n"
    expect send("engine", "bestmove a1a6\n") == ""
    expect receive("ann") == ""
  })
}
