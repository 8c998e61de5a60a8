import ./notation

// Counts the sequences of this many legal moves, which chess programmers call perft.
fn sequence_count(start: Board, depth: Int) -> Int {
  if depth == 0 { return 1 }
  var count = 0
  for from in 0..64 {
    if start.men[from] is none { continue }
    for to in 0..64 {
      for promotion in promotions {
        next = start.after(Move { from, to, promotion }) else continue
        count += sequence_count(next, depth - 1)
      }
    }
  }

  if depth == 1 { expect start.legal_moves().size == count }

  count
}

// These are the standard perft positions, and their counts don't come from this project.
test "the legal moves add up to the published counts" {
  (fen, depth, count) = each(
    ("rnbqkbnr/pppppppp/8/8/8/8/PPPPPPPP/RNBQKBNR w KQkq -", 3, 8902),
    ("r3k2r/p1ppqpb1/bn2pnp1/3PN3/1p2P3/2N2Q1p/PPPBBPPP/R3K2R w KQkq -", 3, 97_862),
    ("8/2p5/3p4/KP5r/1R3p1k/8/4P1P1/8 w - -", 4, 43_238),
    ("r3k2r/Pppp1ppp/1b3nbN/nP6/BBP1P3/q4N2/Pp1P2PP/R2Q1RK1 w kq -", 3, 9467),
    ("rnbq1k1r/pp1Pbppp/2p5/8/2B5/8/PPP1NnPP/RNBQK2R w KQ -", 3, 62_379),
  )
  start = notation.parse_board(fen.words().list()) else panic("this is a FEN")
  expect sequence_count(start, depth) == count
}
