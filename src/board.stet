// The rules of chess. Draws are left out, since they make no position or move illegal.

// a1 is 0, b1 is 1, and h8 is 63. Files and ranks count from 0 too.
pub type Square = Int where 0 <= it < 64

fn file_of(square: Square) -> Int { square % 8 }

fn rank_of(square: Square) -> Int { square / 8 }

// `forward` is what a pawn's step adds to its rank.
pub table Side | forward: Int | pawn_rank: Int {
  white        | 1            | 1
  black        | -1           | 6
}

fn Side.other(self) -> Side {
  if self is :white { :black } else { :white }
}

pub type Kind = king | queen | rook | bishop | knight | pawn

pub data Man { side: Side, kind: Kind }

pub table Castling | side: Side | king: Square | rook: Square | king_to: Square | rook_to: Square {
  white_short      | :white     | 4            | 7            | 6               | 5
  white_long       | :white     | 4            | 0            | 2               | 3
  black_short      | :black     | 60           | 63           | 62              | 61
  black_long       | :black     | 60           | 56           | 58              | 59
}

// All that a FEN says, apart from its counters. It needn't be legal.
pub data Board {
  men: [Man?; 64] = [none; 64],
  turn: Side = :white,
  rights: [Bool; 4] = [false; 4],  // in Castling's order
  passant: Square? = none,
}

fn Board.has(self, square: Square, side: Side, kind: Kind) -> Bool {
  @men[square] == Man { side, kind }
}

// Why a position is illegal, in the words that a client is told.
pub table Flaw | message: Literal {
  king_count   | "a side hasn't exactly one king"
  pawn_on_edge | "a pawn is on the first or eighth rank"
  wrong_check  | "the side that isn't to move is in check"
  castling     | "a castling right lacks its king or rook at home"
  passant      | "no pawn can have just stepped over the en passant square"
}

// Returns the first flaw. A composed position needs no possible game behind it.
pub fn Board.flaw(self) -> Flaw? {
  if @king_count(:white) != 1 or @king_count(:black) != 1 { return :king_count }
  if has_pawn(@men[..8]) or has_pawn(@men[56..]) { return :pawn_on_edge }
  if @is_in_check(@turn.other()) { return :wrong_check }
  if Castling.all.any(right => @rights[Int(right)] and not @is_at_home(right)) { return :castling }
  if @passant is some(square) and not @was_stepped_over(square) { return :passant }
  none
}

fn Board.king_count(self, side: Side) -> Int { @men.count(man => man == Man { side, kind: :king }) }

fn has_pawn(men: [Man?]) -> Bool { men.any(man => man?.kind == :pawn) }

fn Board.is_at_home(self, castling: Castling) -> Bool {
  @has(castling.king, castling.side, :king) and @has(castling.rook, castling.side, :rook)
}

fn Board.was_stepped_over(self, square: Square) -> Bool {
  side = @turn.other()
  rank_of(square) == side.pawn_rank + side.forward
    and @has(square + 8 * side.forward, side, :pawn)
    and @men[square] is none
    and @men[square - 8 * side.forward] is none
}

pub type Promotion = Kind where it is :queen | :rook | :bishop | :knight

const promotions: List<Promotion?> = [none, :queen, :rook, :bishop, :knight]

pub data Move { from: Square, to: Square, promotion: Promotion? }

// Returns the board that the move leads to, or none if it's illegal.
pub fn Board.after(self, move: Move) -> Board? {
  // No move makes a legal position illegal. So none takes a king, or leaves its own in check.
  claim if @flaw() is none and result is some(next) { next.flaw() is none }

  man = try @men[move.from]
  if man.side != @turn or @men[move.to]?.side == @turn { return none }
  promotes = man.kind is :pawn and rank_of(move.to) is 0 | 7
  if promotes != (move.promotion is not none) { return none }

  var next = Board { ..self, turn: @turn.other(), passant: none }
  next.men[move.from] = none
  next.men[move.to] = Man { side: @turn, kind: move.promotion else man.kind }
  if man.kind is :pawn {
    if not @allows_pawn(move) { return none }
    if @passant == move.to { next.men[8 * rank_of(move.from) + file_of(move.to)] = none }
    if (move.to - move.from).abs() == 16 { next.passant = (move.from + move.to) / 2 }
  } else if Castling.all.first_where(castling => @allows_castling(castling, move))
      is some(castling) {
    next.men[castling.rook] = none
    next.men[castling.rook_to] = Man { side: @turn, kind: :rook }
  } else if not @attacks(move.from, move.to) {
    return none
  }

  next.rights = next.rights_at_home()
  if next.is_in_check(@turn) { return none }
  prove if @flaw() is none { not @has(move.to, @turn.other(), :king) } by {
    king_is_out_of_reach(self, move.from, move.to)
  }

  prove if @flaw() is none {
    next.king_count(:white) == 1 and next.king_count(:black) == 1
  }

  prove if @flaw() is none { not has_pawn(next.men[..8]) and not has_pawn(next.men[56..]) }
  prove if @flaw() is none and next.passant is some(square) { next.was_stepped_over(square) }
  next
}

// In a legal position, the side to move doesn't attack the other's king.
proof fn king_is_out_of_reach(before: Board, from: Square, to: Square) {
  require before.flaw() is none, before.men[from]?.side == before.turn
  claim if before.has(to, before.turn.other(), :king) { not before.attacks(from, to) }
}

pub fn Board.legal_moves(self) -> List<Move> {
  claim every move: Move { result.has(move) == (@after(move) is not none) }

  var moves = List<Move>()
  for from in 0..64 {
    invariant every move: Move {
      moves.has(move) == (move.from < from and @after(move) is not none)
    }

    if @men[from]?.side != @turn { continue }
    for to in 0..64 {
      for at, promotion in promotions {
        invariant every move: Move {
          moves.has(move)
            == ((move.from < from
                or (move.from == from
                  and (move.to < to or (move.to == to and promotions[..at].has(move.promotion)))))
              and @after(move) is not none)
        }

        move = Move { from, to, promotion }
        if @after(move) is not none { moves.push(move) }
      }
    }
  }

  moves
}

// Returns the board with the other side to move, or none if this one is in check.
pub fn Board.after_pass(self) -> Board? {
  claim if @flaw() is none and result is some(next) { next.flaw() is none }

  if @is_in_check(@turn) { none } else { Board { ..self, turn: @turn.other(), passant: none } }
}

// Returns the castling rights whose king and rook are still at home.
fn Board.rights_at_home(self) -> [Bool; 4] {
  var kept = @rights
  for at in 0..4 {
    if not @is_at_home(Castling.all[at]) { kept[at] = false }
  }

  kept
}

fn Board.allows_pawn(self, move: Move) -> Bool {
  if @men[move.to] is not none or @passant == move.to { return @attacks(move.from, move.to) }
  ahead = move.from + 8 * @turn.forward
  move.to == ahead
    or (rank_of(move.from) == @turn.pawn_rank
      and move.to == ahead + 8 * @turn.forward
      and @men[ahead] is none)
}

// The square that the king lands on is tested later, as for any move.
fn Board.allows_castling(self, castling: Castling, move: Move) -> Bool {
  move.from == castling.king
    and move.to == castling.king_to
    and @rights[Int(castling)]
    and @is_clear_between(castling.king, castling.rook)
    and not @is_attacked(castling.king, @turn.other())
    and not @is_attacked(castling.rook_to, @turn.other())
}

fn Board.is_in_check(self, side: Side) -> Bool {
  @men.find(Man { side, kind: :king }) is some(king) and @is_attacked(king, side.other())
}

fn Board.is_attacked(self, square: Square, attacker: Side) -> Bool {
  claim result == any from in 0..64 { @men[from]?.side == attacker and @attacks(from, square) }

  for from, man in @men {
    if man?.side == attacker and @attacks(from, square) { return true }
  }

  false
}

// Whether the man on `from` could take one on `to`, if his own king's safety didn't matter.
fn Board.attacks(self, from: Square, to: Square) -> Bool {
  man = @men[from] else return false
  across = (file_of(to) - file_of(from)).abs()
  up = rank_of(to) - rank_of(from)
  is_straight = (across == 0) != (up == 0)
  is_diagonal = across == up.abs() and across > 0
  match man.kind {
    :king => max(across, up.abs()) == 1
    :queen => (is_straight or is_diagonal) and @is_clear_between(from, to)
    :rook => is_straight and @is_clear_between(from, to)
    :bishop => is_diagonal and @is_clear_between(from, to)
    :knight => (across, up.abs()) is (1, 2) | (2, 1)
    :pawn => across == 1 and up == man.side.forward
  }
}

fn Board.is_clear_between(self, from: Square, to: Square) -> Bool {
  var square = step_toward(from, to)
  while square != to and @men[square] is none {
    decreases (file_of(to) - file_of(square)).abs() + (rank_of(to) - rank_of(square)).abs()

    square = step_toward(square, to)
  }

  square == to
}

fn step_toward(from: Square, to: Square) -> Square {
  from + (file_of(to) - file_of(from)).sign() + 8 * (rank_of(to) - rank_of(from)).sign()
}
