// The rules of chess, written slowly and plainly, for tests to hold the bridge against.
// It shares nothing with the bridge's code, and names squares and men as a FEN does.
import random { Rng }

pub data Diagram {
  men: Map<Text, u8> = Map(),  // by square
  is_whites_turn: Bool = true,
  rights: Text = "",
  passant: Text? = none,
}

// Returns the square that's this far to the right and up, if it's on the board.
fn shifted(square: Str, right: Int, up: Int) -> Text? {
  file = try "abcdefgh".get(Int(square[0]) - Int('a') + right)
  rank = try "12345678".get(Int(square[1]) - Int('1') + up)
  "{Char(file)}{Char(rank)}"
}

fn all_squares() -> List<Text> {
  List.filled_by(64, at => shifted("a1", at % 8, at / 8) else panic("it's on the board"))
}

fn is_white(man: u8) -> Bool { man is 'A'..='Z' }

fn colored(man: u8, white: Bool) -> u8 {
  if white { man.upper_ascii() } else { man.lower_ascii() }
}

fn Diagram.has(self, square: Str, man: u8) -> Bool { @men.get(square) == man }

pub fn Diagram.fen(self) -> Text {
  var board = ""
  for rank in "87654321".chars {
    for file in "abcdefgh".chars { board.push_char(Char(@men.get("{file}{rank}") else '1')) }
    if rank != '1' { board.add("/") }
  }

  for count in reverse 2..9 { board = board.replace("1".repeat(count), "{count}") }
  rights: Text = if @rights.is_empty() { "-" } else { @rights }
  "{board} {if @is_whites_turn { "w" } else { "b" }} {rights} {@passant else "-"}"
}

const straight: List<(Int, Int)> = [(0, 1), (1, 0), (0, -1), (-1, 0)]
const diagonal: List<(Int, Int)> = [(1, 1), (1, -1), (-1, -1), (-1, 1)]

const leaps: List<(Int, Int)> = [
  (1, 2),
  (2, 1),
  (2, -1),
  (1, -2),
  (-1, -2),
  (-2, -1),
  (-2, 1),
  (-1, 2),
]

fn Diagram.guarded_from(self, square: Str, man: u8) -> List<Text> {
  directions: List<(Int, Int)> = match man {
    'P' => [(-1, 1), (1, 1)]
    'p' => [(-1, -1), (1, -1)]
    'N' | 'n' => leaps
    'B' | 'b' => diagonal
    'R' | 'r' => straight
    else => straight + diagonal
  }

  var guarded = List<Text>()
  for (right, up) in directions {
    for count in 1..if "BRQbrq".has(man) { 8 } else { 2 } {
      next = shifted(square, right * count, up * count) else break
      guarded.push(next)
      if @men.has(next) { break }
    }
  }

  guarded
}

fn Diagram.is_in_check(self, white: Bool) -> Bool {
  @men.any(
    (square, man) => is_white(man) != white
      and @guarded_from(square, man).any(guarded => @has(guarded, colored('k', white)))
  )
}

// Each right, with its king's and its rook's home squares.
const homes: List<(u8, Text, Text)> = [
  ('K', "e1", "h1"),
  ('Q', "e1", "a1"),
  ('k', "e8", "h8"),
  ('q', "e8", "a8"),
]

fn Diagram.is_at_home(self, right: u8) -> Bool {
  (_, king, rook) = homes.first_where(home => home.0 == right) else panic("it's a right")
  @has(king, colored('k', is_white(right))) and @has(rook, colored('r', is_white(right)))
}

fn Diagram.can_have_stepped_over(self, square: Str) -> Bool {
  file = Char(square[0])
  if @is_whites_turn {
    square == "{file}6" and @has("{file}5", 'p') and not (@men.has(square) or @men.has("{file}7"))
  } else {
    square == "{file}3" and @has("{file}4", 'P') and not (@men.has(square) or @men.has("{file}2"))
  }
}

// Returns every reason why the diagram is illegal, in README.md's order.
pub fn Diagram.flaws(self) -> List<Text> {
  var flaws = List<Text>()
  if "Kk".bytes.any(king => @men.count((_, man) => man == king) != 1) {
    flaws.push("a side hasn't exactly one king")
  }

  if @men.any((square, man) => man is 'P' | 'p' and square[1] is '1' | '8') {
    flaws.push("a pawn is on the first or eighth rank")
  }

  if @is_in_check(not @is_whites_turn) { flaws.push("the side that isn't to move is in check") }
  if not @rights.bytes.all(right => @is_at_home(right)) {
    flaws.push("a castling right lacks its king or rook at home")
  }

  if @passant is some(square) and not @can_have_stepped_over(square) {
    flaws.push("no pawn can have just stepped over the en passant square")
  }

  flaws
}

// Returns each legal move, with the diagram that it leads to. A pass isn't one of them.
pub fn Diagram.moves(self) -> Map<Text, Diagram> {
  white = @is_whites_turn
  var moves = Map<Text, Diagram>()
  for from, man in @men {
    if is_white(man) != white { continue }
    is_pawn = man is 'P' | 'p'
    for to in @guarded_from(from, man) {
      if @men.get(to) is some(other) {
        if is_white(other) != white { moves["{from}{to}"] = @shift(from, to) }
      } else if not is_pawn {
        moves["{from}{to}"] = @shift(from, to)
      } else if @passant == to {
        var next = @shift(from, to)
        next.men.swap_remove("{Char(to[0])}{Char(from[1])}")
        moves["{from}{to}"] = next
      }
    }

    up = if white { 1 } else { -1 }
    if is_pawn and shifted(from, 0, up) is some(one) and not @men.has(one) {
      moves["{from}{one}"] = @shift(from, one)
      is_unmoved = from.ends_with(if white { "2" } else { "7" })
      if is_unmoved and shifted(one, 0, up) is some(two) and not @men.has(two) {
        moves["{from}{two}"] = Diagram { ..@shift(from, two), passant: one }
      }
    }
  }

  for (right, king, rook) in homes {
    if is_white(right) != white or not @rights.has(right) { continue }
    files: Str = if right is 'K' | 'k' { "fg" } else { "dcb" }
    between = files.char_list().map(file => "{file}{Char(king[1])}")
    if between.any(square => @men.has(square)) { continue }
    if @is_in_check(white) or @shift(king, between[0]).is_in_check(white) { continue }
    moves["{king}{between[1]}"] = Diagram {
      ..@shift(king, between[1]).shift(rook, between[0]),
      is_whites_turn: not white,
    }
  }

  var legal = Map<Text, Diagram>()
  for move, next in moves {
    if next.is_in_check(white) { continue }
    if next.has(move[2..], colored('p', white)) and move[3] is '1' | '8' {
      for letter in "qrbn".bytes {
        var promoted = copy next
        promoted.men[move[2..]] = colored(letter, white)
        legal["{move}{Char(letter)}"] = promoted
      }
    } else {
      legal[move] = next
    }
  }

  legal
}

// Puts a man on another square, and ends the turn.
fn Diagram.shift(self, from: Str, to: Str) -> Diagram {
  var next = Diagram { men: @men, is_whites_turn: not @is_whites_turn }
  man = next.men.swap_remove(from) else panic("a man is there")
  next.men[to] = man
  for (right, _, _) in homes {
    if @rights.has(right) and next.is_at_home(right) { next.rights.push_char(Char(right)) }
  }

  next
}

pub fn Diagram.after_pass(self) -> Diagram? {
  if @is_in_check(@is_whites_turn) { return none }
  rights = homes.map(home => home.0).filter(right => @rights.has(right)).utf8_lossy()
  Diagram { men: @men, is_whites_turn: not @is_whites_turn, rights }
}

fn pick(edit rng: Rng, letters: Str) -> u8 { letters[rng.below(letters.size)] }

fn pick_square(edit rng: Rng, ranks: Str) -> Text {
  "{Char(pick(edit rng, "abcdefgh"))}{Char(pick(edit rng, ranks))}"
}

// Draws a diagram that's often ready for castling or en passant, and often illegal by one slip.
pub fn draw_diagram(edit rng: Rng) -> Diagram {
  var diagram = Diagram { is_whites_turn: rng.below(2) == 0 }
  for _ in 0..rng.below(12) {
    man = pick(edit rng, "QRBNPPqrbnpp")
    diagram.men[pick_square(edit rng, if man is 'P' | 'p' { "234567" } else { "12345678" })] = man
  }

  for (right, king, rook) in homes {
    if rng.below(3) > 0 { continue }
    diagram.men[king] = colored('k', is_white(right))
    diagram.men[rook] = colored('r', is_white(right))
    if rng.below(4) > 0 { diagram.rights.push_char(Char(right)) }
  }

  for king in "Kk".bytes {
    if not diagram.men.values().has(king) { diagram.men[pick_square(edit rng, "12345678")] = king }
  }

  if rng.below(3) == 0 {
    white = diagram.is_whites_turn
    pawn = pick_square(edit rng, if white { "5" } else { "4" })
    diagram.men[pawn] = colored('p', not white)
    diagram.passant = shifted(pawn, 0, if white { 1 } else { -1 })
    if shifted(pawn, rng.below(2) * 2 - 1, 0) is some(beside) {
      diagram.men[beside] = colored('p', white)
    }
  }

  while rng.below(2) == 0 { diagram.slip(edit rng) }
  diagram
}

fn Diagram.slip(edit self, edit rng: Rng) {
  used = rng.choice(@men.keys()) else return
  match rng.below(6) {
    0 => _ = @men.swap_remove(used)
    1 => @men[used] = pick(edit rng, "KQRBNPkqrbnp")
    2 => @men[pick_square(edit rng, "12345678")] = pick(edit rng, "KQRBNPkqrbnp")
    3 => @is_whites_turn = not @is_whites_turn
    4 => @passant = pick_square(edit rng, "36")
    else => {
      right = pick(edit rng, "KQkq")
      if not @rights.has(right) { @rights.push_char(Char(right)) }
    }
  }
}

fn draw_legal_diagram(edit rng: Rng) -> Diagram {
  loop {
    diagram = draw_diagram(edit rng)
    if diagram.flaws().is_empty() { return diagram }
  }
}

// Returns every move that can be written from a man's square, or from one more that may be empty.
pub fn Diagram.tries(self, edit rng: Rng) -> List<Text> {
  var tries = List<Text>()
  squares = all_squares()
  for from in @men.keys() + [pick_square(edit rng, "12345678")] {
    for to in squares {
      tries.push("{from}{to}")
      if to[1] is '1' | '8' { tries.push("{from}{to}{Char(pick(edit rng, "qrbn"))}") }
    }
  }

  tries
}

pub data Game {
  start: Diagram,
  moves: List<Text> = [],
  after_last_pass: Diagram? = none,
  end: Diagram,
}

// Draws a legal diagram, and up to 7 legal moves or passes.
pub fn draw_game(edit rng: Rng) -> Game {
  start = draw_legal_diagram(edit rng)
  var game = Game { start, end: start }
  for _ in 0..rng.below(8) {
    if rng.below(5) == 0 and game.end.after_pass() is some(next) {
      game.moves.push("0000")
      game.after_last_pass = next
      game.end = next
      continue
    }

    // Half the time it's a move that changes the rights or the number of men, if there is one.
    all = game.end.moves().entry_list()
    rare = all.filter(move => not move.value.is_much_like(game.end))
    move = rng.choice(if rare.is_empty() or rng.below(2) == 0 { all } else { rare }) else break
    game.moves.push(move.key)
    game.end = move.value
  }

  game
}

fn Diagram.is_much_like(self, earlier: Diagram) -> Bool {
  @passant is none and @rights.size == earlier.rights.size and @men.size == earlier.men.size
}
