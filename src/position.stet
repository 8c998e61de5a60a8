// A chess position, as UCI's `position` command gives it. An engine that can't read a position may
// keep the last one and search that, so the bridge passes on only what it has read itself.

pub type Position { fen: Text?, moves: List<Text> }

// Returns the words that follow `position`, with one space between them.
pub fn Position.text(self) -> Text {
  start: Text = if @fen is some(fen) { "fen {fen}" } else { "startpos" }
  if @moves.is_empty() { start } else { "{start} moves {@moves.join(" ")}" }
}

// Reads the words that follow `position`. It checks their form, and not the rules of chess.
pub fn parse(words: [Str]) -> Position? {
  start_size = words.find("moves") else words.size
  moves = words[min(start_size + 1, words.size)..].map(move => Text(move))
  if not moves.all(move => is_move(move)) { return none }
  match words[..start_size] {
    ["startpos"] => Position { fen: none, moves }
    ["fen", ..] => Position { fen: try parse_fen(words[1..start_size]), moves }
    else => none
  }
}

// A problem's FEN often has no move counters. Some engines need them, so they're filled in.
fn parse_fen(fields: [Str]) -> Text? {
  [board, side, castling, passant, ..] = fields else return none
  if not (is_board(board) and side is "w" | "b" and is_castling(castling)) { return none }
  if not is_passant_square(passant) { return none }
  match fields[4..] {
    [] => "{fields.join(" ")} 0 1"
    [halfmoves, move_number] if is_counter(halfmoves) and is_counter(move_number) =>
      fields.join(" ")
    else => none
  }
}

fn is_board(board: Str) -> Bool {
  ranks = board.split('/').list()
  ranks.size == 8 and ranks.all(rank => square_count(rank) == 8)
}

fn square_count(rank: Str) -> Int? {
  var count = 0
  for symbol in rank.bytes {
    count += match symbol {
      '1'..='8' => Int(symbol - '0')
      'K' | 'Q' | 'R' | 'B' | 'N' | 'P' | 'k' | 'q' | 'r' | 'b' | 'n' | 'p' => 1
      else => return none
    }
  }

  count
}

fn is_castling(rights: Str) -> Bool {
  rights == "-"
    or rights.bytes.all(
      right => "KQkq".has(right) and rights.bytes.count(each => each == right) == 1
    )
}

fn is_passant_square(square: Str) -> Bool { square.bytes is ['-'] | ['a'..='h', '3' | '6'] }

fn is_counter(digits: Str) -> Bool { digits.parse_digits(10) is some(n) and n <= u16.max_value() }

// A move is two squares and perhaps a promotion, as in e7e8q. The null move, 0000, passes the turn,
// which is how a composer asks for set play.
pub fn is_move(move: Str) -> Bool {
  move.bytes is ['a'..='h', '1'..='8', 'a'..='h', '1'..='8']
    | ['a'..='h', '1'..='8', 'a'..='h', '1' | '8', 'q' | 'r' | 'b' | 'n']
    | ['0', '0', '0', '0']
}
