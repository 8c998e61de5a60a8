// How UCI writes boards and moves. Reading checks their form, and not the rules of chess.
import ./board { Board, Kind, Man, Move, Promotion, Square }

const kind_letters = "kqrbnp"  // in Kind's order
const right_letters = "KQkq"   // in Castling's order

// Reads a FEN's first four fields.
pub fn parse_board(fields: [Str]) -> Board? {
  [men, turn, rights, passant] = fields else return none
  if turn is not "w" | "b" { return none }
  Board {
    men: try parse_men(men),
    turn: if turn == "w" { :white } else { :black },
    rights: try parse_rights(rights),
    passant: match passant.bytes {
      ['-'] => none
      [file, '3' | '6'] => try parse_square(file, passant[1])
      else => return none
    },
  }
}

fn parse_men(text: Str) -> [Man?; 64]? {
  rows = text.split('/').list()
  if rows.size != 8 { return none }
  var men: [Man?; 64] = [none; 64]
  for rank in 0..8 {
    var file = 0
    for symbol in rows[7 - rank].bytes {
      if file >= 8 { return none }
      if symbol is '1'..='8' {
        file += Int(symbol - '0')
      } else {
        men[8 * rank + file] = try parse_man(symbol)
        file += 1
      }
    }

    if file != 8 { return none }
  }

  men
}

fn parse_man(letter: u8) -> Man? {
  kind = try Kind.all.get(try kind_letters.bytes.find(letter.lower_ascii()))
  Man { side: if letter is 'A'..='Z' { :white } else { :black }, kind }
}

fn parse_rights(text: Str) -> [Bool; 4]? {
  var rights = [false; 4]
  if text == "-" { return rights }
  for letter in text.bytes {
    at = try right_letters.bytes.find(letter)
    if rights[at] { return none }
    rights[at] = true
  }

  rights
}

// Returns a FEN's first four fields. It's for the board after a pass, which has no en passant
// square.
pub fn board_text(shown: Board) -> Text {
  proved require shown.passant is none

  var text = ""
  for rank in reverse 0..8 {
    var gap = 0
    for file in 0..8 {
      if shown.men[8 * rank + file] is some(man) {
        if gap > 0 { text.add_int(gap) }
        gap = 0
        text.push_char(man_letter(man))
      } else {
        gap += 1
      }
    }

    if gap > 0 { text.add_int(gap) }
    if rank > 0 { text.push('/') }
  }

  text.add(if shown.turn is :white { " w " } else { " b " })
  for at, has_right in shown.rights {
    if has_right { text.push_char(Char(right_letters[at])) }
  }

  text.add(if shown.rights.has(true) { " -" } else { "- -" })
  text
}

fn man_letter(man: Man) -> Char {
  letter = kind_letters[Int(man.kind)]
  Char(if man.side is :white { letter.upper_ascii() } else { letter })
}

// The null move passes the turn, which is how a composer asks for threats and set play.
pub const pass = "0000"

pub fn is_move_or_pass(word: Str) -> Bool { word == pass or parse_move(word) is not none }

// A move is two squares and perhaps a promotion, as in e7e8q.
pub fn parse_move(word: Str) -> Move? {
  promotion: Promotion? = match word.bytes {
    [_, _, _, _] => none
    [_, _, _, '1' | '8', 'q'] => :queen
    [_, _, _, '1' | '8', 'r'] => :rook
    [_, _, _, '1' | '8', 'b'] => :bishop
    [_, _, _, '1' | '8', 'n'] => :knight
    else => return none
  }

  Move {
    from: try parse_square(word[0], word[1]),
    to: try parse_square(word[2], word[3]),
    promotion,
  }
}

fn parse_square(file: u8, rank: u8) -> Square? {
  if (file, rank) is not ('a'..='h', '1'..='8') { return none }
  8 * Int(rank - '1') + Int(file - 'a')
}

// No move can be written in two ways.
pub proof fn has_one_spelling(a: Str, b: Str) {
  claim if parse_move(a) is not none and parse_move(a) == parse_move(b) { a == b }
}

pub fn move_text(move: Move) -> Text {
  claim if move.promotion is none or move.to / 8 is 0 | 7 { parse_move(result) == move }

  var text = ""
  for square in [move.from, move.to] {
    text.push('a' + u8(square % 8))
    text.push('1' + u8(square / 8))
  }

  if move.promotion is some(kind) { text.push_char(Char(kind_letters[Int(kind)])) }
  text
}
