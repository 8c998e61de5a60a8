// A chess position, as UCI's `position` command gives it. An engine that can't read a position, or
// finds it illegal, may keep the last one and search that. So the bridge checks each one itself.
import ./board { Board, Flaw }
import ./notation { is_move_or_pass, pass }

// Where a position's moves begin. `text` is how the engine is told of `board`.
data Start { text: Text, board: Board }

const game_start = Start {
  text: "startpos",
  board: notation.parse_board(["rnbqkbnr/pppppppp/8/8/8/8/PPPPPPPP/RNBQKBNR", "w", "KQkq", "-"])
    else panic("this is a FEN"),
}

// Not all engines take a pass, so a position starts again from the board after one.
pub type Position { start: Start, moves: List<Text>, end: Board }
  // It's legal, has no pass, and its moves are each legal in their turn.
  claim @start.board.flaw() is none and @end.flaw() is none
  claim not @moves.has(pass) and reached(@start.board, @moves) == @end

// The board that these moves and passes lead to, if each is legal in its turn.
spec fn reached(start: Board, moves: [Text]) -> Board? {
  last = moves.last() else return start
  before = try reached(start, moves[..moves.size - 1])
  if last == pass { before.after_pass() } else { after_move(before, last) }
}

// Returns the words that follow `position`, with one space between them.
pub fn Position.text(self) -> Text {
  if @moves.is_empty() { @start.text } else { "{@start.text} moves {@moves.join(" ")}" }
}

// Whether the move is legal here. A pass never is.
pub fn Position.allows(self, move: Str) -> Bool {
  claim if result { move != pass }

  after_move(@end, move) is not none
}

pub fn Position.legal_moves(self) -> List<Text> {
  claim every move in result { @allows(move) }
  claim every move: Text {
    if @allows(move) { result.has(move) }
  }

  @end.legal_moves().map(move => notation.move_text(move))
}

pub type Refusal = unreadable | illegal_position(Flaw) | illegal_move(Text)

pub fn Refusal.message(self) -> Text {
  match self {
    :unreadable => "the position can't be read"
    :illegal_position(flaw) => "illegal position: {flaw.message}"
    :illegal_move(move) => "illegal move {move}"
  }
}

// What a `position` command comes to.
pub type Reading = accepted(Position) | refused(Refusal)

pub fn Reading.position(self) -> Position? {
  if self is :accepted(position) { position } else { none }
}

// Reads the words that follow `position`.
pub fn parse(words: [Str]) -> Reading {
  start_size = words.find("moves") else words.size
  start = parse_start(words[..start_size]) else return :refused(:unreadable)
  moves = words[min(start_size + 1, words.size)..].map(move => Text(move))
  if not moves.all(move => is_move_or_pass(move)) { return :refused(:unreadable) }
  play(start, moves)
}

fn play(start: Start, moves: [Text]) -> Reading {
  // A refusal gives the first flaw, or else the first illegal move. Nothing else is refused.
  claim if result is :refused(why) {
    match why {
      :illegal_position(flaw) => start.board.flaw() == flaw
      :illegal_move(move) => start.board.flaw() is none and any at in 0..moves.size {
        moves[at] == move
          and reached(start.board, moves[..at]) is not none
          and reached(start.board, moves[..at + 1]) is none
      }
      :unreadable => false
    }
  }

  // What the engine is given leads to the same board as what the client gave. With no pass, it's
  // just what the client gave.
  claim if result is :accepted(position) {
    start.board.flaw() is none
      and reached(start.board, moves) == position.end
      and (moves.has(pass) or (position.start == start and position.moves == moves))
  }

  if start.board.flaw() is some(flaw) { return :refused(:illegal_position(flaw)) }
  var position = Position { start, moves: [], end: start.board }
  for at, move in moves {
    invariant reached(start.board, moves[..at]) == position.end
    invariant moves[..at].has(pass) or (position.start == start and position.moves == moves[..at])

    if not position.add(move) { return :refused(:illegal_move(move)) }
  }

  :accepted(position)
}

// Returns false if the move or pass is illegal.
fn Position.add(edit self, move: Str) -> Bool {
  if move == pass {
    @end = @end.after_pass() else return false
    @start = Start { text: "fen {notation.board_text(@end)} 0 1", board: @end }
    @moves.clear()
  } else {
    @end = after_move(@end, move) else return false
    @moves.push(move)
  }

  true
}

fn after_move(before: Board, move: Str) -> Board? { before.after(try notation.parse_move(move)) }

// A problem's FEN often has no move counters. Some engines need them, so they're filled in.
fn parse_start(words: [Str]) -> Start? {
  text: Text = match words {
    ["startpos"] => return game_start
    ["fen", _, _, _, _] => "{words.join(" ")} 0 1"
    ["fen", _, _, _, _, halfmoves, number] if is_counter(halfmoves) and is_counter(number) =>
      words.join(" ")
    else => return none
  }

  Start { text, board: try notation.parse_board(words[1..5]) }
}

fn is_counter(digits: Str) -> Bool { digits.parse_digits(10) is some(n) and n <= u16.max_value() }
