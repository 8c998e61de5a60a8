// What a search is asked to do: the words that follow UCI's `go`.
import ./notation { is_move_or_pass }

// Each of these takes a number. Engines keep most of them in 32 bits, where a larger one would
// become some other limit. A clock may have run out.
table Limit | lowest: Int | highest: Int {
  mate      | 1           | (1 << 31) - 1
  depth     | 1           | (1 << 31) - 1
  nodes     | 1           | Int.max_value()
  movetime  | 1           | (1 << 31) - 1
  wtime     | -(1 << 31)  | (1 << 31) - 1
  btime     | -(1 << 31)  | (1 << 31) - 1
  winc      | 0           | (1 << 31) - 1
  binc      | 0           | (1 << 31) - 1
  movestogo | 0           | (1 << 31) - 1
}

pub type Limits {
  numbers: List<(Limit, Int)> = [],
  is_infinite: Bool = false,
  pub readonly first_moves: List<Text> = [],
  pub readonly goal: Int? = none,  // the N of a solve's `mate N`, or none for a plain search
}

const max_quick_movetime = 1000

// Returns whether a `go` with these limits goes ahead in the queue.
pub fn Limits.is_quick(self) -> Bool {
  claim result
    == (not @is_infinite
      and @goal is none
      and @numbers.any(((limit, _)) => limit is :movetime)
      and not @numbers.any(((limit, number)) => limit is :movetime and number > 1000))

  if @is_infinite or @goal is not none { return false }
  movetimes = @numbers.filter(((limit, _)) => limit is :movetime)
  not movetimes.is_empty() and movetimes.all(((_, time)) => time <= max_quick_movetime)
}

// Returns the limits for a solve's try of this move.
pub fn Limits.for_try(self, move: Str) -> Limits {
  claim result.numbers == @numbers

  Limits { numbers: @numbers, first_moves: [move] }
}

// Returns the whole `go` command. Some engines take all that follows `searchmoves` for moves, so
// that comes last.
pub fn Limits.command(self) -> Text {
  var line = "go"
  for (limit, number) in @numbers { line.add(" {limit.name} {number}") }
  if @is_infinite { line.add(" infinite") }
  if not @first_moves.is_empty() { line.add(" searchmoves {@first_moves.join(" ")}") }
  line
}

// Reads the words that follow `go`. An unknown word is refused, since an engine would either skip
// it and answer some other question, or, as with `perft`, never send a bestmove.
pub fn parse(words: [Str]) -> Limits? {
  var limits = Limits {}, rest = words
  while rest.first() is some(word) {
    rest = rest[1..]
    match word {
      "infinite" => limits.is_infinite = true
      "solve" => {}
      "searchmoves" => {
        count = rest.find_where(move => not is_move_or_pass(move)) else rest.size
        if count == 0 { return none }
        for move in rest[..count] { limits.first_moves.push(move) }
        rest = rest[count..]
      }
      else => {
        limit = try Limit.from_name(word)
        number = try (try rest.first()).to_int()
        if not limit.lowest <= number <= limit.highest { return none }
        limits.numbers.push((limit, number))
        rest = rest[1..]
      }
    }
  }

  if words.has("solve") { limits.goal = try limits.solve_goal() }
  limits
}

// Returns none if a solve can't have these limits.
fn Limits.solve_goal(self) -> Int? {
  is_allowed = @numbers.all(((limit, _)) => limit is :mate | :depth | :nodes | :movetime)
  if @is_infinite or not is_allowed { return none }
  [(_, goal)] = @numbers.filter(((limit, _)) => limit is :mate) else return none
  goal
}
