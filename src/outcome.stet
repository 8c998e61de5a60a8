// What a solve's verdicts add up to.
import ./position { Position }
import ./verdict { Finding }

pub data Tried { move: Text, finding: Finding }

pub type Outcome =
  | cooked(shortest_key: Text)
  | incomplete
  | no_solution
  | short(key: Text)
  | sound(key: Text)

spec fn key_count(tries: [Tried]) -> Int { tries.count(tried => tried.finding is :key(_)) }

// Whether every legal move was tried and decided.
pub spec fn covers_every_move(position: Position, tries: [Tried]) -> Bool {
  every move: Text {
    if position.allows(move) {
      any tried in tries { tried.move == move and tried.finding is :key(_) | :no_mate }
    }
  }
}

// Sums up the tries of a mate in `goal`. No move is in `tries` twice.
pub fn conclude(position: Position, goal: Int, tries: [Tried]) -> Outcome {
  claim match result {
    :cooked(_) => key_count(tries) >= 2
    :incomplete => key_count(tries) < 2 and not covers_every_move(position, tries)
    :no_solution => key_count(tries) == 0 and covers_every_move(position, tries)
    :short(_) | :sound(_) => key_count(tries) == 1 and covers_every_move(position, tries)
  }

  // The move that's given is a key, and none is shorter.
  claim if result is :cooked(key) | :short(key) | :sound(key) {
    any best in tries {
      best.move == key
        and best.finding is :key(length)
        and (result is :cooked(_) or (result is :short(_)) == (length < goal))
        and every other in tries {
          if other.finding is :key(rival) { length <= rival }
        }
    }
  }

  var keys = List<(Int, Text)>()
  for at, tried in tries {
    invariant keys.size == key_count(tries[..at])
    invariant every key in keys { tries[..at].has(Tried { move: key.1, finding: :key(key.0) }) }
    invariant every done in tries[..at] {
      if done.finding is :key(length) { keys.has((length, done.move)) }
    }

    if tried.finding is :key(length) { keys.push((length, tried.move)) }
  }

  if keys.size >= 2 and keys.min() is some((_, move)) { return :cooked(move) }
  if not position.legal_moves().all(move => is_decided(move, tries)) { return :incomplete }
  (length, key) = keys.first() else return :no_solution
  if length < goal { :short(key) } else { :sound(key) }
}

fn is_decided(move: Str, tries: [Tried]) -> Bool {
  tries.any(tried => tried.move == move and tried.finding is not :undecided(_))
}

pub fn Outcome.text(self) -> Text {
  (name, move): (Str, Str) = match self {
    :cooked(key) => ("cooked", key)
    :incomplete => ("incomplete", "0000")
    :no_solution => ("no solution", "(none)")
    :short(key) => ("short", key)
    :sound(key) => ("sound", key)
  }

  "info string result: {name}\nbestmove {move}\n"
}
