// What a solve's verdicts add up to.
import ./position { Position }
import ./verdict { Verdict }

pub type Outcome =
  | cooked(shortest_key: Text)
  | incomplete
  | no_solution
  | short(key: Text)
  | sound(key: Text)

spec fn key_count(verdicts: [Verdict]) -> Int {
  verdicts.count(verdict => verdict.finding is :key(_))
}

// Whether every legal move was tried and decided.
pub spec fn covers_every_move(position: Position, verdicts: [Verdict]) -> Bool {
  every move: Text {
    if position.allows(move) {
      any verdict in verdicts {
        verdict.move == move and verdict.finding is :key(_) | :no_mate
      }
    }
  }
}

// Sums up the verdicts on a mate in `goal`. No move is in `verdicts` twice.
pub fn conclude(position: Position, goal: Int, verdicts: [Verdict]) -> Outcome {
  claim match result {
    :cooked(_) => key_count(verdicts) >= 2
    :incomplete => key_count(verdicts) < 2 and not covers_every_move(position, verdicts)
    :no_solution => key_count(verdicts) == 0 and covers_every_move(position, verdicts)
    :short(_) | :sound(_) => key_count(verdicts) == 1 and covers_every_move(position, verdicts)
  }

  // The move that's given is a key, and none is shorter.
  claim if result is :cooked(key) | :short(key) | :sound(key) {
    any best in verdicts {
      best.move == key
        and best.finding is :key(length)
        and (result is :cooked(_) or (result is :short(_)) == (length < goal))
        and every other in verdicts {
          if other.finding is :key(rival) { length <= rival }
        }
    }
  }

  var keys = List<(Int, Text)>()
  for at, verdict in verdicts {
    invariant keys.size == key_count(verdicts[..at])
    invariant every key in keys {
      verdicts[..at].has(Verdict { move: key.1, finding: :key(key.0) })
    }

    invariant every done in verdicts[..at] {
      if done.finding is :key(length) { keys.has((length, done.move)) }
    }

    if verdict.finding is :key(length) { keys.push((length, verdict.move)) }
  }

  if keys.size >= 2 and keys.min() is some((_, move)) { return :cooked(move) }
  if not position.legal_moves().all(move => is_decided(move, verdicts)) { return :incomplete }
  (length, key) = keys.first() else return :no_solution
  if length < goal { :short(key) } else { :sound(key) }
}

fn is_decided(move: Str, verdicts: [Verdict]) -> Bool {
  verdicts.any(verdict => verdict.move == move and verdict.finding is not :undecided(_))
}

pub fn Outcome.text(self) -> Text {
  (name, move): (Str, Str) = match self {
    :cooked(key) => ("cooked", key)
    :incomplete => ("incomplete", "0000")
    :no_solution => ("no solution", "(none)")
    :short(key) => ("short", key)
    :sound(key) => ("sound", key)
  }

  "info string result: {name}\nbestmove {move}\n"
}
