// What a solve's verdicts add up to.
import ./position { Position }
import ./verdict { Finding }

pub data Tried { move: Text, finding: Finding }

pub type Outcome =
  | cooked(shortest_key: Text)
  | incomplete
  | no_solution
  | short(key: Text)
  | sound(key: Text)

// Sums up the tries of a mate in `goal`. No move is in `tries` twice.
pub fn conclude(position: Position, goal: Int, tries: [Tried]) -> Outcome {
  var keys = List<(Int, Text)>()
  for tried in tries {
    if tried.finding is :key(length) { keys.push((length, tried.move)) }
  }

  if keys.size >= 2 and keys.min() is some((_, move)) { return :cooked(move) }
  if not position.legal_moves().all(move => is_decided(move, tries)) { return :incomplete }
  (length, key) = keys.first() else return :no_solution
  if length < goal { :short(key) } else { :sound(key) }
}

fn is_decided(move: Str, tries: [Tried]) -> Bool {
  tries.any(tried => tried.move == move and tried.finding is not :undecided(_))
}

pub fn Outcome.text(self) -> Text {
  (name, move): (Str, Str) = match self {
    :cooked(key) => ("cooked", key)
    :incomplete => ("incomplete", "0000")
    :no_solution => ("no solution", "(none)")
    :short(key) => ("short", key)
    :sound(key) => ("sound", key)
  }

  "info string result: {name}\nbestmove {move}\n"
}
