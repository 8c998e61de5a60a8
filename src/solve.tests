// Holds a solve against drawn lines from its tries. The checks look at what each line was drawn to
// mean, and never parse it.
import ./command
import ./search { ClientId }

type Length = Int where -1 <= it <= 4
type Goal = Int where 1 <= it <= 3

type Line =
  | exact(Said)
  | lower(Said)
  | upper(Said)
  | rival(Said, is_lower: Bool)   // of another multipv
  | quoted(Said, is_lower: Bool)  // after `string`

type Said = mate(Length) | cp

fn Said.words(self, is_lower: Bool = false) -> Text {
  amount = if self is :mate(length) { "mate {length}" } else { "cp 2" }
  "score {amount}{if is_lower { " lowerbound" } else { "" }}"
}

fn Line.text(self) -> Text {
  match self {
    :exact(score) => "info multipv 1 {score.words()}"
    :lower(score) => "info {score.words(true)} nodes 9"
    :upper(score) => "info {score.words()} upperbound"
    :rival(score, is_lower) => "info {score.words(is_lower)} multipv 2"
    :quoted(score, is_lower) => "info depth 3 string {score.words(is_lower)}"
  }
}

fn Said.is_mate_within(self, most: Int) -> Bool { self is :mate(length) and 1 <= length <= most }

// Runs a solve of a position with two legal moves, whose tries send these lines.
fn solved(goal: Goal, first: [Line], second: [Line]) -> Solve {
  :position(:accepted(position)) =
    command.parse("position fen 1r5k/8/8/8/8/8/P7/K7 w - -") else panic("it's legal")
  :go(some(limits)) = command.parse("go solve mate {goal}") else panic("it's readable")
  var solve = Solve.new(Ticket { client: ClientId(1), number: 1 }, position, limits, goal)
  for (move, lines) in [("a2a3", first), ("a2a4", second)] {
    for line in lines { solve.hear(line.text()) }
    solve.record(solve.judge("bestmove {move}").finding)
  }

  solve
}

// The finding that README.md gives for a try with these lines.
fn expected_finding(goal: Goal, lines: [Line]) -> Finding {
  at = lines.find_last_where(line => line is :exact(_)) else return :undecided(:no_verdict)
  :exact(score) = lines[at] else panic("it was just found")
  for line in lines[at + 1..] {
    if line is :lower(:mate(bound)) and 1 <= bound <= goal and not score.is_mate_within(bound) {
      return :undecided(:no_verdict)
    }
  }

  if score is :mate(length) and 1 <= length <= goal { :key(length) } else { :no_mate }
}

test "each try is judged by its own last exact score, and the lower bounds after it" (
  goal: Goal,
  first: List<Line>,
  second: List<Line>,
) {
  expect solved(goal, first, second).verdicts.map(given => given.finding)
    == [expected_finding(goal, first), expected_finding(goal, second)]
}

// Whether the last score that's exact or a lower bound shows a mate in `most` or fewer.
fn ends_on_mate(lines: [Line], most: Int) -> Bool {
  lines.last_where(line => line is :exact(_) | :lower(_)) is some(:exact(score) | :lower(score))
    and score.is_mate_within(most)
}

test "a problem isn't sound if a try ended on a cook or a shorter mate" (
  goal: Goal,
  more: List<Line>,
) {
  // It would be sound without the further lines, which go to either try.
  var key: List<Line> = [:exact(:mate(goal))], other: List<Line> = [:exact(:cp)]
  if each(true, false) { key.extend(more) } else { other.extend(more) }
  if solved(goal, key, other).outcome() is :sound(move) {
    expect move == "a2a3"
    expect not ends_on_mate(other, goal) and not ends_on_mate(key, goal - 1)
  }
}
