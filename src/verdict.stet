// What one try of a solve shows about its move.
import ./failure { Failure }
import ./notation { is_move_or_pass }

pub type Score = mate(Int) | cp | unreadable

// What one `info` line says of the move that's being tried.
pub type Report =
  | exact(Score, pv: Text)    // The pv is moves with spaces between them.
  | lower_bound(length: Int)  // It mates in this many or fewer.

// Returns none if the line doesn't count. It has to give the engine's best line an exact score, or
// a lower bound that's a mate.
pub fn read_report(line: Str) -> Report? {
  words = try best_line_words(line)
  score = read_score(try words_after(words, "score"))
  if words.any(word => word is "lowerbound" | "upperbound") {
    :mate(length) = score else return none
    return if length >= 1 and words.has("lowerbound") { :lower_bound(length) } else { none }
  }

  pv = words_after(words, "pv") else []
  pv_size = pv.find_where(word => not is_move_or_pass(word)) else pv.size
  :exact(score, pv[..pv_size].join(" "))
}

// Returns the words before any `string`, or none if they're about another `multipv`.
fn best_line_words(line: Str) -> List<Str>? {
  var words = line.words().list()
  if words.find("string") is some(at) { words.truncate(at) }
  for at, word in words {
    if word == "multipv" and words.get(at + 1)?.to_int() != 1 { return none }
  }

  words
}

fn words_after(words: [Str], name: Str) -> [Str]? { words[(try words.find(name)) + 1..] }

fn read_score(words: [Str]) -> Score {
  match words {
    ["mate", number, ..] if number.to_int() is some(length) => :mate(length)
    ["cp", number, ..] if number.to_int() is not none => :cp
    else => :unreadable
  }
}

// What a try's reports add up to.
pub type Evidence {
  pub readonly score: Score? = none,  // the last exact one
  pub readonly pv: Text = "",         // that came with it
  pub readonly bound: Int? = none,    // the shortest mate that a lower bound has shown since
}

pub fn Evidence.new() -> Evidence { Evidence {} }

pub spec fn Evidence.is_empty(self) -> Bool { @score is none and @pv.is_empty() and @bound is none }

pub fn Evidence.add(edit self, take report: Report) {
  match take report {
    :exact(score, pv) => self = Evidence { score, pv }
    :lower_bound(length) => @bound = min(@bound else length, length)
  }
}

// Whether a bound has shown a mate in `goal` or fewer, which is better than the score.
fn Evidence.is_outdated(self, goal: Int) -> Bool {
  bound = @bound else return false
  bound <= goal and not (@score is some(:mate(length)) and 1 <= length <= bound)
}

pub type Finding = key(length: Int) | no_mate | undecided(Doubt)

// Why a move is undecided: its try ran to the end and settled nothing, or didn't get that far.
pub type Doubt = no_verdict | cut_short(Failure)

// It has no pv. A solve keeps all of its verdicts, and each pv may be as long as an engine's line.
pub data Verdict { move: Text, finding: Finding }

// Judges a try in a mate in `goal`, by its evidence and its `bestmove` line.
pub fn judge(move: Str, goal: Int, evidence: Evidence, bestmove: Str) -> Verdict {
  claim result.move == move

  // A move is decided just if the engine scored it and then chose it, and no bound has bettered
  // that score with a mate in `goal` or fewer.
  claim (result.finding is not :undecided(_))
    == (evidence.score is some(:mate(_) | :cp)
      and bestmove.words().get(1) == move
      and if evidence.bound is some(bound) and bound <= goal {
        evidence.score is some(:mate(length)) and 1 <= length <= bound
      })

  // Then it's a key just if it mates in 1 to `goal`.
  claim if result.finding is :key(length) {
    evidence.score == :mate(length) and 1 <= length <= goal
  }

  claim if result.finding is :no_mate and evidence.score is some(:mate(length)) {
    length < 1 or length > goal
  }

  // No verdict denies a mate that a bound has shown, or makes it longer.
  claim if evidence.bound is some(bound) and bound <= goal {
    result.finding is :undecided(_) or (result.finding is :key(length) and length <= bound)
  }

  is_decided = evidence.score is some(:mate(_) | :cp)
    and not evidence.is_outdated(goal)
    and bestmove.words().get(1) == move
  finding: Finding = match evidence.score {
    _ if not is_decided => :undecided(:no_verdict)
    some(:mate(length)) if 1 <= length <= goal => :key(length)
    else => :no_mate
  }

  Verdict { move, finding }
}

// `pv` is that of the try's last exact score, and is only shown if the move is decided.
pub fn Verdict.line(self, pv: Str) -> Text {
  ending = if pv.is_empty() { "" } else { " pv {pv}" }
  match @finding {
    :key(length) => "info string key {@move} mate {length}{ending}"
    :no_mate => "info string no mate {@move}{ending}"
    :undecided(:no_verdict) => "info string undecided {@move}: the engine gave no verdict"
    :undecided(:cut_short(why)) => "info string undecided {@move}: {why.message}"
  }
}
