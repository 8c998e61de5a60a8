// What one try of a solve shows about its move.
import ./failure { Failure }
import ./notation { is_move_or_pass }

pub type Score = mate(Int) | cp | unreadable

// What an `info` line says of the move that's being tried. `pv` is moves with spaces between them.
pub data Report { score: Score, pv: Text }

// Returns none if the line doesn't count, since it has no exact score for the engine's best line.
pub fn read_report(line: Str) -> Report? {
  all_words = line.words().list()
  words = all_words[..all_words.find("string") else all_words.size]
  score = try words_after(words, "score")
  for at, word in words {
    if word is "lowerbound" | "upperbound" { return none }
    if word == "multipv" and words.get(at + 1)?.to_int() != 1 { return none }
  }

  pv = words_after(words, "pv") else []
  pv_size = pv.find_where(word => not is_move_or_pass(word)) else pv.size
  Report { score: read_score(score), pv: pv[..pv_size].join(" ") }
}

fn words_after(words: [Str], name: Str) -> [Str]? { words[(try words.find(name)) + 1..] }

fn read_score(words: [Str]) -> Score {
  match words {
    ["mate", number, ..] if number.to_int() is some(length) => :mate(length)
    ["cp", number, ..] if number.to_int() is not none => :cp
    else => :unreadable
  }
}

pub type Finding = key(length: Int) | no_mate | undecided(Failure)

pub data Verdict { move: Text, finding: Finding, pv: Text = "" }

// Judges a try in a mate in `goal`, by its last report and its `bestmove` line.
pub fn judge(move: Str, goal: Int, last: Report?, bestmove: Str) -> Verdict {
  claim result.move == move

  // A move is decided just if the engine scored it and then chose it.
  claim (result.finding is not :undecided(_))
    == (last?.score is some(:mate(_) | :cp) and bestmove.words().get(1) == move)

  // Then it's a key just if it mates in 1 to `goal`.
  claim if result.finding is :key(length) { last?.score == :mate(length) and 1 <= length <= goal }
  claim if result.finding is :no_mate and last?.score is some(:mate(length)) {
    length < 1 or length > goal
  }

  if last is some(report) and report.score is not :unreadable and bestmove.words().get(1) == move {
    finding: Finding = match report.score {
      :mate(length) if 1 <= length <= goal => :key(length)
      else => :no_mate
    }

    return Verdict { move, finding, pv: report.pv }
  }

  Verdict { move, finding: :undecided(:no_verdict) }
}

pub fn Verdict.line(self) -> Text {
  pv = if @pv.is_empty() { "" } else { " pv {@pv}" }
  match @finding {
    :key(length) => "info string key {@move} mate {length}{pv}"
    :no_mate => "info string no mate {@move}{pv}"
    :undecided(why) => "info string undecided {@move}: {why.message}"
  }
}
