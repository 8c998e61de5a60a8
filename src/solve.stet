// One `go solve`, and how far it has got. Each of its tries is an ordinary search of one move.
import ./failure { Failure }
import ./limits { Limits }
import ./outcome { Outcome, Tried }
import ./position { Position }
import ./search { Search, Ticket }
import ./verdict { Finding, Report, Verdict }

pub type Solve {
  pub readonly ticket: Ticket,  // of the go as a whole
  pub readonly position: Position,
  pub readonly limits: Limits,
  pub readonly goal: Int,
  pub readonly moves: List<Text>,        // all that are to be tried
  pub readonly tries: List<Tried> = [],  // those that have ended
  pub readonly report: Report? = none,   // the latest from the current try
}

pub fn Solve.new(ticket: Ticket, position: Position, limits: Limits, goal: Int) -> Solve {
  var moves = if limits.first_moves.is_empty() {
    position.legal_moves()
  } else {
    limits.first_moves
  }

  moves.sort()
  moves.dedup()
  Solve { ticket, position, limits, goal, moves }
}

// Returns none once every move has been tried.
pub fn Solve.current_try(self) -> Search? {
  move = try @moves.get(@tries.size)
  Search.new(Ticket { ..@ticket, move }, @position, @limits.for_try(move))
}

fn Solve.current_move(self) -> Str { @moves.get(@tries.size) else panic("a try is under way") }

// Takes in an `info` line of the current try.
pub fn Solve.hear(edit self, line: Str) {
  if verdict.read_report(line) is some(report) { @report = report }
}

// Returns the verdict on the current try, which has ended with this line.
pub fn Solve.judge(self, bestmove: Str) -> Verdict {
  verdict.judge(@current_move(), @goal, @report, bestmove)
}

// Returns the verdict on the current try if it's cut short, whatever the engine has said.
pub fn Solve.give_up(self, why: Failure) -> Verdict {
  Verdict { move: @current_move(), finding: :undecided(why) }
}

// Ends the current try.
pub fn Solve.record(edit self, finding: Finding) {
  @tries.push(Tried { move: @current_move(), finding })
  @report = none
}

pub fn Solve.outcome(self) -> Outcome { outcome.conclude(@position, @goal, @tries) }
