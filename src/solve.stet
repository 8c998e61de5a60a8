// One `go solve`, and how far it has got. Each of its tries is an ordinary search of one move.
import ./failure { Failure }
import ./limits { Limits }
import ./outcome { Outcome, covers_every_move }
import ./position { Position }
import ./search { Search, Ticket, is_part_of_go }
import ./verdict { Evidence, Finding, Verdict }

pub type Solve {
  pub readonly ticket: Ticket,  // of the go as a whole
  pub readonly position: Position,
  pub readonly limits: Limits,
  pub readonly goal: Int,
  pub readonly moves: List<Text>,                    // all that are to be tried
  pub readonly verdicts: List<Verdict> = [],         // on the first so many of those
  pub readonly is_retry: Bool = false,               // whether the current try is its move's second
  pub readonly evidence: Evidence = Evidence.new(),  // from the current try
}
  claim @limits.goal == @goal
  claim every move in @limits.first_moves { @position.allows(move) }

  // Its moves are legal and asked for, and get one verdict each in alphabetical order.
  claim every move in @moves { is_part_of_go(move, @position, @limits) }
  claim every at in 1..@moves.size { @moves[at - 1] < @moves[at] }
  claim @verdicts.size <= @moves.size and every at, given in @verdicts { given.move == @moves[at] }

  // Only `hear` gives a try evidence, and none outlasts its try.
  claim every method except [hear] { @evidence.is_empty() or identical(self, old self) }

// Whether this search is the solve's current try.
pub spec fn Solve.is_on(self, search: Search) -> Bool {
  search.ticket.client == @ticket.client
    and search.ticket.number == @ticket.number
    and @verdicts.size < @moves.size
    and search.ticket.move == @moves[@verdicts.size]
    and search.ticket.is_retry == @is_retry
    and search.position == @position
    and search.limits == @limits
}

pub fn Solve.new(ticket: Ticket, position: Position, limits: Limits, goal: Int) -> Solve {
  proved require limits.goal == goal
  proved require every move in limits.first_moves { position.allows(move) }
  claim result.verdicts.is_empty() and result.evidence.is_empty() and not result.is_retry

  // No move that's asked for is left out.
  claim every move: Text {
    if is_part_of_go(move, position, limits) { result.moves.has(move) }
  }

  var moves = if limits.first_moves.is_empty() {
    position.legal_moves()
  } else {
    limits.first_moves
  }

  moves.sort()
  moves.dedup()
  Solve { ticket, position, limits, goal, moves }
}

// Returns none once every move has been tried.
pub fn Solve.current_try(self) -> Search? {
  claim if result is some(search) { @is_on(search) } else { @verdicts.size == @moves.size }

  Search.new(try @current_ticket(), @position, @limits)
}

pub fn Solve.current_ticket(self) -> Ticket? {
  move = try @moves.get(@verdicts.size)
  Ticket { ..@ticket, move, is_retry: @is_retry }
}

pub fn Solve.current_move(self) -> Str {
  @moves.get(@verdicts.size) else panic("a try is under way")
}

// Takes in an `info` line of the current try.
pub fn Solve.hear(edit self, line: Str) {
  claim identical(self, Solve { ..old self, evidence: @evidence })

  // Only an exact score sets a bound aside. Until then, the shortest is kept.
  claim match verdict.read_report(line) {
    some(:exact(score, pv)) =>
      @evidence.score == score and @evidence.pv == pv and @evidence.bound is none
    some(:lower_bound(shown)) => @evidence.score == old @evidence.score
      and @evidence.bound is some(kept)
      and (kept == shown or kept == old @evidence.bound)
      and kept <= shown
      and if old @evidence.bound is some(earlier) { kept <= earlier }
    none => @evidence == old @evidence
  }

  if verdict.read_report(line) is some(report) { @evidence.add(report) }
}

// Returns the verdict on the current try, which has ended with this line.
pub fn Solve.judge(self, bestmove: Str) -> Verdict {
  verdict.judge(@current_move(), @goal, @evidence, bestmove)
}

// Returns the verdict on the current try if it's cut short, whatever the engine has said.
pub fn Solve.give_up(self, why: Failure) -> Verdict {
  Verdict { move: @current_move(), finding: :undecided(:cut_short(why)) }
}

// Sets the current try aside, so that its move is tried afresh.
pub fn Solve.retry(edit self) {
  proved require not @is_retry
  claim identical(self, Solve { ..old self, is_retry: true, evidence: Evidence.new() })

  @is_retry = true
  @evidence = Evidence.new()
}

// Ends the current try.
pub fn Solve.record(edit self, finding: Finding) {
  claim @has_recorded(old self, finding)

  @verdicts.push(Verdict { move: @current_move(), finding })
  @is_retry = false
  @evidence = Evidence.new()
}

pub spec fn Solve.has_recorded(self, was: Solve, finding: Finding) -> Bool {
  @verdicts.size == was.verdicts.size + 1
    and was.verdicts.is_prefix_of(@verdicts)
    and @verdicts.last()?.finding == finding
    and not @is_retry
}

pub fn Solve.outcome(self) -> Outcome {
  claim if result is :sound(_) | :short(_) | :no_solution {
    covers_every_move(@position, @verdicts)
  }

  outcome.conclude(@position, @goal, @verdicts)
}
