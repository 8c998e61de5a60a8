// A client's latest `go`, from when it's judged until it has had its `bestmove`. Each change may
// have news for the client, so each takes its outbox. The claims that tie a job to the client's
// commands are in client.stet.
import ./failure { Failure }
import ./limits { Limits }
import ./outbox { Outbox }
import ./position { Position, Refusal }
import ./reply { Reply }
import ./search { Search, Ticket }
import ./solve { Solve }
import ./verdict { Verdict }

pub const max_outbox_size = 1 << 20  // A client that falls further behind loses its search.

pub type Job =
  | idle  // No bestmove is owed.
  | plain(Search)
  | stopped(Search)  // by its client, which still gets the engine's last lines
  | solving(Solve)

// Returns the search that the client is waiting for. In a solve, that's the current try.
pub fn Job.search(self) -> Search? {
  match self {
    :idle => none
    :plain(search) | :stopped(search) => search
    :solving(solve) => solve.current_try()
  }
}

// Returns that search's ticket, without copying its position.
pub fn Job.ticket(self) -> Ticket? {
  claim result == @search()?.ticket

  match self {
    :idle => none
    :plain(search) | :stopped(search) => search.ticket
    :solving(solve) => solve.current_ticket()
  }
}

// Returns the limits of the go, as the client gave them.
pub fn Job.limits(self) -> read Limits? {
  match self {
    :idle => none
    :plain(search) | :stopped(search) => search.limits
    :solving(solve) => solve.limits
  }
}

// Whether the outbox's next bestmove is this job's, so that it may add to it.
spec fn Job.is_due_in(self, outbox: Outbox) -> Bool {
  match self {
    :idle => true
    :plain(search) | :stopped(search) => outbox.is_due(search.ticket)
    :solving(solve) => outbox.is_due(solve.ticket)
  }
}

// Takes on a go, or else refuses it. `set` is the client's position, and `asked` the go's limits.
pub fn Job.start(edit self, ticket: Ticket, set: Position?, asked: Limits?, edit outbox: Outbox) {
  proved require self is :idle and outbox.is_due(ticket) and ticket.move is none

  position = set else return outbox.add(:failure(ticket, Failure.no_position.message))
  limits = asked else return outbox.add(:failure(ticket, Failure.bad_limits.message))
  if limits.first_moves.first_where(move => not position.allows(move)) is some(move) {
    return outbox.add(:failure(ticket, Refusal.illegal_move(move).message()))
  }

  if limits.goal is some(goal) {
    self = :solving(Solve.new(ticket, position, limits, goal))
    @end_if_solved(edit outbox)
  } else {
    self = :plain(Search.new(ticket, position, limits))
  }
}

// `running` is the search that the engine is in the middle of. Only that one outlasts a stop, and
// not if it's a try.
pub fn Job.stop(edit self, running: Ticket?, edit outbox: Outbox) {
  proved require @is_due_in(outbox)

  match replace(edit self, :idle) {
    :idle => {}
    :plain(search) | :stopped(search) => if search.ticket == running {
      self = :stopped(search)
    } else {
      outbox.add(:failure(search.ticket, Failure.stopped_early.message))
    }
    :solving(solve) => outbox.add(:outcome(solve))
  }
}

pub fn Job.end_with(edit self, why: Failure, edit outbox: Outbox) {
  proved require @is_due_in(outbox)

  if @ticket() is some(ticket) { outbox.add(:failure(ticket, why.message)) }
  self = :idle
}

// The search has had its time. It fails, but a solve only loses its current try. If that's a move's
// first, and has to make way for others, the move is tried again.
pub fn Job.cut_short(edit self, why: Failure, edit outbox: Outbox) {
  proved require @is_due_in(outbox)

  match self {
    :solving(solve) if why is :turn_over and not solve.is_retry => @end_try(none, edit outbox)
    :solving(solve) => @end_try(solve.give_up(why), edit outbox)
    else => @end_with(why, edit outbox)
  }
}

// Takes in a line of the job's search, which has this ticket. A solve keeps its lines, and gives a
// verdict instead. It only passes on the remarks about its first move, since an engine repeats
// itself.
pub fn Job.hear(edit self, ticket: Ticket, reply: Reply, edit outbox: Outbox) {
  proved require @ticket() == ticket and @is_due_in(outbox)

  if reply is :info(_) and @end_if_behind(edit outbox) { return }
  match reply {
    :info(line) if edit self is :solving(solve) => {
      solve.hear(line)
      if solve.verdicts.is_empty() and reply.remark() is some(words) {
        outbox.add(:remark(ticket, words))
      }
    }
    :info(line) => outbox.add(:info(ticket, line))
    :bestmove(line) if self is :solving(solve) => @end_try(solve.judge(line), edit outbox)
    :bestmove(line) => {
      outbox.add(:bestmove(ticket, line))
      self = :idle
    }
    :name(_) | :author(_) | :uciok | :readyok => {}
  }
}

// Moves a solve on to its next try. With no verdict, that's the same move's second.
fn Job.end_try(edit self, verdict: Verdict?, edit outbox: Outbox) {
  proved require self is :solving(going) and (verdict is not none or not going.is_retry)
  proved require @is_due_in(outbox)

  if @end_if_behind(edit outbox) { return }
  :solving(solve) = edit self else panic("only a solve has tries")
  if verdict is some(given) {
    outbox.add(:verdict(solve.ticket, given, solve.evidence.pv))
    solve.record(given.finding)
    @end_if_solved(edit outbox)
  } else {
    outbox.add(:retrying(solve.ticket, solve.current_move()))
    solve.retry()
  }
}

// A solve with no move left to try ends with its result.
fn Job.end_if_solved(edit self, edit outbox: Outbox) {
  proved require @is_due_in(outbox)
  claim if old self is :solving(ended) and self is :idle {
    outbox.history == old outbox.history + [:outcome(ended)]
  }

  if @ticket() is none and replace(edit self, :idle) is :solving(solve) {
    outbox.add(:outcome(solve))
  }
}

// Returns whether the client has fallen too far behind, and so has lost the job. Ask before each
// line that more could follow. A search's bestmove or failure is its last, and is always queued.
fn Job.end_if_behind(edit self, edit outbox: Outbox) -> Bool {
  proved require @is_due_in(outbox)

  is_behind = outbox.size > max_outbox_size
  if is_behind { @end_with(:fell_behind, edit outbox) }
  is_behind
}
