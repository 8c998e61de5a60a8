// One client's side of the bridge. To the client, it looks like an engine of its own.
import shared_state { Visitor }
import ./command { Command }
import ./failure { Failure }
import ./outbox { Message, Outbox, bestmove_count }
import ./position { Position, Refusal }
import ./reply { Reply }
import ./search { ClientId, Search, Ticket }
import ./solve { Solve }
import ./transcript { asks_for, go_count, has_moved_on, has_stopped, position_after }
import ./verdict { Verdict }

pub const max_outbox_size = 1 << 20  // A client that falls further behind loses its search.

// The commands that can't be answered until it's known whether the engine is there.
pub type Question = uci | isready

pub type Client {
  outbox: Outbox,
  position: Position? = none,
  go_count: Int = 0,
  pub readonly search: Search? = none,  // the one that's still owed a bestmove
  pub readonly solve: Solve? = none,    // if `search` is its current try
  stopped_number: Int? = none,          // of the latest search that it asked to stop
  pub readonly question: Question? = none,
  pub readonly commands: ProofOnly<List<Command>> = proof_only([]),  // all that it has sent
}
  // The record sums up the commands so far.
  claim @go_count == go_count(@commands) and @position == position_after(@commands)
  claim if @stopped_number is some(number) { number <= @go_count }
  claim if @search is not none { (@stopped_number == @go_count) == has_stopped(@commands) }

  // Each go has had exactly one bestmove, apart from the one that's being waited for.
  claim bestmove_count(@outbox.history) == @go_count - if @search is none { 0 } else { 1 }

  // That's always the latest go, and no other position has been set since.
  claim if @search is some(search) {
    search.ticket.client == @outbox.owner
      and search.ticket.number == @go_count
      and (@position is none or @position == search.position)
  }

  // It's just what that go asked for, and the client hasn't abandoned it.
  claim if @search is some(search) { asks_for(@commands, search) and not has_moved_on(@commands) }

  // A solve is always on its current try, and doesn't outlast a stop.
  claim if @solve is some(solve) {
    @search is some(search) and solve.is_on(search) and not has_stopped(@commands)
  } else {
    @search?.ticket.move is none
  }

  // Only a command adds to `commands`, or starts a search that isn't a solve's next try.
  claim every method except [obey] {
    @commands == old @commands
      and (@search is none or @search == old @search or @has_gone_on(old self))
  }

  // A solve only learns of the engine's lines through `relay`, and so from its current try.
  claim every method except [relay] {
    if @solve is some(solve) { solve.evidence.is_empty() or @solve == old @solve }
  }

  // What it has been told stays told.
  claim every method { (old self).told().is_prefix_of(@told()) }

  // So a search that has ended or been abandoned is never waited for again.
  claim every method {
    @go_count >= old @go_count
      and (@search is none
        or @search == old @search
        or @go_count > old @go_count
        or @has_gone_on(old self))
  }

// Whether the client is on the same solve as it was, and one try further. That's the next move's
// first try, or the same move's second, so no move has a third.
pub spec fn Client.has_gone_on(self, was: Client) -> Bool {
  @solve is some(now)
    and was.solve is some(before)
    and now.ticket == before.ticket
    and now.moves == before.moves
    and (if now.is_retry {
      now.verdicts == before.verdicts and not before.is_retry
    } else {
      now.verdicts.size == before.verdicts.size + 1
    })
    and @search?.ticket != was.search?.ticket
}

pub fn Client.new(id: ClientId) -> Client { Client { outbox: Outbox.new(id) } }

pub spec fn Client.id(self) -> ClientId { @outbox.owner }

pub spec fn Client.told(self) -> [Message] { @outbox.history }

pub fn Client.visit_tables(edit self, edit visitor: Visitor) { @outbox.visit_tables(edit visitor) }

pub fn Client.has_output(self) -> Bool { @outbox.size > 0 }

pub fn Client.take_output(edit self) -> Text { @outbox.take_text() }

pub fn Client.warn(edit self, message: Str) { @outbox.add(:warning(message)) }

// `identity` is the engine's `id` lines.
pub fn Client.answer_question(edit self, identity: [Text]) {
  claim @question is none and @search == old @search

  question = @question.take() else return
  match question {
    :uci => {
      for line in identity { @outbox.add(:id(line)) }
      @outbox.add(:uciok)
    }
    :isready => @outbox.add(:readyok)
  }
}

pub fn Client.awaits(self, ticket: Ticket) -> Bool { @search?.ticket == ticket }

pub fn Client.wants_more_of(self, ticket: Ticket) -> Bool {
  @awaits(ticket) and @stopped_number != ticket.number
}

// `running` is the search that the engine is in the middle of. If the client stops that one, it
// still gets the engine's bestmove.
pub fn Client.obey(edit self, command: Command, running: Ticket?) {
  claim @commands == old @commands + [command]

  // A go is only refused for want of a position or limits, or for an illegal move. A solve needs
  // no search if there's no move to try.
  claim if command is :go(limits) {
    (@search is not none)
      == (limits is some(asked)
        and old @position is some(position)
        and asked.first_moves.all(move => position.allows(move))
        and (asked.goal is none or not position.legal_moves().is_empty()))
  }

  // A search only outlasts a stop if it's running.
  claim if @search is some(search) {
    match command {
      :go(limits) => not has_stopped(@commands) and limits == search.limits
      :stop => has_stopped(@commands) and @search == old @search and running == search.ticket
      else => has_stopped(@commands) == has_stopped(old @commands) and @search == old @search
    }
  }

  // A stop ends a solve at once, with the verdicts so far.
  claim if command is :stop and old @solve is some(solve) {
    @search is none and @outbox.history == old @outbox.history + [:outcome(solve)]
  }

  // Only these commands can end a search.
  claim if command is not :ucinewgame | :position(_) | :go(_) | :stop { @search == old @search }

  if command is :ucinewgame | :position(_) | :go(_) { @fail_search(:abandoned) }
  if command is :stop and @solve is not none {
    end_solve(edit @solve, edit @outbox)
    @search = none
  }

  if command is :stop and @search?.ticket != running { @fail_search(:stopped_early) }

  @commands = proof_only(@commands + [command])
  match command {
    :uci => @question = :uci
    :isready => @question = :isready
    :position(reading) => {
      @position = reading.position()  // The old one goes even if this one is refused.
      if reading is :refused(why) { @outbox.add(:warning(why.message())) }
    }
    :go(limits) => {
      @go_count += 1  // One that couldn't be read is still owed a bestmove.
      ticket = Ticket { client: @outbox.owner, number: @go_count }
      match (@position, limits) {
        (none, _) => @outbox.add(:failure(ticket, Failure.no_position.message))
        (_, none) => @outbox.add(:failure(ticket, Failure.bad_limits.message))
        (some(position), some(asked)) => {
          match asked.first_moves.first_where(move => not position.allows(move)) {
            some(move) => @outbox.add(:failure(ticket, Refusal.illegal_move(move).message()))
            none if asked.goal is some(goal) => {
              @solve = Solve.new(ticket, position, asked, goal)
              @search = try_or_end(edit @solve, edit @outbox)
            }
            none => @search = Search.new(ticket, position, asked)
          }
        }
      }
    }
    :stop => if @search is some(search) { @stopped_number = search.ticket.number }
    :unsupported(name) => @outbox.add(:warning("{name} isn't supported"))
    :unknown => {
      // The line may have been a mistyped `position`, so the next `go` mustn't search the old one.
      @position = none
      @outbox.add(:warning("unknown command, so set the position again"))
    }
    :ucinewgame | :blank | :quit => {}
  }
}

// Ends the search that the client is waiting for, if there is one.
pub fn Client.fail_search(edit self, why: Failure) {
  claim @search is none
  claim if old @search is some(search) {
    @outbox.history == old @outbox.history + [:failure(search.ticket, why.message)]
  }

  @solve = none
  search = @search.take() else return
  @outbox.add(:failure(search.ticket, why.message))
}

// The search has had its time. It fails, but a solve only loses its current try. If that's a move's
// first, and has to make way for others, the move is tried again.
pub fn Client.cut_short(edit self, why: Failure) {
  claim @search is none or @has_gone_on(old self)
  claim if old @solve is some(solve) {
    move = solve.moves[solve.verdicts.size]
    if why is :turn_over and not solve.is_retry and old @outbox.size <= max_outbox_size {
      @outbox.history == old @outbox.history + [:retrying(solve.ticket, move)]
        and @solve?.is_retry == true
    } else {
      @has_had_verdict(old self, Verdict { move, finding: :undecided(:cut_short(why)) })
    }
  }

  match @solve {
    some(solve) if why is :turn_over and not solve.is_retry => @retry_move()
    some(solve) => @end_try(solve.give_up(why))
    none => @fail_search(why)
  }
}

fn Client.retry_move(edit self) {
  proved require @solve?.is_retry == false

  if @outbox.size > max_outbox_size { return @fail_search(:fell_behind) }
  edit solve = @solve else panic("only a solve has tries")
  solve.retry()
  @outbox.add(:retrying(solve.ticket, solve.current_move()))
  @search = solve.current_try()
}

// What becomes of a search when there's no engine. One that doesn't fail keeps its place.
pub type Fate = failed | warned | kept

// Says why there's no engine, unless the client has nothing but a search that's quietly kept.
pub fn Client.lose_engine(edit self, why: Failure, fate: Fate) {
  claim @has_heard_of_loss(old self, why, fate)

  match fate {
    :failed => @fail_search(why)
    :warned => @warn("{why.message}, so this search is waiting for the bridge to reconnect")
    :kept => {}
  }

  if @question is not none { @warn(why.message) }
  @answer_question([])
}

// Whether the client's search has met this fate, and that's the next thing that it was told.
pub spec fn Client.has_heard_of_loss(self, was: Client, why: Failure, fate: Fate) -> Bool {
  search = was.search else return true
  news = @told().get(was.told().size)
  match fate {
    :failed => news == :failure(search.ticket, why.message) and @search is none
    :warned => news is some(:warning(_)) and @search == search
    :kept => (news is none or was.question is not none) and @search == search and @question is none
  }
}

// Passes on a line from the search with this ticket, unless the client has stopped waiting for it.
// A solve keeps its lines, and gives a verdict instead. It only passes on the remarks about its
// first move, since an engine repeats itself.
pub fn Client.relay(edit self, ticket: Ticket, reply: Reply) {
  claim if old @search?.ticket != ticket { identical(self, old self) }
  claim if old @search?.ticket == ticket and old @solve is none and reply is :bestmove(line) {
    @outbox.history == old @outbox.history + [:bestmove(ticket, line)]
  }

  claim if old @search?.ticket == ticket
      and old @solve is some(solve)
      and reply is :bestmove(line) {
    @has_had_verdict(old self, solve.judge(line))
  }

  // A solve passes on each remark about its first move at once, and no other line.
  claim if old @search?.ticket == ticket
      and old @solve is some(solve)
      and reply is :info(_)
      and old @outbox.size <= max_outbox_size {
    if solve.verdicts.is_empty() and reply.remark() is some(words) {
      @outbox.history == old @outbox.history + [:remark(ticket, words)]
    } else {
      @outbox.history == old @outbox.history
    }
  }

  // Only a try's bestmove leads to the next try.
  claim @search is none
    or if reply is :bestmove(_) and old @search?.ticket == ticket {
      @has_gone_on(old self)
    } else {
      @search == old @search
    }

  if not @awaits(ticket) { return }
  match reply {
    :info(_) if @outbox.size > max_outbox_size => @fail_search(:fell_behind)
    :info(line) if edit @solve is some(solve) => {
      solve.hear(line)
      if solve.verdicts.is_empty() and reply.remark() is some(words) {
        @outbox.add(:remark(ticket, words))
      }
    }
    :info(line) => @outbox.add(:info(ticket, line))
    :bestmove(line) if @solve is some(solve) => @end_try(solve.judge(line))
    :bestmove(line) => {
      @outbox.add(:bestmove(ticket, line))
      @search = none
    }
    :name(_) | :author(_) | :uciok | :readyok => {}
  }
}

fn Client.end_try(edit self, verdict: Verdict) {
  proved require @solve is not none
  claim @search is none or @has_gone_on(old self)
  claim @has_had_verdict(old self, verdict)

  if @outbox.size > max_outbox_size { return @fail_search(:fell_behind) }
  edit solve = @solve else panic("only a solve has tries")
  @outbox.add(:verdict(solve.ticket, verdict, solve.evidence.pv))
  solve.record(verdict.finding)
  @search = try_or_end(edit @solve, edit @outbox)
}

// Whether the next thing that the client was told was this verdict, or else that it's too far
// behind.
spec fn Client.has_had_verdict(self, was: Client, verdict: Verdict) -> Bool {
  solve = was.solve else return false
  news = @told().get(was.told().size)
  if was.outbox.size > max_outbox_size {
    news is some(:failure(_, _)) and @solve is none
  } else {
    after = if @told().last() is some(:outcome(ended)) { ended } else { @solve }
    news == :verdict(solve.ticket, verdict, solve.evidence.pv)
      and after is some(next)
      and next.has_recorded(solve, verdict.finding)
  }
}

// Returns the solve's current try, or ends the solve if none is left.
fn try_or_end(edit solve: Solve?, edit outbox: Outbox) -> Search? {
  proved require if solve is some(going) { outbox.is_due(going.ticket) }

  current = solve?.current_try()
  if current is none { end_solve(edit solve, edit outbox) }
  current
}

fn end_solve(edit solve: Solve?, edit outbox: Outbox) {
  proved require if solve is some(ending) { outbox.is_due(ending.ticket) }
  claim if old solve is some(ended) { outbox.history == old outbox.history + [:outcome(ended)] }

  if solve.take() is some(ended) { outbox.add(:outcome(ended)) }
}
