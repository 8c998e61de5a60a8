// One client's side of the bridge. To the client, it looks like an engine of its own.
import shared_state { Visitor }
import ./command { Command }
import ./failure { Failure }
import ./job { Job, max_outbox_size }
import ./outbox { Message, Outbox, bestmove_count }
import ./position { Position }
import ./reply { Reply }
import ./search { ClientId, Ticket }
import ./transcript { asks_for, go_count, has_moved_on, has_stopped, position_after }
import ./verdict { Verdict }

// The commands that can't be answered until it's known whether the engine is there.
pub type Question = uci | isready

pub type Client {
  outbox: Outbox,
  position: Position? = none,
  go_count: Int = 0,
  pub readonly job: Job = :idle,
  pub readonly question: Question? = none,
  pub readonly commands: ProofOnly<List<Command>> = proof_only([]),  // all that it has sent
}
  // The record sums up the commands so far.
  claim @go_count == go_count(@commands) and @position == position_after(@commands)
  claim @job is :idle or (@job is :stopped(_)) == has_stopped(@commands)

  // Each go has had exactly one bestmove, apart from the one that's being waited for.
  claim bestmove_count(@outbox.history) == @go_count - if @job is :idle { 0 } else { 1 }
  claim (@job is :idle) == (@job.search() is none)

  // That's always the latest go, and no other position has been set since.
  claim if @job.search() is some(search) {
    search.ticket.client == @outbox.owner
      and search.ticket.number == @go_count
      and (@position is none or @position == search.position)
  }

  // It's just what that go asked for, and the client hasn't abandoned it.
  claim if @job.search() is some(search) {
    asks_for(@commands, search) and not has_moved_on(@commands)
  }

  // A solve is always on its current try, and doesn't outlast a stop.
  claim if @job is :solving(solve) {
    @job.search() is some(search) and solve.is_on(search) and not has_stopped(@commands)
  } else {
    @job.ticket()?.move is none
  }

  // Only a command adds to `commands`, or starts a search that isn't a solve's next try.
  claim every method except [obey] {
    @commands == old @commands
      and (@job is :idle or @job.search() == old @job.search() or @has_gone_on(old self))
  }

  // A solve only learns of the engine's lines through `relay`, and so from its current try.
  claim every method except [relay] {
    if @job is :solving(solve) { solve.evidence.is_empty() or @job == old @job }
  }

  // What it has been told stays told.
  claim every method { (old self).told().is_prefix_of(@told()) }

  // So a search that has ended or been abandoned is never waited for again.
  claim every method {
    @go_count >= old @go_count
      and (@job is :idle
        or @job.search() == old @job.search()
        or @go_count > old @go_count
        or @has_gone_on(old self))
  }

// Whether the client is on the same solve as it was, and one try further. That's the next move's
// first try, or the same move's second, so no move has a third.
pub spec fn Client.has_gone_on(self, was: Client) -> Bool {
  @job is :solving(now)
    and was.job is :solving(before)
    and now.ticket == before.ticket
    and now.moves == before.moves
    and (if now.is_retry {
      now.verdicts == before.verdicts and not before.is_retry
    } else {
      now.verdicts.size == before.verdicts.size + 1
    })
    and @job.ticket() != was.job.ticket()
}

pub fn Client.new(id: ClientId) -> Client { Client { outbox: Outbox.new(id) } }

pub spec fn Client.id(self) -> ClientId { @outbox.owner }

pub spec fn Client.told(self) -> [Message] { @outbox.history }

pub fn Client.visit_tables(edit self, edit visitor: Visitor) { @outbox.visit_tables(edit visitor) }

pub fn Client.has_output(self) -> Bool { @outbox.size > 0 }

pub fn Client.take_output(edit self) -> Text { @outbox.take_text() }

pub fn Client.warn(edit self, message: Str) { @outbox.add(:warning(message)) }

// `identity` is the engine's `id` lines.
pub fn Client.answer_question(edit self, identity: [Text]) {
  claim @question is none and @job == old @job

  question = @question.take() else return
  match question {
    :uci => {
      for line in identity { @outbox.add(:id(line)) }
      @outbox.add(:uciok)
    }
    :isready => @outbox.add(:readyok)
  }
}

pub fn Client.awaits(self, ticket: Ticket) -> Bool { @job.ticket() == ticket }

pub fn Client.wants_more_of(self, ticket: Ticket) -> Bool {
  @awaits(ticket) and @job is not :stopped(_)
}

// `running` is the search that the engine is in the middle of. If the client stops that one, it
// still gets the engine's bestmove.
pub fn Client.obey(edit self, command: Command, running: Ticket?) {
  claim @commands == old @commands + [command]

  // A go is only refused for want of a position or limits, or for an illegal move. A solve needs
  // no search if there's no move to try.
  claim if command is :go(limits) {
    (@job is not :idle)
      == (limits is some(asked)
        and old @position is some(position)
        and asked.first_moves.all(move => position.allows(move))
        and (asked.goal is none or not position.legal_moves().is_empty()))
  }

  // A search only outlasts a stop if it's running.
  claim if @job.search() is some(search) {
    match command {
      :go(limits) => not has_stopped(@commands) and limits == search.limits
      :stop =>
        has_stopped(@commands) and @job.search() == old @job.search() and running == search.ticket
      else => has_stopped(@commands) == has_stopped(old @commands) and @job == old @job
    }
  }

  // A stop ends a solve at once, with the verdicts so far.
  claim if command is :stop and old @job is :solving(solve) {
    @job is :idle and @outbox.history == old @outbox.history + [:outcome(solve)]
  }

  // Only these commands can end a search.
  claim if command is not :ucinewgame | :position(_) | :go(_) | :stop { @job == old @job }

  if command is :ucinewgame | :position(_) | :go(_) { @fail_search(:abandoned) }
  @commands = proof_only(@commands + [command])
  match command {
    :uci => @question = :uci
    :isready => @question = :isready
    :position(reading) => {
      @position = reading.position()  // The old one goes even if this one is refused.
      if reading is :refused(why) { @outbox.add(:warning(why.message())) }
    }
    :go(limits) => {
      @go_count += 1  // One that couldn't be read is still owed a bestmove.
      ticket = Ticket { client: @outbox.owner, number: @go_count }
      @job.start(ticket, @position, limits, edit @outbox)
    }
    :stop => @job.stop(running, edit @outbox)
    :unsupported(name) => @outbox.add(:warning("{name} isn't supported"))
    :unknown => {
      // The line may have been a mistyped `position`, so the next `go` mustn't search the old one.
      @position = none
      @outbox.add(:warning("unknown command, so set the position again"))
    }
    :ucinewgame | :blank | :quit => {}
  }
}

// Ends the search that the client is waiting for, if there is one.
pub fn Client.fail_search(edit self, why: Failure) {
  claim @job is :idle
  claim if old @job.search() is some(search) {
    @outbox.history == old @outbox.history + [:failure(search.ticket, why.message)]
  }

  @job.end_with(why, edit @outbox)
}

// The running search has had its time.
pub fn Client.cut_short(edit self, why: Failure) {
  claim @job is :idle or @has_gone_on(old self)
  claim if old @job is :solving(solve) {
    move = solve.moves[solve.verdicts.size]
    if why is :turn_over and not solve.is_retry and old @outbox.size <= max_outbox_size {
      @outbox.history == old @outbox.history + [:retrying(solve.ticket, move)]
        and @job is :solving(next)
        and next.is_retry
    } else {
      @has_had_verdict(old self, Verdict { move, finding: :undecided(:cut_short(why)) })
    }
  }

  @job.cut_short(why, edit @outbox)
}

// What becomes of a search when there's no engine. One that doesn't fail keeps its place.
pub type Fate = failed | warned | kept

// Says why there's no engine, unless the client has nothing but a search that's quietly kept.
pub fn Client.lose_engine(edit self, why: Failure, fate: Fate) {
  claim @has_heard_of_loss(old self, why, fate)

  match fate {
    :failed => @fail_search(why)
    :warned => @warn("{why.message}, so this search is waiting for the bridge to reconnect")
    :kept => {}
  }

  if @question is not none { @warn(why.message) }
  @answer_question([])
}

// Whether the client's search has met this fate, and that's the next thing that it was told.
pub spec fn Client.has_heard_of_loss(self, was: Client, why: Failure, fate: Fate) -> Bool {
  opaque
  search = was.job.search() else return true
  news = @told().get(was.told().size)
  match fate {
    :failed => news == :failure(search.ticket, why.message) and @job is :idle
    :warned => news is some(:warning(_)) and @job == was.job
    :kept => (news is none or was.question is not none) and @job == was.job and @question is none
  }
}

// Passes on a line from the search with this ticket, unless the client has stopped waiting for it.
pub fn Client.relay(edit self, ticket: Ticket, reply: Reply) {
  claim if old @job.ticket() != ticket { identical(self, old self) }
  claim if old @job.ticket() == ticket
      and old @job is not :solving(_)
      and reply is :bestmove(line) {
    @outbox.history == old @outbox.history + [:bestmove(ticket, line)]
  }

  claim if old @job.ticket() == ticket
      and old @job is :solving(solve)
      and reply is :bestmove(line) {
    @has_had_verdict(old self, solve.judge(line))
  }

  // A solve passes on each remark about its first move at once, and no other line.
  claim if old @job.ticket() == ticket
      and old @job is :solving(solve)
      and reply is :info(_)
      and old @outbox.size <= max_outbox_size {
    if solve.verdicts.is_empty() and reply.remark() is some(words) {
      @outbox.history == old @outbox.history + [:remark(ticket, words)]
    } else {
      @outbox.history == old @outbox.history
    }
  }

  // Only a try's bestmove leads to the next try.
  claim @job is :idle
    or if reply is :bestmove(_) and old @job.ticket() == ticket {
      @has_gone_on(old self)
    } else {
      @job.search() == old @job.search()
    }

  if @awaits(ticket) { @job.hear(ticket, reply, edit @outbox) }
}

// Whether the next thing that the client was told was this verdict, or else that it's too far
// behind.
spec fn Client.has_had_verdict(self, was: Client, verdict: Verdict) -> Bool {
  :solving(solve) = was.job else return false
  news = @told().get(was.told().size)
  if was.outbox.size > max_outbox_size {
    news is some(:failure(_, _)) and @job is :idle
  } else {
    news == :verdict(solve.ticket, verdict, solve.evidence.pv)
      and if @told().last() is some(:outcome(ended)) {
        ended.has_recorded(solve, verdict.finding)
      } else {
        @job is :solving(next) and next.has_recorded(solve, verdict.finding)
      }
  }
}
