// One client's side of the bridge. To the client, it looks like an engine of its own.
import shared_state { Visitor }
import ./failure { Failure }
import ./limits { Limits }
import ./outbox { Outbox, bestmove_count }
import ./position { Position }
import ./reply { Reply }
import ./search { ClientId, Search, Ticket }

pub const max_outbox_size = 1 << 20  // A client that falls further behind loses its search.

// The commands that can't be answered until it's known whether the engine is there.
pub type Question = uci | isready

pub type Client {
  outbox: Outbox,
  position: Position? = none,
  go_count: Int = 0,
  pub readonly search: Search? = none,  // the one that's still owed a bestmove
  stopped_number: Int? = none,          // of the latest search that it asked to stop
  pub readonly question: Question? = none,
}
  // Each go has had exactly one bestmove, apart from the one that's being waited for.
  claim bestmove_count(@outbox.history) == @go_count - if @search is none { 0 } else { 1 }

  // That's always the latest go, and no other position has been set since.
  claim if @search is some(search) {
    search.ticket.client == @outbox.owner
      and search.ticket.number == @go_count
      and (@position is none or @position == search.position)
  }

  // So a search that has ended or been abandoned is never waited for again.
  claim every method {
    @go_count >= old @go_count
      and (@search is none or @search == old @search or @go_count > old @go_count)
  }

pub fn Client.new(id: ClientId) -> Client { Client { outbox: Outbox.new(id) } }

pub fn Client.visit_tables(edit self, edit visitor: Visitor) { @outbox.visit_tables(edit visitor) }

pub fn Client.has_output(self) -> Bool { @outbox.size > 0 }

pub fn Client.take_output(edit self) -> Text { @outbox.take_text() }

pub fn Client.warn(edit self, message: Str) { @outbox.add(:warning(message)) }

pub fn Client.ask(edit self, question: Question) { @question = question }

// `identity` is the engine's `id` lines.
pub fn Client.answer_question(edit self, identity: [Text]) {
  question = @question.take() else return
  match question {
    :uci => {
      for line in identity { @outbox.add(:id(line)) }
      @outbox.add(:uciok)
    }
    :isready => @outbox.add(:readyok)
  }
}

pub fn Client.awaits(self, ticket: Ticket) -> Bool { @search?.ticket == ticket }

pub fn Client.wants_more_of(self, ticket: Ticket) -> Bool {
  @awaits(ticket) and @stopped_number != ticket.number
}

// `position` is none if the client sent one that couldn't be read. The old one goes all the same.
pub fn Client.set_position(edit self, take position: Position?) {
  claim @search is none and @position == old position

  @fail_search(:abandoned)
  @position = position
  if @position is none { @warn("the position can't be read") }
}

// The line may have been a mistyped `position`, so the next `go` mustn't search the old one.
pub fn Client.refuse_unknown_command(edit self) {
  @position = none
  @warn("unknown command, so set the position again")
}

// `limits` is none if they couldn't be read. Such a `go` is still owed a bestmove.
pub fn Client.go(edit self, limits: Limits?) {
  claim @go_count == old @go_count + 1
  claim @search?.position == if limits is none { none } else { old @position }
  claim if @search is some(search) { search.limits == limits }

  @fail_search(:abandoned)
  @go_count += 1
  ticket = Ticket { client: @outbox.owner, number: @go_count }
  match (@position, limits) {
    (none, _) => @outbox.add(:failure(ticket, :no_position))
    (_, none) => @outbox.add(:failure(ticket, :bad_limits))
    (some(position), some(read_limits)) => @search = Search {
      ticket,
      position,
      limits: read_limits,
    }
  }
}

// `running` is the search that the engine is in the middle of. If that's the client's, it still
// gets the engine's bestmove.
pub fn Client.stop(edit self, running: Ticket?) {
  if running is some(ticket) and @awaits(ticket) {
    @stopped_number = ticket.number
  } else {
    @fail_search(:stopped_early)
  }
}

// Ends the search that the client is waiting for, if there is one.
pub fn Client.fail_search(edit self, why: Failure) {
  claim @search is none
  claim if old @search is some(search) {
    @outbox.history == old @outbox.history + [:failure(search.ticket, why)]
  }

  search = @search.take() else return
  @outbox.add(:failure(search.ticket, why))
}

// Passes on a line from the search with this ticket, unless the client has stopped waiting for it.
pub fn Client.relay(edit self, ticket: Ticket, reply: Reply) {
  claim if old @search?.ticket != ticket { identical(self, old self) }
  claim if old @search?.ticket == ticket and reply is :bestmove(line) {
    @outbox.history == old @outbox.history + [:bestmove(ticket, line)]
  }

  if not @awaits(ticket) { return }
  match reply {
    :info(_) if @outbox.size > max_outbox_size => @fail_search(:fell_behind)
    :info(line) => @outbox.add(:info(ticket, line))
    :bestmove(line) => {
      @outbox.add(:bestmove(ticket, line))
      @search = none
    }
    :name(_) | :author(_) | :uciok | :readyok => {}
  }
}
