// The bridge's side of one connection to the engine: what to send next, and which search each line
// belongs to.
//
// The engine has one search at a time, which owns the lines from its `go` to the next `bestmove`.
// Its position goes out with that `go`, so it also owns what the engine says about the position.
// Before those comes an `isready`, and whatever arrives ahead of the `readyok` is nobody's. That
// alone wouldn't do, since an engine also answers `isready` in the middle of a search.
import ./failure { Failure }
import ./reply { Reply }
import ./search { Search, Ticket }
import ./wire {
  Order, Wire, has_bestmove, has_bestmove_before_check, has_sign_of_search, last_order, open_checks,
  open_search, started_at, stopped_at,
}

pub data Timeouts {
  reply: Duration,
  stop: Duration,
  turn: Duration,    // for a search that others are waiting behind
  search: Duration,  // for any search
}

type Phase =
  | new
  | greeting  // waiting for uciok
  | greeted
  | listening  // waiting for a sign of the search that the last connection left
  | checking   // waiting for readyok
  | idle
  | preparing(Search)  // waiting for readyok
  | prepared(Search)
  | searching(Ticket)  // waiting for bestmove
  | stopping(Ticket)   // the same, but not for long

// An engine that outlives its connections may still be on a search from the last one.
type Leftover =
  | unseen
  | running
  | ended    // since the last search's isready was sent
  | cleared  // It ended before that, or there was none.

// `hear` never gives an order. So a line that had arrived before an order went out isn't taken for
// the reply to it.
pub type Engine {
  phase: Phase = :new,
  since: MonotonicTime = MonotonicTime.distant_past(),  // when the current wait began
  name: Text = "id name unknown",
  author: Text = "id author unknown",
  leftover: Leftover = :unseen,
  was_left_busy: Bool = false,  // by the last connection, as far as the bridge knows
  pub readonly wire: Wire = Wire.new(),
}
  // The phase sums up the traffic so far.
  claim open_search(@wire.traffic)
    == if @phase is :searching(ticket) | :stopping(ticket) { ticket } else { none }
  claim @phase is :stopping(_)
    or started_at(@wire.traffic) == if @phase is :searching(_) { @since } else { none }
  claim stopped_at(@wire.traffic) == if @phase is :stopping(_) { @since } else { none }
  claim open_checks(@wire.traffic) == if @phase is :checking | :preparing(_) { 1 } else { 0 }
  claim if @phase is :preparing(_) | :prepared(_) { last_order(@wire.traffic) == :isready }

  // So does `leftover`.
  claim if @leftover is :unseen { not has_sign_of_search(@wire.traffic) }
  claim if @phase is :searching(_) | :stopping(_) {
    @leftover is :cleared
  } else {
    @leftover is :unseen | :running or has_bestmove(@wire.traffic)
  }

  claim if @leftover is :cleared and @phase is :preparing(_) | :prepared(_) {
    has_bestmove_before_check(@wire.traffic)
  }

  // Only an order starts a wait, so the engine can't buy time by talking.
  claim every method {
    @since == old @since or @wire.unsent.size > old @wire.unsent.size
  }

pub fn Engine.new() -> Engine { Engine {} }

// Returns the state for the next connection, which only remembers that a search may be left over.
pub fn Engine.reconnect(self) -> Engine {
  Engine { was_left_busy: @running() is not none or @leftover is :running or @may_hide_search() }
}

fn Engine.may_hide_search(self) -> Bool { @was_left_busy and @leftover is :unseen }

pub fn Engine.has_shaken_hands(self) -> Bool {
  @phase is not :new | :greeting | :greeted | :listening | :checking
}

pub fn Engine.is_idle(self) -> Bool { @phase is :idle }

pub fn Engine.identity(self) -> List<Text> { [@name, @author] }

pub fn Engine.take_orders(edit self) -> List<Order> {
  claim @phase == old @phase and @leftover == old @leftover
  claim result == old @wire.unsent
    and @wire.unsent.is_empty()
    and @wire.traffic == old @wire.traffic

  @wire.take_unsent()
}

// Returns the search that has the engine, even if it's only being set up.
pub fn Engine.holder(self) -> Ticket? {
  match @phase {
    :preparing(search) | :prepared(search) => search.ticket
    :searching(ticket) | :stopping(ticket) => ticket
    :new | :greeting | :greeted | :listening | :checking | :idle => none
  }
}

// The search that's being set up, and has yet to have its `go`.
pub spec fn Engine.upcoming(self) -> Search? {
  if @phase is :preparing(search) | :prepared(search) { search } else { none }
}

// Returns the search that has had its `go`, and not its `bestmove`.
pub fn Engine.running(self) -> Ticket? {
  claim result == open_search(@wire.traffic)

  if @phase is :searching(ticket) | :stopping(ticket) { ticket } else { none }
}

// Returns the search that the line belongs to, if any.
pub fn Engine.hear(edit self, reply: Reply) -> Ticket? {
  claim result == open_search(old @wire.traffic)
  claim @wire.traffic == old @wire.traffic + [:heard(reply)]

  @wire.hear(reply)
  if @leftover is :unseen and reply.shows_progress() { @leftover = :running }
  if @leftover is :unseen | :running and reply is :bestmove(_) { @leftover = :ended }

  match @phase {
    :greeting => match reply {
      :name(line) => @name = line
      :author(line) => @author = line
      :uciok => @phase = :greeted
      else => {}
    }
    :checking if reply is :readyok => @phase = :idle
    :preparing(search) if reply is :readyok => @phase = :prepared(search)
    :searching(ticket) | :stopping(ticket) => {
      owner = copy ticket
      if reply is :bestmove(_) { @phase = :idle }
      return owner
    }
    else => {}
  }

  none
}

// Gives the orders that are due. `is_wanted` says whether the holder should go on.
pub fn Engine.advance(edit self, is_wanted: Bool, now: MonotonicTime, timeouts: Timeouts) {
  claim @wire.has_only_added_orders(old @wire, now)
  claim @upcoming() is none or @upcoming() == (old self).upcoming()
  claim @holder() == (old self).holder() or (@is_idle() and not is_wanted)
  claim @phase is not :new and (@phase is not :prepared(_) or @leftover is :running)

  // The only go that it gives is for the search that was being set up.
  claim every event in @wire.traffic {
    if event is :sent(:go(search), _) {
      (old @wire.traffic).has(event) or (old self).upcoming() == search
    }
  }

  // A running search keeps the engine, and is stopped as soon as it isn't wanted.
  claim if (old self).running() is some(ticket) { @running() == ticket }
  claim stopped_at(@wire.traffic)
    == (stopped_at(old @wire.traffic)
      else if (old self).running() is none or is_wanted { none } else { now })

  match @phase {
    :new => {
      @wire.send(:uci, now)
      @phase = :greeting
      @since = now
    }
    :greeted => {
      @wire.send(:stop, now)  // This ends a leftover search, and an idle engine ignores it.
      if @may_hide_search() {
        @phase = :listening
        @since = now
      } else {
        @wire.send(:isready, now)
        @phase = :checking
      }
    }
    :listening if @listens_until(timeouts) is some(end) and now < end => {}
    :listening => {
      @wire.send(:isready, now)
      @phase = :checking
      @since = now
    }
    :prepared(_) if @leftover is :running => {}
    :prepared(search) if is_wanted and @leftover is :ended => {
      // The engine was busy, so its readyok came too soon to show that it has no more to say.
      again = copy search
      @phase = :idle
      @prepare(again, now)
    }
    :prepared(search) if is_wanted => {
      @wire.send(:position(search.position), now)
      @wire.send(:go(search), now)
      @leftover = :cleared
      @phase = :searching(search.ticket)
      @since = now
    }
    :prepared(_) => @phase = :idle
    :searching(ticket) if not is_wanted => {
      @wire.send(:stop, now)
      @phase = :stopping(ticket)
      @since = now
    }
    :greeting | :checking | :idle | :preparing(_) | :searching(_) | :stopping(_) => {}
  }
}

// Each search is a new game, so that its result doesn't depend on what the engine saw before.
pub fn Engine.prepare(edit self, take search: Search, now: MonotonicTime) {
  require @is_idle()
  claim @upcoming() == search
  claim @wire.has_only_added_orders(old @wire, now)

  @wire.send(:ucinewgame, now)
  @wire.send(:isready, now)
  if @leftover is :ended { @leftover = :cleared }
  @phase = :preparing(search)
  @since = now
}

// A new process and an old one that's slow to stop are both silent. So the bridge only takes the
// engine to be idle once it has had as long to stop as any search gets.
pub fn Engine.listens_until(self, timeouts: Timeouts) -> MonotonicTime? {
  if @phase is :listening and @may_hide_search() { @since + timeouts.stop } else { none }
}

pub data Deadline { at: MonotonicTime, why: Failure }

// Returns when the bridge gives up on the connection.
pub fn Engine.deadline(self, timeouts: Timeouts) -> Deadline? {
  match @phase {
    :greeting | :greeted | :checking => Deadline { at: @since + timeouts.reply, why: :no_handshake }
    :preparing(_) => Deadline { at: @since + timeouts.reply, why: :not_ready }
    :prepared(_) if @leftover is :running => Deadline {
      at: @since + timeouts.reply,
      why: :never_stopped,
    }
    :stopping(_) => Deadline { at: @since + timeouts.stop, why: :never_stopped }
    :new | :listening | :idle | :prepared(_) | :searching(_) => none
  }
}

// Returns when the bridge cuts the running search short.
pub fn Engine.search_deadline(self, timeouts: Timeouts, has_queue: Bool) -> Deadline? {
  if @phase is not :searching(_) { return none }
  if has_queue and timeouts.turn < timeouts.search {
    Deadline { at: @since + timeouts.turn, why: :turn_over }
  } else {
    Deadline { at: @since + timeouts.search, why: :took_too_long }
  }
}
