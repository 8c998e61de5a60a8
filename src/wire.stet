// The traffic on one connection to the engine, and the rules for adding to it. The rules only read
// the traffic, and know nothing of how the bridge keeps track of it.
import ./position { Position }
import ./reply { Reply }
import ./search { Search, Ticket }

pub type Order = uci | isready | ucinewgame | position(Position) | go(Search) | stop

pub fn Order.line(self) -> Text {
  match self {
    :uci => "uci"
    :isready => "isready"
    :ucinewgame => "ucinewgame"
    :position(position) => "position {position.text()}"
    :go(search) => search.engine_limits().command()
    :stop => "stop"
  }
}

pub type Event = sent(Order, at: MonotonicTime) | heard(Reply)

// The search that has had its `go`, with no `bestmove` since.
pub spec fn open_search(traffic: [Event]) -> Ticket? {
  claim if result is some(ticket) {
    any event in traffic { event is :sent(:go(search), _) and search.ticket == ticket }
  }

  match try traffic.last() {
    :sent(:go(search), _) => search.ticket
    :heard(:bestmove(_)) => none
    else => open_search(traffic[..traffic.size - 1])
  }
}

// When that search had its `go`.
pub spec fn started_at(traffic: [Event]) -> MonotonicTime? {
  match try traffic.last() {
    :sent(:go(_), at) => at
    :heard(:bestmove(_)) => none
    else => started_at(traffic[..traffic.size - 1])
  }
}

// When that search was first told to stop, if it has been.
pub spec fn stopped_at(traffic: [Event]) -> MonotonicTime? {
  last = try traffic.last()
  earlier = traffic[..traffic.size - 1]
  match last {
    :sent(:go(_), _) | :heard(:bestmove(_)) => none
    :sent(:stop, at) if open_search(earlier) is not none => stopped_at(earlier) else at
    else => stopped_at(earlier)
  }
}

pub spec fn last_order(traffic: [Event]) -> Order? {
  if try traffic.last() is :sent(order, _) { return order }
  last_order(traffic[..traffic.size - 1])
}

// How many times `isready` has been sent and not answered.
pub spec fn open_checks(traffic: [Event]) -> Int {
  last = traffic.last() else return 0
  before = open_checks(traffic[..traffic.size - 1])
  match last {
    :sent(:isready, _) => before + 1
    :heard(:readyok) => max(before - 1, 0)
    else => before
  }
}

pub spec fn has_bestmove(traffic: [Event]) -> Bool {
  traffic.any(event => event is :heard(:bestmove(_)))
}

// Whether the engine has shown that it's searching, or has been, whoever told it to.
pub spec fn has_sign_of_search(traffic: [Event]) -> Bool {
  has_bestmove(traffic) or traffic.any(event => event is :heard(reply) and reply.shows_progress())
}

// Whether a `bestmove` came before the last `isready` was sent.
pub spec fn has_bestmove_before_check(traffic: [Event]) -> Bool {
  last = traffic.last() else return false
  earlier = traffic[..traffic.size - 1]
  if last is :sent(:isready, _) {
    has_bestmove(earlier)
  } else {
    has_bestmove_before_check(earlier)
  }
}

pub type Wire {
  pub readonly unsent: List<Order> = [],
  pub readonly traffic: ProofOnly<List<Event>> = proof_only([]),
}

pub fn Wire.new() -> Wire { Wire {} }

// Whether all that's been added to `earlier` is orders, given at `now` and waiting to be sent.
pub spec fn Wire.has_only_added_orders(self, earlier: Wire, now: MonotonicTime) -> Bool {
  earlier.unsent.is_prefix_of(@unsent)
    and @traffic
      == earlier.traffic + @unsent[earlier.unsent.size..].map(order => Event.sent(order, now))
}

pub fn Wire.send(edit self, order: Order, now: MonotonicTime) {
  // Until a search has had its bestmove, the engine is told nothing but to stop.
  proved require open_search(@traffic) is none or order is :stop

  // A search begins straight after its own position, with nothing heard in between.
  proved require if order is :go(search) {
    @traffic.last() == :sent(:position(search.position), now)
  }

  // That comes straight after a readiness check that has been answered. So the engine has said all
  // that it had to say about the search before.
  proved require if order is :position(_) {
    last_order(@traffic) == :isready and open_checks(@traffic) == 0
  }

  // That goes for a search from an earlier connection too. If the engine has shown any sign of one,
  // a bestmove came before that check.
  proved require if order is :position(_) and has_sign_of_search(@traffic) {
    has_bestmove_before_check(@traffic)
  }

  claim @unsent == old @unsent + [order]
  claim @traffic == old @traffic + [:sent(order, now)]

  @unsent.push(order)
  @traffic = proof_only(@traffic + [:sent(order, now)])
}

pub fn Wire.hear(edit self, reply: Reply) { @traffic = proof_only(@traffic + [:heard(reply)]) }

pub fn Wire.take_unsent(edit self) -> List<Order> { replace(edit @unsent, []) }
