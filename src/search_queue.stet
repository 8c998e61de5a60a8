// The clients whose search has yet to get the engine, in the order that they'll get it.
import shared_state { KeyQueue, Visitor }
import ./limits { Limits }
import ./search { ClientId }

// All of `ahead` comes before all of `behind`.
pub type SearchQueue {
  ahead: KeyQueue<ClientId> = KeyQueue(),   // the quick searches, and one other if it's overdue
  behind: KeyQueue<ClientId> = KeyQueue(),  // the rest
  passed: Passed? = none,
}
  // Nothing that others do restarts the time of a search that's being passed.
  claim every method except [add] {
    if old @passed is some(was) and @has(was.id) { @passed == was }
  }

// The first search that isn't quick, and when a quick one first took the engine in its place.
type Passed { id: ClientId, since: MonotonicTime }

pub fn SearchQueue.new() -> SearchQueue { SearchQueue {} }

pub fn SearchQueue.visit(edit self, edit visitor: Visitor) {
  @ahead.visit(edit visitor)
  @behind.visit(edit visitor)
}

pub fn SearchQueue.has(self, id: ClientId) -> Bool { @ahead.has(id) or @behind.has(id) }

// Whether a quick search that's added now would have to wait for this client's.
pub spec fn SearchQueue.is_ahead(self, id: ClientId) -> Bool { @ahead.has(id) }

pub fn SearchQueue.is_empty(self) -> Bool { @ahead.is_empty() and @behind.is_empty() }

pub fn SearchQueue.first(self) -> ClientId? { @ahead.first() else @behind.first() }

// `limits` are as the client gave them, so a try's still say `solve`. The client loses any place
// that it had.
pub fn SearchQueue.add(edit self, id: ClientId, limits: Limits) {
  claim @has(id) and @is_ahead(id) == limits.is_quick()
  claim every other: ClientId { other == id or @has(other) == (old self).has(other) }
  claim every other: ClientId {
    other == id or @is_ahead(other) == (old self).is_ahead(other)
  }

  claim if old @passed is some(was) and was.id != id { @passed == was }

  @remove(id)
  if limits.is_quick() { @ahead.push_back(id) } else { @behind.push_back(id) }
}

pub fn SearchQueue.remove(edit self, id: ClientId) {
  claim every other: ClientId { @has(other) == (other != id and (old self).has(other)) }

  @ahead.remove(id)
  @behind.remove(id)
  if @passed?.id == id { @passed = none }
}

// Removes and returns the client whose search gets the engine now.
//
// Quick searches could keep coming forever. So a search that they've passed for a whole `turn` is
// overdue, and moves to the end of `ahead`. That's the same place, but no newcomer gets in front.
pub fn SearchQueue.pop_front(edit self, now: MonotonicTime, turn: Duration) -> ClientId? {
  claim result == ((old @ahead).first() else (old @behind).first())
  claim every other: ClientId { @has(other) == (result != other and (old self).has(other)) }

  // The time of the first search that's behind starts when another gets the engine in its place.
  claim if old @passed is none and result is some(next) {
    if (old @behind).first() is some(other) and other != next {
      @passed == Passed { id: other, since: now }
    } else {
      @passed is none
    }
  }

  // A search moves ahead just if it has been passed for a whole turn.
  claim every other: ClientId {
    if result is not none and @has(other) and not (old self).is_ahead(other) {
      @is_ahead(other) == (@passed is some(wait) and wait.id == other and now >= wait.since + turn)
    }
  }

  id = try @first()
  if @passed is none and @behind.first() is some(other) and other != id {
    @passed = Passed { id: other, since: now }
  }

  @remove(id)
  if @passed is some(passed) and now >= passed.since + turn and @behind.has(passed.id) {
    @behind.remove(passed.id)
    @ahead.push_back(passed.id)
  }

  id
}
