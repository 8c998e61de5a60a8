// The clients whose search has yet to get the engine, in the order that they'll get it.
import shared_state { KeyQueue, Visitor }
import ./limits { Limits }
import ./search { ClientId }

// All of `ahead` comes before all of `behind`.
pub type SearchQueue {
  ahead: KeyQueue<ClientId> = KeyQueue(),   // the quick searches, and one other if it's overdue
  behind: KeyQueue<ClientId> = KeyQueue(),  // the rest
  passed: Passed? = none,
}

// The first search that isn't quick, and when a quick one first took the engine in its place.
type Passed { id: ClientId, since: MonotonicTime }

pub fn SearchQueue.new() -> SearchQueue { SearchQueue {} }

pub fn SearchQueue.visit(edit self, edit visitor: Visitor) {
  @ahead.visit(edit visitor)
  @behind.visit(edit visitor)
}

pub fn SearchQueue.has(self, id: ClientId) -> Bool { @ahead.has(id) or @behind.has(id) }

pub fn SearchQueue.is_empty(self) -> Bool { @ahead.is_empty() and @behind.is_empty() }

pub fn SearchQueue.first(self) -> ClientId? { @ahead.first() else @behind.first() }

// `limits` are as the client gave them, so a try's still say `solve`. The client loses any place
// that it had.
pub fn SearchQueue.add(edit self, id: ClientId, limits: Limits) {
  @remove(id)
  if limits.is_quick() { @ahead.push_back(id) } else { @behind.push_back(id) }
}

pub fn SearchQueue.remove(edit self, id: ClientId) {
  @ahead.remove(id)
  @behind.remove(id)
  if @passed?.id == id { @passed = none }
}

// Removes and returns the client whose search gets the engine now.
//
// Quick searches could keep coming forever. So a search that they've passed for a whole `turn` is
// overdue, and moves to the end of `ahead`. That's the same place, but no newcomer gets in front.
pub fn SearchQueue.pop_front(edit self, now: MonotonicTime, turn: Duration) -> ClientId? {
  id = try @first()
  if @passed is none and @behind.first() is some(other) and other != id {
    @passed = Passed { id: other, since: now }
  }

  @remove(id)
  if @passed is some(passed) and now >= passed.since + turn and @behind.has(passed.id) {
    @behind.remove(passed.id)
    @ahead.push_back(passed.id)
  }

  id
}
