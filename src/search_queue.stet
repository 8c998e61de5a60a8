// The clients whose search has yet to get the engine, in the order that they'll get it.
import shared_state { KeyQueue, Visitor }
import ./limits { Limits }
import ./search { ClientId }

// All of `ahead` comes before all of `behind`.
pub type SearchQueue {
  ahead: KeyQueue<ClientId> = KeyQueue(),   // the quick searches
  behind: KeyQueue<ClientId> = KeyQueue(),  // the others
}

pub fn SearchQueue.new() -> SearchQueue { SearchQueue {} }

pub fn SearchQueue.visit(edit self, edit visitor: Visitor) {
  @ahead.visit(edit visitor)
  @behind.visit(edit visitor)
}

pub fn SearchQueue.has(self, id: ClientId) -> Bool { @ahead.has(id) or @behind.has(id) }

pub fn SearchQueue.is_empty(self) -> Bool { @ahead.is_empty() and @behind.is_empty() }

pub fn SearchQueue.first(self) -> ClientId? { @ahead.first() else @behind.first() }

// `limits` are as the client gave them, so a try's still say `solve`. The client loses any place
// that it had.
pub fn SearchQueue.add(edit self, id: ClientId, limits: Limits) {
  @remove(id)
  if limits.is_quick() { @ahead.push_back(id) } else { @behind.push_back(id) }
}

pub fn SearchQueue.remove(edit self, id: ClientId) {
  @ahead.remove(id)
  @behind.remove(id)
}

// Removes and returns the client whose search gets the engine now.
pub fn SearchQueue.pop_front(edit self) -> ClientId? {
  id = try @first()
  @remove(id)
  id
}
