// A search, and the name that it goes by. UCI's lines carry no such name, so the bridge keeps one.
import ./limits { Limits }
import ./position { Position }

// No two connections have the same id, however long apart they are.
pub type ClientId = distinct Int

// `number` is 1 for a client's first `go`, 2 for its second, and so on. The tries of a solve share
// its number, and each has its own `move`.
pub data Ticket { client: ClientId, number: Int, move: Text? = none }

pub type Search {
  pub readonly ticket: Ticket,
  pub readonly position: Position,
  pub readonly limits: Limits,
}
  // Each of its searchmoves is legal in its position.
  claim every move in @limits.first_moves { @position.allows(move) }

pub fn Search.new(ticket: Ticket, position: Position, limits: Limits) -> Search {
  proved require every move in limits.first_moves { position.allows(move) }

  Search { ticket, position, limits }
}
