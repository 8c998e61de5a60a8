// A search, and the name that it goes by. UCI's lines carry no such name, so the bridge keeps one.
import ./limits { Limits }
import ./position { Position }

// No two connections have the same id, however long apart they are.
pub type ClientId = distinct Int

// `number` is 1 for a client's first `go`, 2 for its second, and so on. The tries of a solve share
// its number, and each has its own `move`. A move's second try has a different ticket from its
// first, which the engine may still be finishing.
pub data Ticket { client: ClientId, number: Int, move: Text? = none, is_retry: Bool = false }

pub type Search {
  pub readonly ticket: Ticket,
  pub readonly position: Position,
  pub readonly limits: Limits,  // as the client gave them
}
  // Each of its searchmoves is legal in its position.
  claim every move in @limits.first_moves { @position.allows(move) }

  // A solve is only ever searched as a try, of a move that it asks for.
  claim is_part_of_go(@ticket.move, @position, @limits)

pub spec fn is_part_of_go(tried: Text?, position: Position, limits: Limits) -> Bool {
  move = tried else return limits.goal is none
  limits.goal is not none
    and position.allows(move)
    and (limits.first_moves.is_empty() or limits.first_moves.has(move))
}

pub fn Search.new(ticket: Ticket, position: Position, limits: Limits) -> Search {
  proved require every move in limits.first_moves { position.allows(move) }
  proved require is_part_of_go(ticket.move, position, limits)

  Search { ticket, position, limits }
}

// The limits that the engine is given.
pub fn Search.engine_limits(self) -> Limits {
  claim every move in result.first_moves { @position.allows(move) }

  // A try is only of the move that its ticket names.
  claim if @ticket.move is some(move) {
    result.first_moves == [move] and result == @limits.for_try(move)
  } else {
    result == @limits
  }

  if @ticket.move is some(move) { @limits.for_try(move) } else { @limits }
}
