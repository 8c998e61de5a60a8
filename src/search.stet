// A search, and the name that it goes by. UCI's lines carry no such name, so the bridge keeps one.
import ./limits { Limits }
import ./position { Position }

// No two connections have the same id, however long apart they are.
pub type ClientId = distinct Int

// `number` is 1 for a client's first `go`, 2 for its second, and so on.
pub data Ticket { client: ClientId, number: Int }

pub data Search { ticket: Ticket, position: Position, limits: Limits }
