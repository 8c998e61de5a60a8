// Why a search or a try ends with no answer, in the words that a client is told.

pub table Failure | message: Literal {
  no_position     | "no position is set"
  bad_limits      | "the search's limits can't be read"
  abandoned       | "the search was abandoned"
  hung_up         | "the search was abandoned, since this connection is closing"
  stopped_early   | "the search was stopped before it began"
  turn_over       | "the search was cut short, since others are waiting"
  took_too_long   | "the search was cut short at the bridge's time limit"
  fell_behind     | "the search was cut short, since its lines aren't being read"
  shutting_down   | "the bridge is shutting down"

  // These also end the connection to the engine.
  unreachable     | "the engine can't be reached"
  disconnected    | "the connection to the engine was lost"
  line_too_long   | "the engine sent a line that's too long"
  no_handshake    | "the engine didn't finish its handshake"
  not_ready       | "the engine didn't get ready for the search"
  never_stopped   | "the engine didn't finish a stopped search"
}
