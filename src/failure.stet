// Why a search ends with no answer, in the words that a client is told.

pub table Failure | message: Literal {
  no_position     | "no position is set"
  bad_limits      | "the search's limits can't be read"
  abandoned       | "the search was abandoned"
  stopped_early   | "the search was stopped before it began"

  // These also end the connection to the engine.
  unreachable     | "the engine can't be reached"
  disconnected    | "the connection to the engine was lost"
  line_too_long   | "the engine sent a line that's too long"
  no_handshake    | "the engine didn't finish its handshake"
  not_ready       | "the engine didn't get ready for the search"
  never_stopped   | "the engine didn't finish a stopped search"
}
