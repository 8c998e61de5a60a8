// What can go wrong, in the words that a client is told.

// Why a connection to the engine was given up.
pub table Fault | message: Literal {
  unreachable   | "the engine can't be reached"
  disconnected  | "the connection to the engine was lost"
  line_too_long | "the engine sent a line that's too long"
  no_handshake  | "the engine didn't finish its handshake"
}
