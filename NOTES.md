# Notes

## Open questions about the spec
- **Does the bridge have to be safe with an engine that outlives its connection?** If such an engine
  stays silent on its old search for a whole `--stop-timeout` after a reconnect, or ends one just
  after the bridge restarts, the next client gets that search's move, against rule 1. So README.md
  asks for a new process for each connection. The alternative is to give every connection test
  positions with known answers first, which would refuse a scripted engine that can't play chess.
- **Should the bridge refuse illegal positions and moves?** It passes them on. An engine may then
  search some other position, even the last client's, against rule 2, and the client is only warned
  if the engine sends an `info` line about it. The same goes for the null move, which not all engines
  take. The alternative is to build in the rules of chess, and refuse some composed positions.
- **Should words after a command that takes none be an error?** They're ignored, as UCI says. So
  after a lost newline, as in `ucinewgame position …`, the next `go` searches the client's old
  position with no warning. The alternative is to treat such a line as an unknown command.
- **May one client hold every connection?** Idle ones are kept, so a client on a private network
  that leaks some thousands keeps newcomers out, against rule 6. The alternative is a limit for each
  address, which would also bind users who share one.
- **What does a client get for a search that it abandoned?** UCI promises a `bestmove` for every
  `go`, and the spec forbids passing on the late one. The bridge sends an error and `bestmove 0000`
  as soon as the search is abandoned, so a client that counts answers never loses its place.
- **Who is "the waiting client" when a stopped search never ends?** It could be the one that sent
  `stop` or the next in line, so both are told. The first one's search fails. The second one's only
  fails if reconnecting does.

## Rules that must always hold
1. I never get a line from someone else's search, or from one of mine that I've abandoned.
2. The answer that I get is for the position that I set, whoever used the engine before me.
3. Each `go` of mine gets exactly one `bestmove`, in the order that I sent them.
4. If my search fails or is cut short, I'm told why, and I get no move that looks like an answer.
5. An engine that never finishes a stopped search gets no more work on that connection.
6. No other client can keep me from the engine forever, whether it's slow, greedy or gone.

## Other rules that a user would notice
- A `go` fails if the client has set no position. It doesn't fall back on the starting position.
- A `position` that can't be read, or an unknown command, gets an error and clears the client's
  position, where UCI would ignore it. Otherwise a typo would get the last problem's answer. An
  unknown command leaves a running search alone.
- `uci`, `isready`, `ucinewgame`, `stop` or `quit` with any further word is an unknown command.
- A FEN is illegal just if a side hasn't exactly one king, a pawn is on the first or eighth rank, the
  side that isn't to move is in check, a castling right lacks its king or rook on the home square, or
  that side can't have just stepped over the en passant square. No capture there need be possible.
  The error is `illegal position: ` and the first of those reasons. In all else, it counts as a
  `position` that can't be read.
- Each of `moves` has to be legal in its turn. Castling is the king's two-square move, a promotion
  letter comes just when a pawn promotes, and draws make no move illegal. A pass, `0000`, is illegal
  in check, and ends any en passant right. The first illegal one gets `illegal move b7b5`, and in all
  else counts as a `position` that can't be read.
- For a position with a pass, the engine gets the diagram after the last one, as a FEN with the
  counters `0 1`, and then any later moves.
- Each of `searchmoves` has to be legal in the client's position, and a pass never is. Otherwise that
  `go` fails with `illegal move` and the first such move, and the position stays set.
- A `go` fails if it has an unknown word, a number that's too large for an engine, or 0 for `mate`,
  `depth`, `nodes` or `movetime`.
- A FEN has four fields or six. With four, the engine is given the move counters `0 1`.
- A search that's cut short by `--turn` or `--max-search` fails, even if it's infinite. The engine's
  best move so far isn't passed on. A turn counts from the search's start.
- A client that closes its connection, or only its sending side, abandons its search. So does one
  that quits or is disconnected. If it's still reading, it gets that search's failure first.
- A search that has the engine when the connection is lost fails, and isn't tried again. Queued
  ones are warned, and fail if the next try at connecting does. Tries are at most 2 s apart.
- If a connection ended during a search, the next handshake sends `stop`, and then waits for a sign
  of that search for up to `--stop-timeout`. With a new process for each connection, it takes all of
  that time.
- If the engine is still on a search from an earlier connection, the next search waits for that
  one's `bestmove`, and fails if that doesn't come within `--reply-timeout`. An `info` line shows
  such a search if it has one of UCI's fields, such as `depth`, outside a string. So an engine that
  begins each connection with a line such as `info hashfull 0` can't be used.
- While a `uci` or an `isready` waits for the engine, the client's later commands wait too.
- A client's line may be 16 KiB, and may pause for a minute partway. Past either, the client is told
  and disconnected. Between lines, it may be silent for as long as it likes.
- A client that has over 1 MiB of lines waiting loses its search. One that reads none of them for a
  minute is disconnected.
- An engine's line may be 64 KiB, and a longer one ends that connection. Its words are passed on
  with single spaces between them.
- At SIGTERM, searches fail, and each client that's reading is told before it's disconnected. That's
  at once, or within 4 s if some client has stopped reading.
