# Notes

## Rules that must always hold
Rules 1, 2 and 9, and the second half of rule 10, need an engine that keeps to the limits in
README.md.
1. I never get a line from someone else's search, or from one of mine that I've abandoned.
2. The answer that I get is for the very position that my FEN and moves lead to, with the limits of
   my `go`, whoever used the engine before me and whoever went ahead in the queue.
3. Each `go` of mine gets exactly one `bestmove`, in the order that I sent them.
4. If my search fails or is cut short, I'm told why, and I get no move that looks like an answer.
5. An engine that never finishes a stopped search gets no more work on that connection.
6. Once I'm connected and have sent a whole line, no other client can keep me from the engine forever,
   whether it's slow, greedy or gone, and one that stops reading can't bring the bridge down. Nor can
   an engine that has stopped reading keep me waiting forever.
7. The engine is never sent an illegal position, an illegal move or a pass.
8. A legal position or move is never refused as illegal.
9. In a solve, a move's verdict comes only from that move's latest try in this solve, and no move
   is tried more than twice.
10. I'm only told `sound`, `short` or `no solution` if every legal move was tried and decided. And
    I'm never told `sound` if any move's latest try ended on a score, exact or a lower bound, that
    shows a cook or a shorter mate.
11. Among themselves, quick searches get the engine in the order that they were queued. So do the
    others.

## Other rules that a user would notice

### Commands
- A `position` with a word that can't be read gets that error, even if it's illegal too, and clears
  the client's position. UCI would ignore it, but then a typo would get the last problem's answer.
- A promotion letter off the first and eighth ranks, as in `e2e4q`, and an en passant square off the
  third and sixth, count as words that can't be read, and not as illegal.
- A FEN has four fields or six. With four, the engine is given the move counters `0 1`. The FEN that
  it gets after a pass has its castling rights in the order `KQkq`.
- A `go` fails for the first of these that holds. The client has set no position, for which the
  starting one doesn't stand in. Its limits have an unknown word, a number that's too large for an
  engine, or 0 for `mate`, `depth`, `nodes` or `movetime`. It has an illegal move.
- While a `uci` or an `isready` waits for the engine, the client's later commands wait too.

### Turns
- A search that's cut short by `--turn` or `--max-search` fails, even if it's infinite. A turn counts
  from the start of the search or try.
- If `--turn` isn't less than `--max-search`, it's `--max-search` that cuts a try short, so no move
  gets a second.
- Only the first queued search or try that isn't quick can be overdue. Its time counts from when a
  quick search first takes the engine in its place, and runs on through a reconnect. It's overdue once
  another does so `--turn` or more later. The quick searches that are queued by then stay ahead of it.

### Solves
- A solve may repeat `solve`, or any of its limits but `mate`.
- A solve doesn't pass on the remarks that come after a try has been cut short.
- A try's score is unreadable unless the line's first `score` is followed by `cp` or `mate` and a
  whole number that fits in 64 bits. An earlier line's score doesn't stand in for it.
- A verdict's `pv` ends at the first word that's neither a move nor `0000`. Its moves aren't checked
  against the rules of chess.

### The engine's connection
- Attempts to connect are at most 2 s apart. One whose handshake isn't finished has failed too, and
  the queued searches that it ends get its reason.
- If a connection ended during a search, the next handshake sends `stop`, and then waits for a sign
  of that search for up to `--stop-timeout`. With a new process for each connection, it takes all of
  that time.
- If the engine is still on a search from an earlier connection, the next search waits for that
  one's `bestmove`, and fails if that doesn't come within `--reply-timeout`. An `info` line shows
  such a search if it has one of UCI's fields, such as `depth`, outside a string.
- An engine's line may be 64 KiB, and a longer one ends that connection. Its words are passed on
  with single spaces between them.

### A client's connection
- A client that closes its connection, or only its sending side, abandons its search. So does one
  that quits or is disconnected. If it's still reading, it gets that search's failure first.
- A client's line may be 16 KiB, and may pause for a minute partway. Past either, the client is told
  and disconnected. Between lines, it may be silent for as long as it likes.
- A client that has over 1 MiB of lines waiting loses its search, or its whole solve. One that reads
  none of them for a minute is disconnected.
- At SIGTERM, searches fail, and each client that's reading is told before it's disconnected. That's
  at once, or within 4 s if some client has stopped reading or has sent half a line.
