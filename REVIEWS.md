# Reviews

## 2027-01-06, of commit 6036d1b

**No bug found.** I read the code, and ran the built program against scripted engines, not a real one:
- CR LF, a byte order mark, bytes that aren't UTF-8, odd numbers, passes, castling, a pinned en
  passant capture, lines on either side of 16 KiB, and pauses within a line
- solves of 218 moves and of a 3,268-move game, and floods from clients and from the engine
- an engine that hangs, closes its connection, stays down, or talks after its `bestmove`; and SIGTERM
- twelve clients that searched, solved, stopped and abandoned at random for a minute, against such an
  engine. Each of their 2,050 `go`s got one `bestmove`, and nobody got another search's line.

### For the owner to decide
README.md, NOTES.md or a ticket allows each of these, but they could hurt a user. The worst is first.
"Morphy" is `position fen kbK5/pp6/1P6/8/8/8/8/R7 w - -`.

1. **A solve hides the engine's warning, and can call an unsolvable problem sound.** The engine
   answers a position with nine black pawns by `info string invalid position`, and keeps its last
   one. A searches Morphy. B sends `position fen kbK5/pp6/1P3ppp/5ppp/7p/8/8/R7 w - -`, where Black's
   spare pawn moves leave no mate in two. B's `go mate 2` gets the warning. But `go solve mate 2` gets
   `key a1a6 mate 2`, `result: sound` and `bestmove a1a6`, with no warning. You accepted that an engine
   may refuse a position, and later asked that a solve pass on none of its lines. Should a solve pass
   on an `info string`?
2. **An engine that outlives its connection can give B the move from A's search.** With
   `--stop-timeout 300ms`, A stops a search of Morphy, and the engine says nothing for 1.2 s. B, who
   is queued with `startpos`, is warned of the reconnect, and then gets `bestmove a1a6`.
3. **A lost newline can get the last problem's answer.** Morphy, `debug on position startpos` and `go`
   get `debug isn't supported`, and then `bestmove a1a6`. It's the same with `setoption`.
4. **One quick look can spoil a long solve.** With `--turn 1s`, a try had run for 1.5 s when another
   client sent `go movetime 10`. The try was `undecided` at once, and the solve ended `incomplete`.
5. **Steady quick looks cost a solve a whole `--turn` for each move.** With `--turn 1s` and two
   clients that repeat `go movetime 200`, Morphy's 16 instant tries took 19 s. The default would make
   that over 16 minutes. This bears on the open question in NOTES.md.
6. **A quick search doesn't always go first,** as the ticket says it does. With `--turn 1s`, four
   quick searches of 0.6 s passed a `go depth 2`, and a later `go movetime 5` was served after it.
   That's the overdue rule in NOTES.md, which you have yet to confirm.
7. **Idle connections keep newcomers out.** With 256 file descriptors, 160 from one address got the
   next client `the bridge has too many clients`.
8. **An engine that opens with `info hashfull 0` fails every search,** with the misleading reason
   `the engine didn't finish a stopped search`.

Also, if any client has sent half a line at SIGTERM, every client is told after 3.4 s, where NOTES.md
says at once. That's the server library's way of stopping, and nothing was lost.

## 2027-01-06, a second review, of commit fcdd715

**One bug found, which takes unusual conditions.** No real engine was at hand, so I too ran the built
program against scripted ones. I looked where the first review didn't:
- a memory limit, a full listener, 15,000 connections that came and went, and 50 clients at once that
  flooded it with the costliest commands
- real waits: a silent search and an engine that was down, each for 200 s, an engine that paused
  within a line for 130 s, a line typed over three minutes, and a client that read 2 KB a second
- 9,479 solves of random positions after random moves and passes. The moves that were tried, and the
  position that the engine got, all matched a move generator of my own.
- the largest timeouts, IPv6, host names, first lines that resemble HTTP, engine lines in small
  pieces, a bridge behind another and behind itself, and pausing and restarting it during a search

### Bug: under a memory limit, clients that stop reading can crash the bridge for everyone
**Input.** Start the bridge with `STET_MEMORY=64M`, which stands for a container's limit. The engine
answers `go infinite` with `info depth 1`, again and again at full speed until it's stopped, and any
other `go` at once. Seven clients each send Morphy and `go infinite`, and read nothing. An eighth then
sends Morphy and `go depth 1`. The bridge admits all eight.

**The right answer.** Each of the seven loses its own search once it's 1 MiB behind, as NOTES.md says,
and the eighth gets its `bestmove`. Rules 3, 4 and 6 say that a slow client can't cost it that.

**What happened.** Within a second, the bridge exited with code 101, and the panic `the shared state
can't grow, because the process is near its memory limit`. The eighth client's connection closed with
no error and no `bestmove`. It was the same with 31 such clients at `256M`, 63 at `512M` and 127 at
`1G`, and in every run.

**How likely it is.** It needs a flood of very short lines, like the one in test/load.py, and nearly
every slot taken by a client that isn't reading. The bridge survived six such clients at `64M`, 31
with no limit set, and 31 at `256M` when the lines had 19 or 45 bytes.

### For the owner to decide
These go on from the first review's eight. The worst is first.

9. **A solve can say `sound` after the engine has reported a cook.** In `go solve mate 2 nodes 1000`
   of Morphy, the try of `a1a5` sent `info depth 2 score cp 30 pv a1a5`, then
   `info depth 3 score mate 2 lowerbound pv a1a5`, and its `bestmove`. The verdict was `no mate a1a5`,
   and the result `sound`. You asked that bounds not count. But this one says "mate in two or better",
   and a limit can end a search just after it. Should such a try be `undecided`?
10. **Restarting the bridge can pass on the old search's move.** This is gap 2 with the default
    timeouts. The engine outlives its connection, and is silent for 0.3 s after a `stop`. The bridge
    got SIGTERM during a search of Morphy, and was started again at once. The first `go` from
    `startpos` got `bestmove a1a6`, with no warning at all.
11. **A brief outage of the engine ends every queued solve, with no result.** The engine's connection
    and port closed while a solve with six verdicts was queued. It was told that it was waiting for a
    reconnect, and failed with `the engine can't be reached` within 0.1 s. So an engine that has to be
    started again has no time to come back. And when an engine exited just after another client's
    `bestmove`, the solve that was next failed too, though its try had had no `go`.
12. **Two solves can spoil each other completely.** With `--turn 200ms`, two clients sent Morphy and
    `go solve mate 2 movetime 300`. Of the 32 tries, 31 were `undecided`, and both ended `incomplete`.
    By default, that's any two solves whose tries need over a minute. Unlike in gap 4, the `go` itself
    showed that no try would fit in a turn.
13. **A full bridge drops connected clients that have yet to finish a first line.** With 256 file
    descriptors, one client had been silent for 6 s, and another had typed half a FEN. When newcomers
    filled the bridge, both got `the bridge has too many clients`, and were disconnected. That's the
    server library's way of making room, but README.md says that connected clients are sure of a turn.
