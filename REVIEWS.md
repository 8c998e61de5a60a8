# Reviews

## 2027-01-06, of commit 6036d1b

**No bug found.** I read the code, and ran the built program against scripted engines, not a real one:
- CR LF, a byte order mark, bytes that aren't UTF-8, odd numbers, passes, castling, a pinned en
  passant capture, lines on either side of 16 KiB, and pauses within a line
- solves of 218 moves and of a 3,268-move game, and floods from clients and from the engine
- an engine that hangs, closes its connection, stays down, or talks after its `bestmove`; and SIGTERM
- twelve clients that searched, solved, stopped and abandoned at random for a minute, against such an
  engine. Each of their 2,050 `go`s got one `bestmove`, and nobody got another search's line.

### For the owner to decide
README.md, NOTES.md or a ticket allows each of these, but they could hurt a user. The worst is first.
"Morphy" is `position fen kbK5/pp6/1P6/8/8/8/8/R7 w - -`.

1. **A solve hides the engine's warning, and can call an unsolvable problem sound.** The engine
   answers a position with nine black pawns by `info string invalid position`, and keeps its last
   one. A searches Morphy. B sends `position fen kbK5/pp6/1P3ppp/5ppp/7p/8/8/R7 w - -`, where Black's
   spare pawn moves leave no mate in two. B's `go mate 2` gets the warning. But `go solve mate 2` gets
   `key a1a6 mate 2`, `result: sound` and `bestmove a1a6`, with no warning. You accepted that an engine
   may refuse a position, and later asked that a solve pass on none of its lines. Should a solve pass
   on an `info string`?
2. **An engine that outlives its connection can give B the move from A's search.** With
   `--stop-timeout 300ms`, A stops a search of Morphy, and the engine says nothing for 1.2 s. B, who
   is queued with `startpos`, is warned of the reconnect, and then gets `bestmove a1a6`.
3. **A lost newline can get the last problem's answer.** Morphy, `debug on position startpos` and `go`
   get `debug isn't supported`, and then `bestmove a1a6`. It's the same with `setoption`.
4. **One quick look can spoil a long solve.** With `--turn 1s`, a try had run for 1.5 s when another
   client sent `go movetime 10`. The try was `undecided` at once, and the solve ended `incomplete`.
5. **Steady quick looks cost a solve a whole `--turn` for each move.** With `--turn 1s` and two
   clients that repeat `go movetime 200`, Morphy's 16 instant tries took 19 s. The default would make
   that over 16 minutes. This bears on the open question in NOTES.md.
6. **A quick search doesn't always go first,** as the ticket says it does. With `--turn 1s`, four
   quick searches of 0.6 s passed a `go depth 2`, and a later `go movetime 5` was served after it.
   That's the overdue rule in NOTES.md, which you have yet to confirm.
7. **Idle connections keep newcomers out.** With 256 file descriptors, 160 from one address got the
   next client `the bridge has too many clients`.
8. **An engine that opens with `info hashfull 0` fails every search,** with the misleading reason
   `the engine didn't finish a stopped search`.

Also, if any client has sent half a line at SIGTERM, every client is told after 3.4 s, where NOTES.md
says at once. That's the server library's way of stopping, and nothing was lost.
