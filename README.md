# Problem Solving Engine Bridge

This program lets composers of chess problems share one chess engine, and check with it that a
problem is *sound*: that just one first move, the *key*, mates in the stated number of moves, and
that none mates sooner. A second key is called a *cook*.

It's a TCP proxy for UCI, the text protocol that engines speak, and to each client it looks like an
engine of its own. An engine's lines don't say which search they're from, so a late answer could be
credited to the next position. The bridge is there to prevent that.

## Is my problem sound?

This example checks Morphy's mate in two. It uses a scripted engine that knows just that problem, so
you only need Stet and Python 3. Run it from the project's top folder:

```sh
stet build
python3 demo/engine.py 9000 & engine=$!
tmp/main --listen 127.0.0.1:9001 --engine 127.0.0.1:9000 & bridge=$!
python3 demo/ask.py 9001 'position fen kbK5/pp6/1P6/8/8/8/8/R7 w - -' 'go solve mate 2'
kill $bridge $engine
```

The bridge has the engine search each legal move by itself, which is called a *try*. You get a
verdict on each move, and then the result of the whole *solve*. After the build, the example prints:

```text
listening on 127.0.0.1:9001
info string no mate a1a2
info string no mate a1a3
info string no mate a1a4
info string no mate a1a5
info string key a1a6 mate 2 pv a1a6 b7a6 b6b7
info string no mate a1a7
info string no mate a1b1
info string no mate a1c1
info string no mate a1d1
info string no mate a1e1
info string no mate a1f1
info string no mate a1g1
info string no mate a1h1
info string no mate b6a7
info string no mate c8d7
info string no mate c8d8
info string result: sound
bestmove a1a6
```

The result is the first of these that holds, for a `mate N`:

| Result | When | `bestmove` |
|-|-|-|
| `cooked` | two or more keys | the shortest key, alphabetically first on a tie |
| `incomplete` | any legal move is undecided or untried | `0000` |
| `no solution` | no key | `(none)` |
| `short` | the key mates in fewer than N | the key |
| `sound` | otherwise | the key |

**A verdict is only as good as the engine's search.** One that's too shallow can miss a key or a
cook. And an engine that never ends a `go mate` which finds no mate needs a further limit, as in
`go solve mate 2 depth 20`, or each such try runs until it's cut short.

### With a real engine

To check your own problems, put a UCI engine on a TCP port in place of the script, with a new process
for each connection. With socat and Stockfish, for example:

    socat TCP-LISTEN:9000,bind=127.0.0.1,fork,reuseaddr EXEC:stockfish

Any program that sends lines over TCP can be a client, if it keeps its connection open until the
`bestmove` comes. There's no sign-in, so listen only where you trust everyone who can connect.

| Option | Default | How long |
|-|-|-|
| `--reply-timeout` | 10s | the engine has to accept a connection, to shake hands, to get ready for a search, or to read more of what it's sent. Queued searches also outlast an outage for this long |
| `--stop-timeout` | 5s | it has to finish a stopped search, before the bridge reconnects, and again afterward |
| `--turn` | 1m | a search may run if another is waiting, and quick searches may keep passing another |
| `--max-search` | 1h | any search may run |

## What a client can send

| Command | What happens |
|-|-|
| `uci` | You get the engine's `id` lines and `uciok`. |
| `isready` | You get `readyok` as soon as the bridge has an engine, even during a search. If it can't get one, an error comes first. |
| `position` | `startpos` or `fen …`, and perhaps `moves …`. Only your searches use it. It has to be legal, as below. |
| `go` | Your search joins the queue, which is first come, first served, apart from quick searches, as below. It takes `mate`, `depth`, `nodes`, `movetime`, `infinite`, `searchmoves`, `wtime`, `btime`, `winc`, `binc` and `movestogo`. With `solve`, it checks a whole problem, as below. |
| `stop` | You get the search's last lines and its `bestmove`. If it hasn't begun, it fails. A solve ends at once, with its result so far. |
| `ucinewgame` | It abandons your search. Every search is a new game to the engine anyway. |
| `quit` | It closes your connection, and the engine stays up. |

`uci`, `isready`, `ucinewgame`, `stop` or `quit` with any further word is an unknown command. That
gets an error and clears your position, and does nothing else.

**Each `go` gets exactly one `bestmove`.** If the search fails, that's the null move, after a reason:

    info string error: the engine didn't finish a stopped search
    bestmove 0000

A `position`, `go` or `ucinewgame` that comes before your last `go` has been answered *abandons*
that search. It gets an error and `bestmove 0000` at once, and whatever the engine still says about
it is dropped. So to check a list of problems, wait for each `bestmove` before you send the next. An
answer that had already left the bridge can't be called back, so if you do interrupt, count the
bestmoves. Or send `isready` after the new position: nothing about the old search follows that
`readyok`.

**Left out:** `setoption` and the engine's `option` lines (so MultiPV too: look for cooks with
`go solve`), pondering, `debug`, `register`, copy protection, Chess960, fairy pieces, and commands
that only some engines have.

## A solve in detail

`go solve` tries each legal move, or just those in `searchmoves`, in alphabetical order. It needs
`mate N` exactly once, and may also have `depth`, `nodes` and `movetime`. Each try is an ordinary
search of one move, with those limits. In place of the engine's lines, you get one verdict on each
move as its try ends. A position with no legal move gets `no solution` at once, without the engine.

A try is judged by its last `info` line that has a `score`. Words from `string` onward don't count,
nor do lines with `lowerbound`, `upperbound`, or a `multipv` other than 1. But a later
`score mate K lowerbound`, with K from 1 to N, means a mate in K or better. So it *outdates* the
judging line, unless that's itself a mate in 1 to K. It too has to come before any `string`, and
have no other `multipv`.

| Verdict | When |
|-|-|
| `key a1a6 mate K` | The score is `mate K`, with K from 1 to N. That line's `pv` follows, if it has one. |
| `no mate a1a5` | It's any other `cp` or `mate` score. The `pv` follows here too. |
| `undecided a1a5: ` and why | There's no such line, its score can't be read or is outdated, or the `bestmove` is another move. Or `--max-search` cut the try short, or `--turn` cut both of the move's tries short. |

An engine's line that begins `info string` is a *remark*. Those from the first move's tries are
passed on at once, as in `info string engine: invalid position`. Engines repeat themselves, so later
moves' aren't.

Each try takes its own turn, and then the solve joins the back of the queue. It goes on after an
undecided try, and after a reconnect that it was queued for. `stop` ends it at once with the result
of the verdicts so far, and the running try gets no line. Whatever else fails a search fails the
whole solve, with an error and `bestmove 0000`, and no result. That includes abandoning it, and
losing the engine while a try has it.

The first time that `--turn` cuts a move's try short, you get no verdict, but:

    info string retrying a1a2: the search was cut short, since others are waiting

The solve joins the back of the queue, and then tries that move afresh. Nothing that the engine said
in the first try counts for the second. Each move gets its own second try, but never a third, and
none after `--max-search`.

## Illegal positions and moves

A FEN gets `info string error: illegal position: ` and the first of these reasons that holds:
- A side hasn't exactly one king.
- A pawn is on the first or eighth rank.
- The side that isn't to move is in check.
- A castling right lacks its king or its rook on the home square.
- No pawn of the side that isn't to move can have just stepped over the en passant square. That
  takes the right rank, the pawn on the square beyond, and both this square and the pawn's starting
  square empty. No capture need be possible.

Any other position is welcome, even mate, stalemate, or one with nine pawns or no game behind it.

Each of `moves` has to be legal in its turn, and the first that isn't gets an error such as
`illegal move b7b5`. Castling is the king's two-square move, a promotion letter comes just when a
pawn promotes, and draws make no move illegal. After either error, you have no position set.

**To pass,** for a threat or set play, give the move `0000`. That's illegal in check, and ends any en
passant right. Not all engines take it, so the engine gets the diagram after your last pass, as a FEN
with the counters `0 1`, and then any later moves.

Each of `searchmoves` has to be legal in your position, and a pass never is. Otherwise that `go`
fails with the same `illegal move` error, and your position stays set.

## A quick look

To go ahead in the queue, ask for a second or less, as in `go movetime 1000` or
`go mate 2 movetime 500`. A `go` is *quick* if it has a `movetime`, none of its `movetime`s is over
1000, and it has neither `infinite` nor `solve`. So a solve's tries are never quick.

A quick search joins the queue behind the other quick ones, and ahead of the rest. It still waits for
the search or try that has the engine, for up to that one's `--turn`. It's stopped, abandoned and
answered as any other is.

Quick searches can't shut the others out. Once they've been taking the engine for a whole `--turn` in
place of the first of the others, that one is *overdue*, and new quick ones join behind it. Time that
it spent behind searches that aren't quick doesn't count.

## When the engine is lost

If a stopped search never ends, the bridge reconnects, and tells both that search's client and the
queued ones. The stopped search fails, as does any that has the engine when its connection is lost.

**Queued searches outlast a brief outage.** After the loss of a connection that had finished its
handshake, they keep their places, with one warning. So do those that are queued meanwhile, with none.
They all fail at the first attempt to connect that fails `--reply-timeout` or more after that loss.
From then on, or if the bridge has never reached its engine, a `go` fails if the next attempt does.

## Limits

- Only a new engine process for each connection is promised to be safe. One that outlives its
  connection can give the next client an old search's move, as the next section says.
- An engine that opens with a line such as `info hashfull 0` can't be used, since it seems to be on
  a search that never ends.
- An engine may refuse a strange position that the bridge accepts, such as one with nine pawns. It
  may then answer for its last position, and you're only warned if it sends an `info` line about it.
- An engine's remark changes no verdict, so a solve can say `sound` after
  `info string engine: invalid position`. It's up to you to read it. A solve passes on no remark
  about a later move, and none that doesn't begin `info string`.
- Solves that share the engine need a `--turn` longer than their tries. Otherwise each cuts the
  other's tries short, second ones too, and both end `incomplete`.
- Steady quick searches can cost a solve a whole `--turn` for each move.
- A command that's left out takes the rest of its line with it. After a lost newline, as in
  `debug on position …`, you're told that `debug` isn't supported, and your next `go` searches your
  old position.
- An address may hold any number of connections, so one client's idle ones can keep newcomers out.
- A full bridge may drop a client that hasn't finished its first line. Only clients that have are
  sure of a turn.
- Half a line from any client can delay the news of a shutdown by up to 4 s.

## How it tells searches apart

UCI's lines don't say which search they're from. So the engine gets one search at a time, which owns
the lines from its `go` to the next `bestmove`. Then the bridge sends `ucinewgame` and `isready`, and
drops all that arrives up to the `readyok`. The next position goes out together with its `go`, so an
`info string` about that position reaches its client. In a solve, that's just for the first move.

That takes three things on trust. **If the engine breaks one, a client can get another position's
answer,** and no proof below rules that out.
- It searches the position that it was just given. With a strange one, it may not.
- It says no more about a search once it has sent that search's `bestmove` and a later `readyok`.
- If it's still on a search from an earlier connection, it shows that, or stops, before the first
  `go` on the new one. It has `--stop-timeout` for that if this run of the bridge left it searching,
  and otherwise only as long as the handshake takes. A new process for each connection is safe.

## What's proved, and what's only tested

The numbers are those of the rules in NOTES.md. The proofs are about commands and engine lines once
they've been parsed, and about what's queued for a client or ordered of the engine. They take the
standard library's claims as given. "Legal" means by the rules in src/board.stet. **That those are
the rules of chess is only tested,** against a separate model and against published counts of moves.
`stet prove --list-claims` prints the claims.

**Whose line it is (1).**
- On one connection, the engine gets no order but `stop` between a `go` and the next `bestmove`.
- An engine's line is credited to the search whose `go` is unanswered, or to none if there's no such
  search. A client only gets the line if it's waiting for that very search.
- No two clients ever have one id, even after one has left. A connection only gives commands and
  takes lines under the id that it joined with.
- Once a client sends `position`, `go` or `ucinewgame`, no more lines of its old search are queued
  for it.

**Which position it's for (2).**
- While a client is connected, each of its searches goes to the engine with the limits of its own
  `go`, and the position that was set when that `go` came. A try has that `go`'s numbered limits, and
  one of the moves that it asks for.
- After a refused position or an unknown command, a client has no position until it sets another.
- Each search begins with an `isready` that the engine answers, then its position, and then its `go`,
  with no other order between. If the engine has shown any sign of a search from an earlier
  connection, a `bestmove` came before that `isready` was sent.
- A line of several words is never taken for `uci`, `isready`, `ucinewgame`, `stop` or `quit`.

**One `bestmove` for each `go` (3).**
- Each line from a client is obeyed before the next is read. That it's obeyed just once is only tested.
- A line whose first word is `go` counts as a `go`, even if the rest can't be read.
- Each `go` has had one `bestmove` queued, apart from the latest if it's still being waited for. The
  search lines that are queued after a client's nth `bestmove` are all from its own `go` number n + 1.
- A readable `go` with a position set and no illegal move is accepted, and its search is in the queue
  or has the engine until it ends. That goes for each try of a solve too.
- Before a connection ends, the client's last `go` has had its `bestmove` queued, unless the socket
  broke. That those last lines arrive is only tested.

**Failures (4).**
- Once the engine has been told to stop a search, its move only goes to a client that sent `stop`.
- When a connection to the engine ends or can't be made, each search that isn't queued fails, and its
  client is told. A queued one is kept with a warning if that connection had got through its
  handshake. Otherwise it's kept with none if the last such loss was less than `--reply-timeout` ago,
  and else it fails too. Telling whether there was a handshake, reading the clock and the option, and
  the reason that's given, are only tested.

**A stopped search that never ends (5).**
- The bridge sets its timer for `--stop-timeout` after it ordered the `stop`, and nothing that the
  engine says moves that, apart from a `bestmove`. It gives up on the connection when it next looks
  at or after that time, and no sooner.
- It then sends nothing more on that connection and takes nothing from it, and tells the clients
  before it connects again. That the socket is closed and a new one opened is only tested.

**Getting a turn (6).**
- The timer for a running search is set for `--max-search` after its `go`, or for `--turn` if that's
  less and anyone is queued. The search is stopped when the bridge next looks at or after that time.
  Telling whether anyone is queued is only tested.
- The bridge only waits with no timer if the engine is idle and nobody is first in the queue.
- Each write to the engine has `--reply-timeout` as its time limit. That the bridge then reconnects is
  only tested.
- Once the queue is timing a search that quick ones have passed, no other client can restart that
  time. The search becomes overdue just when another passes it a whole turn or more later. That each
  such search does get timed, by the right clock and `--turn`, is only tested.
- **That your turn does come is only tested.** It also needs the queue to keep its order, and the
  bridge to be woken by its timer and by its clients.
- That a search runs to its answer when nothing is wrong is only tested too. The proofs would allow a
  bridge that cut every search short, or dropped its `info` lines.

**Legal positions (2, 7 and 8).**
- Each position that the engine is given is legal and has no pass, and each of its moves is legal in
  its turn. Each of a search's `searchmoves` is legal in that search's position, and isn't a pass.
- No legal move or pass leads to a position that has one of the five flaws.
- Once a `position` has been read, it's only refused for its first flaw or its first illegal move.
- The board and moves that the engine is given lead to the same board as the client's moves and
  passes do. With no pass, they're just what the client gave. Reading a FEN into a board, and writing
  the one after a pass, are only tested.

**Whose verdict it is (9 and 10).**
- A solve's moves are just the legal ones, or those of its `searchmoves`, once each and in
  alphabetical order. Each try asks the engine for its own move alone.
- A solve only takes lines from its current try, and no score or bound outlasts its try. A move's
  second try is never taken for its first, and there's no third.
- A move is decided just if its latest try has a readable score that no bound has outdated, and a
  `bestmove` of that move. It's then a key just if that score is a mate in 1 to N.
- A try keeps the shortest mate that a lower bound has shown since its last exact score. If that's
  within N, the move is undecided, or is a key that mates at least as soon.
- Which `info` lines give a score or a bound, and reading those and the `pv`, are only tested. **So
  the second half of rule 10 as a whole is only tested.**
- A move's first try gets `retrying` and no verdict if it's cut short for others. Any other try that's
  cut short is undecided, whatever the engine has said. Either way, a client that's too far behind
  loses the solve instead. Telling which limit cut a try short is only tested.
- A solve queues each remark from its first move's tries for its client, and no other `info` line,
  unless that client is too far behind. Telling which lines are remarks is only tested.
- The verdict that a solve records is the one that's queued for its client, unless that client is too
  far behind and loses the solve.

**The result (10).**
- A result is only `sound`, `short` or `no solution` if every legal move was tried and decided.
- Each result is given just when its table says, and a key that goes with it is a shortest one. Which
  of those wins a tie is only tested.
- `stop` ends a solve at once, with the result of the verdicts so far.
- The rules for a verdict and for a result are each proved by themselves. **That a solve gives them
  your N, its try's score and its own verdicts is only tested.**
- That a solve goes on to its last move, and that each try joins the back of the queue, are only
  tested.

**Going ahead (11).** The queue has a front part, for quick and overdue searches, and a back part.
- A `go` counts as quick just as "A quick look" says. If it's accepted, it joins the front part just
  if it's quick, whatever it abandons.
- The queue hands out the first search of its front part, or else the first of its back part.
- Rule 11 itself, that each part keeps its order, through a reconnect too, is only tested.

**Slow clients (6).** What's queued for a client is held in at most one piece for each 4 KiB, and
one more, however short its lines are. **That the bridge stays within its memory is only tested.**

No index or conversion in the bridge's own code can fail. It can still panic at a few stated
assumptions, such as that a queued client has a search, which are **checked as it runs**.

**Only tested,** besides those, with scripted engines and never a real one: the rest of parsing,
including which lines show a leftover search; waiting for one after a reconnect; writing positions,
limits, replies, verdicts and results as text, and passing that to the sockets; `uci` and `isready`;
the options; the lengths of the other time limits; the limits on slow clients and long lines; and
shutting down. src/scenes/ runs the whole program on a simulated network. src/bridge.tests tries
generated orders of events, with clients that send every kind of command but `quit`, and engines that
are fresh on each connection or outlive it. src/search_queue.tests holds the queue against a plain
list. src/client.tests holds drawn positions, moves and passes against the model of chess, and
src/solve.tests holds verdicts and results against drawn scores and bounds. test/load.py runs the
built program with 200 clients, the longest lines, the largest solves and floods. test/memory.py runs
it under a memory limit, with clients that have stopped reading.
