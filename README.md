# Problem Solving Engine Bridge

This program lets composers of chess problems share one chess engine, and check with it that a
problem is *sound*: that just one first move, the *key*, mates in the stated number of moves, and
that none mates sooner. A second key is called a *cook*.

It's a TCP proxy for UCI, the text protocol that engines speak, and to each client it looks like an
engine of its own. An engine's lines don't say which search they're from, so a late answer could be
credited to the next position. The bridge is there to prevent that.

## Is my problem sound?

This example checks Morphy's mate in two. It uses a scripted engine that knows just that problem, so
you only need Stet and Python 3. Run it from the project's top folder:

```sh
stet build
python3 demo/engine.py 9000 & engine=$!
tmp/main --listen 127.0.0.1:9001 --engine 127.0.0.1:9000 & bridge=$!
python3 demo/ask.py 9001 'position fen kbK5/pp6/1P6/8/8/8/8/R7 w - -' 'go solve mate 2'
kill $bridge $engine
```

The bridge has the engine search each legal move by itself, which is called a *try*. You get a
verdict on each move, and then the result of the whole *solve*. After the build, the example prints:

```text
listening on 127.0.0.1:9001
info string no mate a1a2
info string no mate a1a3
info string no mate a1a4
info string no mate a1a5
info string key a1a6 mate 2 pv a1a6 b7a6 b6b7
info string no mate a1a7
info string no mate a1b1
info string no mate a1c1
info string no mate a1d1
info string no mate a1e1
info string no mate a1f1
info string no mate a1g1
info string no mate a1h1
info string no mate b6a7
info string no mate c8d7
info string no mate c8d8
info string result: sound
bestmove a1a6
```

The result is the first of these that holds, for a `mate N`:

| Result | When | `bestmove` |
|-|-|-|
| `cooked` | two or more keys | the shortest key, alphabetically first on a tie |
| `incomplete` | any legal move is undecided or untried | `0000` |
| `no solution` | no key | `(none)` |
| `short` | the key mates in fewer than N | the key |
| `sound` | otherwise | the key |

**A verdict is only as good as the engine's search.** One that's too shallow can miss a key or a
cook. And an engine that never ends a `go mate` which finds no mate needs a further limit, as in
`go solve mate 2 depth 20`, or each such try runs until it's cut short.

### With a real engine

To check your own problems, put a UCI engine on a TCP port in place of the script, with a new process
for each connection. With socat and Stockfish, for example:

    socat TCP-LISTEN:9000,bind=127.0.0.1,fork,reuseaddr EXEC:stockfish

Any program that sends lines over TCP can be a client, if it keeps its connection open until the
`bestmove` comes. There's no sign-in, so listen only where you trust everyone who can connect.

| Option | Default | What it sets |
|-|-|-|
| `--reply-timeout` | 10s | The engine has this long to accept a connection, to shake hands, to get ready for a search, or to read more of what it's sent. Queued searches also outlast an outage for this long. |
| `--stop-timeout` | 5s | The engine has this long to finish a stopped search before the bridge reconnects, and as long again afterward. |
| `--turn` | 1m | A search may run this long if another is waiting. Quick searches may keep passing another for as long. |
| `--max-search` | 1h | No search may run longer than this. |

## What's proved, and what's only tested

The numbers are those of the rules in NOTES.md, and `stet prove --list-claims` prints the exact
claims. Read these warnings first.

- **The bridge has never been tested with a real engine,** only with scripted ones.
- **No proof covers the engine.** One that breaks the assumptions in "How it tells searches apart"
  can give you another position's answer.
- **Reading and writing text is only tested.** Apart from the name of a client's command, the proofs
  begin once a line has been parsed, and end at what's queued for a client or ordered of the engine.
- **That you're never told `sound` after the engine has shown a cook is only tested** (10). Reading
  scores and bounds isn't proved, and nor is that a solve judges by your N and its own scores and
  verdicts.
- **That the bridge's legal moves are those of chess is only tested,** against a separate model and
  published counts of moves. "Legal" below means by the rules in src/board.stet.
- **That you get an answer at all is only tested** (6). The proofs would allow a bridge that cut every
  search short, never gave you a turn, or ran out of memory.

These are proved, taking the standard library's claims as given:

- The engine has one search at a time on a connection. A line is only queued for the client that's
  waiting for that very search, and never once it has abandoned it (1).
- While you're connected, each of your searches goes to the engine with the position that was set when
  its `go` came, and with that `go`'s limits. A try has the numbered limits, and one move (2).
- Each `go` has had exactly one `bestmove` queued, in order, unless it's the latest and is still being
  waited for (3).
- Once the engine has been told to stop a search, its move only goes to a client that sent `stop`.
  When the engine is lost, each search either stays in the queue or fails with an error (4).
- If the bridge finds a stopped search unfinished after the stop timeout, it sends nothing more on
  that connection and takes nothing from it, whatever the engine has said meanwhile (5).
- The engine is only given legal positions and moves, and no pass (7). They lead to the same board as
  your own moves and passes do (2). A `position` that can be read is only refused if it's illegal (8).
- A solve only takes lines from its current try. No score outlasts its try, and no move has a third
  try (9).
- A result is only `sound`, `short` or `no solution` if every legal move was tried and decided (10).
  Given N, a try's score, its bound and its `bestmove`, the verdict is the right one. Given N and the
  verdicts, so is the result, apart from which key wins a tie.
- A `go` that's accepted is queued with the quick searches just if "A quick look" says that it's one.
- No index or conversion in the bridge's own code can fail. A few stated assumptions, such as that a
  queued client has a search, are checked as it runs, and it panics if one is false.

Take all else as only tested. That includes the order of the queue (11), that a solve goes on to its
last move, the reason that an error gives, the options and the clock, the limits on slow clients and
long lines, and shutting down.

## What a client can send

| Command | What happens |
|-|-|
| `uci` | You get the engine's `id` lines and `uciok`. |
| `isready` | You get `readyok` as soon as the bridge has an engine, even during a search. If it can't get one, an error comes first. |
| `position` | `startpos` or `fen …`, and perhaps `moves …`. Only your searches use it. It has to be legal, as below. |
| `go` | Your search joins the queue, which is first come, first served, apart from quick searches, as below. You get the engine's `info` lines, and then its `bestmove`. It takes `mate`, `depth`, `nodes`, `movetime`, `infinite`, `searchmoves`, `wtime`, `btime`, `winc`, `binc` and `movestogo`. With `solve`, it checks a whole problem, as below. |
| `stop` | You get the search's last lines and its `bestmove`. If it hasn't begun, it fails. A solve ends at once, with its result so far. |
| `ucinewgame` | It abandons your search. Every search is a new game to the engine anyway. |
| `quit` | It closes your connection, and the engine stays up. |

An unknown command gets an error and clears your position, and does nothing else. `uci`, `isready`,
`ucinewgame`, `stop` or `quit` with any further word counts as one.

**Each `go` gets exactly one `bestmove`.** If the search fails, that's the null move, after a reason:

    info string error: the engine didn't finish a stopped search
    bestmove 0000

A `position`, `go` or `ucinewgame` that comes before your last `go` has been answered *abandons*
that search. It gets an error and `bestmove 0000` at once, and whatever the engine still says about
it is dropped. So to check a list of problems, wait for each `bestmove` before you send the next. An
answer that had already left the bridge can't be called back, so if you do interrupt, count the
bestmoves. Or send `isready` after the new position: nothing about the old search follows that
`readyok`.

**Left out:** `setoption` and the engine's `option` lines (so MultiPV too: look for cooks with
`go solve`), pondering, `debug`, `register`, copy protection, Chess960, fairy pieces, and commands
that only some engines have.

## A solve in detail

`go solve` tries each legal move, or just those in `searchmoves`, in alphabetical order. It needs
`mate N` exactly once, and may also have `depth`, `nodes` and `movetime`. Each try is an ordinary
search of one move, with those limits. In place of the engine's lines, you get one verdict on each
move as its try ends. A position with no legal move gets `no solution` at once, without the engine.

A try is judged by its last `info` line that has a `score`. Words from `string` onward don't count,
nor do lines with `lowerbound`, `upperbound`, or a `multipv` other than 1. But a later
`score mate K lowerbound`, with K from 1 to N, means a mate in K or better. So it *outdates* the
judging line, unless that's itself a mate in 1 to K. It too has to come before any `string`, and
have no other `multipv`.

| Verdict | When |
|-|-|
| `key a1a6 mate K` | The score is `mate K`, with K from 1 to N. That line's `pv` follows, if it has one. |
| `no mate a1a5` | It's any other `cp` or `mate` score. The `pv` follows here too. |
| `undecided a1a5: ` and why | There's no such line, its score can't be read or is outdated, or the `bestmove` is another move. Or `--max-search` cut the try short, or `--turn` cut both of the move's tries short. |

An engine's line that begins `info string` is a *remark*. Those from the first move's tries are
passed on at once, as in `info string engine: invalid position`. Engines repeat themselves, so later
moves' aren't.

Each try takes its own turn, and then the solve joins the back of the queue. It goes on after an
undecided try, and after a reconnect that it was queued for. `stop` ends it at once with the result
of the verdicts so far, and the running try gets no line. Whatever else fails a search fails the
whole solve, with an error and `bestmove 0000`, and no result. That includes abandoning it, and
losing the engine while a try has it.

The first time that `--turn` cuts a move's try short, you get no verdict, but:

    info string retrying a1a2: the search was cut short, since others are waiting

The solve joins the back of the queue, and then tries that move afresh. Nothing that the engine said
in the first try counts for the second. Each move gets its own second try, but never a third, and
none after `--max-search`.

## Illegal positions and moves

A FEN gets `info string error: illegal position: ` and the first of these reasons that holds:
- A side hasn't exactly one king.
- A pawn is on the first or eighth rank.
- The side that isn't to move is in check.
- A castling right lacks its king or its rook on the home square.
- No pawn of the side that isn't to move can have just stepped over the en passant square. That
  takes the right rank, the pawn on the square beyond, and both this square and the pawn's starting
  square empty. No capture need be possible.

Any other position is welcome, even mate, stalemate, or one with nine pawns or no game behind it.

Each of `moves` has to be legal in its turn, and the first that isn't gets an error such as
`illegal move b7b5`. Castling is the king's two-square move, a promotion letter comes just when a
pawn promotes, and draws make no move illegal. After either error, you have no position set.

**To pass,** for a threat or set play, give the move `0000`. That's illegal in check, and ends any en
passant right. Not all engines take it, so the engine gets the diagram after your last pass, as a FEN
with the counters `0 1`, and then any later moves.

Each of `searchmoves` has to be legal in your position, and a pass never is. Otherwise that `go`
fails with the same `illegal move` error, and your position stays set.

## A quick look

To go ahead in the queue, ask for a second or less, as in `go movetime 1000` or
`go mate 2 movetime 500`. A `go` is *quick* if it has a `movetime`, none of its `movetime`s is over
1000, and it has neither `infinite` nor `solve`. So a solve's tries are never quick.

A quick search joins the queue behind the other quick ones, and ahead of the rest. It still waits for
the search or try that has the engine, for up to that one's `--turn`. It's stopped, abandoned and
answered as any other is.

Quick searches can't shut the others out. Once they've been taking the engine for a whole `--turn` in
place of the first of the others, that one is *overdue*, and new quick ones join behind it. Time that
it spent behind searches that aren't quick doesn't count.

## When the engine is lost

If a stopped search never ends, the bridge reconnects, and tells both that search's client and the
queued ones. The stopped search fails, as does any that has the engine when its connection is lost,
and it isn't run again.

**Queued searches outlast a brief outage.** After the loss of a connection that had finished its
handshake, they keep their places, with one warning. So do those that are queued meanwhile, with none.
They all fail at the first attempt to connect that fails `--reply-timeout` or more after that loss.
From then on, or if the bridge has never reached its engine, a `go` fails if the next attempt does.

## Limits

- Only a new engine process for each connection is promised to be safe. One that outlives its
  connection can give the next client an old search's move, as the next section says.
- An engine that opens with a line such as `info hashfull 0` can't be used, since it seems to be on
  a search that never ends.
- An engine may refuse a strange position that the bridge accepts, such as one with nine pawns. It
  may then answer for its last position, and you're only warned if it sends an `info` line about it.
- An engine's remark changes no verdict, so a solve can say `sound` after
  `info string engine: invalid position`. It's up to you to read it. A solve passes on no remark
  about a later move, and none that doesn't begin `info string`.
- Solves that share the engine need a `--turn` longer than their tries. Otherwise each cuts the
  other's tries short, second ones too, and both end `incomplete`.
- Steady quick searches can cost a solve a whole `--turn` for each move.
- A command that's left out takes the rest of its line with it. After a lost newline, as in
  `debug on position …`, you're told that `debug` isn't supported, and your next `go` searches your
  old position.
- An address may hold any number of connections, so one client's idle ones can keep newcomers out.
- A full bridge may drop a client that hasn't finished its first line. Only clients that have are
  sure of a turn.
- Half a line from any client can delay the news of a shutdown by up to 4 s.

## How it tells searches apart

UCI's lines don't say which search they're from. So the engine gets one search at a time, which owns
the lines from its `go` to the next `bestmove`. Then the bridge sends `ucinewgame` and `isready`, and
drops all that arrives up to the `readyok`. The next position goes out together with its `go`, so an
`info string` about that position reaches its client. In a solve, that's just for the first move.

That takes three things on trust. **If the engine breaks one, a client can get another position's
answer,** and no proof rules that out.
- It searches the position that it was just given. With a strange one, it may not.
- It says no more about a search once it has sent that search's `bestmove` and a later `readyok`.
- If it's still on a search from an earlier connection, it shows that, or stops, before the first
  `go` on the new one. It has `--stop-timeout` for that if this run of the bridge left it searching,
  and otherwise only as long as the handshake takes. A new process for each connection is safe.

## Where the code is

Start with src/bridge.stet, which has the state that all connections share and never waits.

| In src/ | What's there |
|-|-|
| main.stet | The options, and starting up |
| talk.stet, link.stet | A client's socket, and the engine's |
| bridge.stet, search_queue.stet | Who gets the engine, who gets each line, and who outlasts an outage |
| client.stet, job.stet, outbox.stet | A client's commands, its latest `go`, and what it has yet to be sent |
| engine.stet | What to send the engine next, and which search each of its lines belongs to |
| search.stet, failure.stet | A search, its name, and the reasons that it can fail |
| solve.stet, verdict.stet, outcome.stet | A solve's tries, the verdict on each move, and the result |
| command.stet, limits.stet, reply.stet | Reading a client's lines, and the engine's |
| position.stet, notation.stet, board.stet | Positions, their text, and the rules of chess |
| wire.stet, transcript.stet | What the engine and a client have said, as the claims see it |

`stet prove` checks the claims, and `stet test --scripts` runs the tests. A module's own tests are in
the .tests file beside it, and src/bridge.tests tries generated orders of events. src/main.tests and
src/scenes/ run the whole program on a simulated network. The scripts in test/ run the built program
under load, under a memory limit, and on the example above.
