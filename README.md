# Problem Solving Engine Bridge

A TCP proxy that lets chess problem composers share one UCI engine, without a late answer being
credited to the next position. To each client, it looks like an engine of its own.

## Running it

Put your engine on a TCP port, with a new process for each connection, as inetd or
`socat TCP-LISTEN:9000,bind=127.0.0.1,fork,reuseaddr EXEC:stockfish` does. Then:

    stet build
    tmp/main --listen 127.0.0.1:9001 --engine 127.0.0.1:9000

Connect to port 9001, and keep the connection open until the `bestmove` comes. Here `>` marks what
you send, and the other lines depend on your engine:

    > position fen kbK5/pp6/1P6/8/8/8/8/R7 w - -
    > go mate 2
    info depth 3 score mate 2 pv a1a6 b7a6 b6b7
    bestmove a1a6

There's no sign-in, so listen only where you trust everyone who can connect.

| Option | Default | How long |
|-|-|-|
| `--reply-timeout` | 10s | the engine has to accept a connection, to shake hands, or to get ready for a search |
| `--stop-timeout` | 5s | it has to finish a stopped search, before the bridge reconnects, and again afterward |
| `--turn` | 1m | a search may run if another is waiting |
| `--max-search` | 1h | any search may run |

## What a client can send

| Command | What happens |
|-|-|
| `uci` | You get the engine's `id` lines and `uciok`. |
| `isready` | You get `readyok` as soon as the bridge has an engine, even during a search. If it can't get one, an error comes first. |
| `position` | `startpos` or `fen …`, and perhaps `moves …`. Only your searches use it. |
| `go` | Your search joins the queue, which is first come, first served. It takes `mate`, `depth`, `nodes`, `movetime`, `infinite`, `searchmoves`, `wtime`, `btime`, `winc`, `binc` and `movestogo`. |
| `stop` | You get the search's last lines and its `bestmove`. If it hasn't begun, it fails. |
| `ucinewgame` | It abandons your search. Every search is a new game to the engine anyway. |
| `quit` | It closes your connection, and the engine stays up. |

**Each `go` gets exactly one `bestmove`.** If the search fails, that's the null move, after a reason:

    info string error: the engine didn't finish a stopped search
    bestmove 0000

A `position`, `go` or `ucinewgame` that comes before your last `go` has been answered *abandons*
that search. It fails at once, and whatever the engine still says about it is dropped. So to check
a list of problems, wait for each `bestmove` before you send the next. An answer that had already
left the bridge can't be called back, so if you do interrupt, count the bestmoves. Or send `isready`
after the new position: nothing about the old search follows that `readyok`.

**Left out:** `setoption` and the engine's `option` lines (so MultiPV too: look for cooks with
`searchmoves`), pondering, `debug`, `register`, copy protection, Chess960, fairy pieces, and commands
that only some engines have. A position's form is checked, but not whether it or its moves are legal.

## How it tells searches apart

UCI's lines don't say which search they're from. So the engine gets one search at a time, which owns
the lines from its `go` to the next `bestmove`. Then the bridge sends `ucinewgame` and `isready`, and
drops all that arrives up to the `readyok`. The next position goes out together with its `go`, so an
`info string` about that position reaches its client.

That takes three things on trust. **If the engine breaks one, a client can get another position's
answer,** and no proof below rules that out.
- It searches the position that it was just given. With an illegal position or move, it may not.
- It says no more about a search once it has sent that search's `bestmove` and a later `readyok`.
- If it's still on a search from an earlier connection, it shows that, or stops, before the first
  `go` on the new one. It has `--stop-timeout` for that if this run of the bridge left it searching,
  and otherwise only as long as the handshake takes. A new process for each connection is safe.

## What's proved, and what's only tested

The numbers are those of the rules in NOTES.md. The proofs are about commands and engine lines once
they've been parsed, and about what's queued for a client or ordered of the engine. They take the
standard library's claims as given. `stet prove --list-claims` prints them.

**Whose line it is (1).**
- On one connection, the engine gets no order but `stop` between a `go` and the next `bestmove`.
- A line is credited to the search whose `go` is unanswered, or to none if there's no such search. A
  client is only offered the line under that search's name, and only takes it under its own.
- No two clients ever have one id, even after one has left. A connection only gives commands and
  takes lines under the id that it joined with.
- Once a client sends `position`, `go` or `ucinewgame`, no more lines of its old search are queued
  for it.

**Which position it's for (2).**
- While a client is connected, a search that's given to the engine as its nth has the limits of its
  nth `go`, and the position that it had set then. After an unreadable position or an unknown
  command, it has none until it sets another.
- A `go` is only ordered straight after that search's own position, and that straight after an
  `isready` that has been answered. If the engine has shown any sign of a search from an earlier
  connection, a `bestmove` came before that `isready` was sent.

**One `bestmove` for each `go` (3).**
- Each line that's read from a client is obeyed before the next is read, and one whose first word is
  `go` counts as a `go`, even if the rest can't be read. That it's obeyed just once is only tested.
- Each `go` has had one `bestmove` queued, apart from the latest if it's still being waited for. The
  search lines that are queued after a client's nth `bestmove` are all from its own `go` number n + 1.
- A readable `go` with a position set is accepted, and its search is in the queue or has the engine
  until it ends.
- Before a connection ends, the client's last `go` has had its `bestmove` queued, unless the socket
  broke. That those last lines arrive is only tested.

**Failures (4).**
- Once the engine has been told to stop a search, its move only goes to a client that sent `stop`.
- When a connection to the engine ends or can't be made, each client with a search is told. That
  search fails, unless it's queued and the connection had got through its handshake. Which reason
  is given, and its words, are only tested.

**A stopped search that never ends (5).**
- The bridge sets its timer for `--stop-timeout` after it ordered the `stop`, and nothing that the
  engine says moves that, apart from a `bestmove`. It gives up on the connection when it next looks
  at or after that time, and no sooner.
- It then sends nothing more on that connection and takes nothing from it, and tells the clients
  before it connects again. That the socket is closed and a new one opened is only tested.

**Getting a turn (6).**
- The timer for a running search is set for `--max-search` after its `go`, or for `--turn` if that's
  less and anyone is queued. The search is stopped when the bridge next looks at or after that time.
- The bridge only waits with no timer if the engine is idle and nobody is first in the queue.
- That a turn does come is only tested. It also needs the queue to keep its order, and the bridge to
  be woken by its timer and by its clients.
- So is that a search runs to its answer when nothing is wrong. The proofs would allow a bridge that
  cut every search short, or dropped its `info` lines.

No index or conversion in the bridge's own code can fail. It can still panic at a few stated
assumptions, such as that a queued client has a search, which are **checked as it runs**.

**Only tested,** besides those, with scripted engines and never a real one: the rest of parsing,
including which lines show a leftover search; waiting for one after a reconnect; writing positions,
limits and replies as text, and passing that to the sockets; `uci` and `isready`; the options; the
lengths of the other time limits; the limits on slow clients and long lines; and shutting down.
src/main.tests runs the whole program on a simulated network. src/bridge.tests tries generated orders
of events, with clients that send every kind of command but `quit`, and engines that are fresh on
each connection or outlive it. test/load.py runs the built program with 200 clients, the longest
lines and floods.
