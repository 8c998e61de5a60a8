# Problem Solving Engine Bridge

A TCP proxy that lets chess problem composers share one UCI engine, without a late answer being
credited to the next position. To each client, it looks like an engine of its own.

## Running it

Put your engine on a TCP port, with a new process for each connection, as inetd or
`socat TCP-LISTEN:9000,bind=127.0.0.1,fork,reuseaddr EXEC:stockfish` does. Then:

    stet build
    tmp/main --listen 127.0.0.1:9001 --engine 127.0.0.1:9000

Connect to port 9001, and keep the connection open until the `bestmove` comes. Here `>` marks what
you send, and the other lines depend on your engine:

    > position fen kbK5/pp6/1P6/8/8/8/8/R7 w - -
    > go mate 2
    info depth 3 score mate 2 pv a1a6 b7a6 b6b7
    bestmove a1a6

There's no sign-in, so listen only where you trust everyone who can connect.

| Option | Default | How long |
|-|-|-|
| `--reply-timeout` | 10s | the engine has to accept a connection, to shake hands, or to get ready for a search |
| `--stop-timeout` | 5s | it has to finish a stopped search, before the bridge reconnects |
| `--turn` | 1m | a search may run if another is waiting |
| `--max-search` | 1h | any search may run |

## What a client can send

| Command | What happens |
|-|-|
| `uci` | You get the engine's `id` lines and `uciok`. |
| `isready` | You get `readyok` as soon as the bridge has an engine, even during a search. If it can't get one, an error comes first. |
| `position` | `startpos` or `fen …`, and perhaps `moves …`. Only your searches use it. |
| `go` | Your search joins the queue, which is first come, first served. It takes `mate`, `depth`, `nodes`, `movetime`, `infinite`, `searchmoves`, `wtime`, `btime`, `winc`, `binc` and `movestogo`. |
| `stop` | You get the search's last lines and its `bestmove`. If it hasn't begun, it fails. |
| `ucinewgame` | It abandons your search. Every search is a new game to the engine anyway. |
| `quit` | It closes your connection, and the engine stays up. |

**Each `go` gets exactly one `bestmove`.** If the search fails, that's the null move, after a reason:

    info string error: the engine didn't finish a stopped search
    bestmove 0000

A `position`, `go` or `ucinewgame` that comes before your last `go` has been answered *abandons*
that search. It fails at once, and whatever the engine still says about it is dropped. So to check
a list of problems, wait for each `bestmove` before you send the next. An answer that had already
left the bridge can't be called back, so if you do interrupt, count the bestmoves. Or send `isready`
after the new position: nothing about the old search follows that `readyok`.

**Left out:** `setoption` and the engine's `option` lines (so MultiPV too: look for cooks with
`searchmoves`), pondering, `debug`, `register`, copy protection, Chess960, fairy pieces, and commands
that only some engines have. A position's form is checked, but not whether it or its moves are legal.

## How it tells searches apart

UCI's lines don't say which search they're from. So the engine gets one search at a time, which owns
the lines from its `go` to the next `bestmove`. Then the bridge sends the next position and
`isready`, and drops all that arrives before it sends the next `go`.

That takes three things on trust. The engine searches the position that it was last given. It says
no more about a search once it has sent both that search's `bestmove` and a later `readyok`. And if
it's still on a search from an earlier connection, it shows that, or stops when it's told to, before
the first `go` on the new one.

## What's proved, and what's only tested

Proved, of the rules in src/wire.stet, engine.stet, client.stet and outbox.stet:
- On one connection, the engine gets no order but `stop` between a `go` and the next `bestmove`.
- A `go` is only ordered after that search's own position, and straight after an `isready` that has
  been answered.
- A line is credited to the search whose `go` is unanswered, or to none if there's no such search. A
  client is only offered the line under that search's name.
- Once a client sets another position or sends another `go`, no more lines of its old search are
  queued for it.
- Each `go` has had one `bestmove` queued, apart from the latest if it's still being waited for. The
  search lines that are queued after a client's nth `bestmove` are all from its own `go` number n + 1.
- No index or conversion in the bridge's own code can fail. It can still panic at a few stated
  assumptions, such as that a queued client has a search, which are checked as it runs.

Only tested, with scripted engines and never a real one: reading and writing the lines, passing them
between the sockets and those rules, the queue's order, all time limits, reconnecting, searches left
over from an earlier connection, and that an answer or a failure does come in the end. src/main.tests
runs the whole program on a simulated network, src/bridge.tests tries generated orders of events,
and test/load.py runs the built program with 200 clients, the longest lines and floods.
