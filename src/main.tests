// These tests run the real main on a simulated network and clock. Each plays the engine's part
// line by line, on the connection named "engine".
import tasks
import server/scenarios {
  checkpoint, close, listen_at, send_sigterm, wait, write_bytes, write_bytes_until,
}

with scenarios

fn command_line(options: Str) -> Text {
  "--listen 127.0.0.1:8090 --engine 127.0.0.1:9000 {options}"
}

// Runs a scene that begins with no engine to connect to.
fn with_bridge_alone(options: Str = "", scene: fn()) {
  scenarios.run(main, settings: command_line(options).words().list(), scene)
}

// Runs a scene that begins with an idle engine.
fn with_bridge(options: Str = "", scene: fn()) {
  with_bridge_alone(options, () => {
    start_engine()
    scene()
  })
}

// Sends text on the named connection, which stays open, and returns what arrives in 200 ms.
fn send(connection: Str, text: Str) -> Text {
  write_bytes(connection, text, 200ms).bytes().utf8_lossy()
}

fn receive(connection: Str) -> Text { send(connection, "") }

fn is_closed(connection: Str) -> Bool { write_bytes(connection, "", 200ms).is_closed() }

// Waits for the bridge's next connection to the engine.
fn accept_bridge() {
  listen_at("engine", 9000)
  expect write_bytes("engine", "", 3s).bytes() == "uci\n"
}

// Plays the handshake, apart from its last line.
fn greet_bridge() {
  greeting = "Fish 1\nid name Fish 1\nid author A. Angler\noption name Ponder type check\nuciok\n"
  expect send("engine", greeting) == "stop\nisready\n"
}

fn shake_hands() {
  greet_bridge()
  expect send("engine", "readyok\n") == ""
}

fn start_engine() {
  accept_bridge()
  shake_hands()
}

const engine_lost = "the connection to the engine was lost"
const no_engine = "the engine can't be reached"
const never_stopped = "the engine didn't finish a stopped search"

fn error(message: Str) -> Text { "info string error: {message}\n" }

fn failure(message: Str) -> Text { error(message) + "bestmove 0000\n" }

fn reconnecting(message: Str) -> Text {
  error("{message}, so this search is waiting for the bridge to reconnect")
}

const morphy = "position fen kbK5/pp6/1P6/8/8/8/8/R7 w - - 0 1\n"
const fools_mate = "position startpos moves f2f3 e7e5 g2g4\n"

const new_game = "ucinewgame\nisready\n"

// The engine says `last_words`, and is then expected to be given this search.
fn expect_search(last_words: Str, position: Str, go: Str) {
  expect send("engine", last_words) == new_game
  expect send("engine", "readyok\n") == "{position}{go}"
}

// Accepts the connection that follows one which ended during a search. The bridge then listens.
fn accept_wary_bridge() {
  accept_bridge()
  expect send("engine", "uciok\n") == "stop\n"
}

// Stays silent until the bridge stops listening. Only the `readyok` is then left of the handshake.
fn outwait_wary_bridge() { expect write_bytes("engine", "", 5s).bytes() == "isready\n" }

// Replaces an engine that was searching with a new one, which is expected to be given this search.
fn start_engine_for(position: Str, go: Str) {
  accept_wary_bridge()
  expect write_bytes("engine", "", 4500ms).bytes().is_empty()
  expect write_bytes("engine", "", 500ms).bytes() == "isready\n"
  expect_search("readyok\n", position, go)
}

// Has the client start a search on an idle engine.
fn start_search(client: Str, position: Str, go: Str) {
  expect send(client, "{position}{go}") == ""
  expect_search("", position, go)
}

test "a client learns the engine's name, and quits" {
  with_bridge(() => {
    expect send("ann", "uci\r\n\nisready\n")
      == "id name Fish 1\nid author A. Angler\nuciok\nreadyok\n"
    expect write_bytes("ann", "quit\n", 200ms).is_closed()
  })
}

test "a client's handshake waits for the engine's" {
  with_bridge_alone(() => {
    accept_bridge()
    expect send("ann", "isready\nuci\n") == ""
    shake_hands()
    expect receive("ann") == "readyok\nid name Fish 1\nid author A. Angler\nuciok\n"
  })
}

test "a readiness check says that the engine is down, until it's back" {
  with_bridge(() => {
    close("engine")
    reply = write_bytes("ann", "isready\n", 3s)
    expect reply.bytes() == error(no_engine) + "readyok\n"
    start_engine()
    expect send("ann", "isready\n") == "readyok\n"
  })
}

test "an engine that doesn't finish its handshake is dropped" {
  with_bridge_alone(() => {
    accept_bridge()
    _ = send("engine", each("", "readyok\n", "uciok\n", "uciok\nreadyok\n"))
    expect send("ann", "uci\n") == ""
    wait(10s)
    expect receive("ann") == error("the engine didn't finish its handshake") + "uciok\n"
    expect is_closed("engine")
  })
}

test "an engine that never ends its line is dropped" {
  with_bridge(() => {
    expect write_bytes("engine", "x".repeat(70_000), 1s).is_closed()
  })
}

test "a command that's left out or unknown gets an error, and the client carries on" {
  with_bridge(() => {
    expect send("ann", "debug on\n") == "info string error: debug isn't supported\n"
    expect send("ann", "xboard\nisready\n")
      == error("unknown command, so set the position again") + "readyok\n"
  })
}

test "a line that's too long ends the connection" {
  with_bridge(() => {
    reply = write_bytes("ann", "x".repeat(20_000), 200ms)
    expect reply.bytes() == "info string error: the line is too long\n"
    expect reply.is_closed()
  })
}

test "a client may be silent for long between lines, but not within one" {
  with_bridge(() => {
    expect send("ann", "isready\n") == "readyok\n"
    expect send("bo", "isready\nposit") == "readyok\n"
    wait(58s)
    expect receive("bo") == ""
    wait(2s)
    expect receive("bo") == error("the line took too long to arrive")
    wait(4m)
    expect send("ann", "isready\n") == "readyok\n"
  })
}

test "a shutdown doesn't wait for an idle client" {
  with_bridge(() => {
    expect send("ann", "isready\n") == "readyok\n"
    since = checkpoint()
    send_sigterm()
    expect since.exit_codes() == [0]
    expect checkpoint().at - since.at < 1000
    expect receive("ann") == "info string error: the bridge is shutting down\n"
  })
}

test "a search's lines reach its client as they come, and nobody else" {
  with_bridge(() => {
    expect send("bo", fools_mate) == ""
    start_search("ann", morphy, "go mate 2\n")
    _ = send("engine", "info depth 1\r\ninfo depth 3 score mate 2 p")
    expect send("ann", "isready\n") == "info depth 1\nreadyok\n"
    _ = send("engine", "v a1a6\nreadyok\nbestmove a1a6 ponder b7a6\n")
    expect receive("ann") == "info depth 3 score mate 2 pv a1a6\nbestmove a1a6 ponder b7a6\n"
    expect receive("bo") == ""
  })
}

test "searches that aren't quick take turns in order, each with its own client's position" {
  with_bridge(() => {
    start_search("ann", morphy, "go mate 2\n")
    expect send("bo", "{fools_mate}go mate 1\n") == ""
    expect send("cy", "position startpos\ngo depth 1\n") == ""
    expect receive("engine") == ""

    expect_search("bestmove a1a6\n", fools_mate, "go mate 1\n")
    expect send("ann", "go depth 9\n") == "bestmove a1a6\n"
    expect_search("bestmove d8h4\n", "position startpos\n", "go depth 1\n")
    expect_search("bestmove e2e4\n", morphy, "go depth 9\n")
    expect receive("bo") == "bestmove d8h4\n"
    expect receive("cy") == "bestmove e2e4\n"
  })
}

test "what trails a bestmove isn't credited to the next search" {
  with_bridge(() => {
    start_search("ann", morphy, "go mate 2\n")
    expect send("bo", "{fools_mate}go mate 1\n") == ""
    expect send("engine", "bestmove a1a6\ninfo nodes 9\n") == new_game
    expect send("engine", "info nodes 10\nbestmove a1a6\n") == ""
    expect send("engine", "readyok\nbestmove a1a6\n") == "{fools_mate}go mate 1\n"
    _ = send("engine", "bestmove d8h4\n")
    expect receive("ann") == "bestmove a1a6\n"
    expect receive("bo") == "bestmove d8h4\n"
  })
}

test "a go after a line that can't be read doesn't search the old position" {
  with_bridge(() => {
    expect send("ann", "go mate 1\n") == failure("no position is set")
    expect send("ann", "{morphy}go ponder\n") == failure("the search's limits can't be read")
    expect send("ann", "position fen 8/8 w - -\ngo mate 1\n")
      == error("the position can't be read") + failure("no position is set")
    expect send("ann", "{morphy}postion startpos\ngo mate 1\n")
      == error("unknown command, so set the position again") + failure("no position is set")
    expect receive("engine") == ""
  })
}

test "an unknown command clears the position during a search, and leaves that search alone" {
  with_bridge(() => {
    start_search("ann", morphy, "go infinite\n")
    expect send("ann", "positon startpos\n") == error("unknown command, so set the position again")
    expect send("engine", "info depth 1\n") == ""
    expect send("ann", "go mate 2\n")
      == "info depth 1\n" + failure("the search was abandoned") + failure("no position is set")
    expect receive("engine") == "stop\n"
    expect send("engine", "bestmove a1a6\n") == ""
    expect receive("ann") == ""
  })
}

test "a go that can't be read abandons the last search, and gets a bestmove of its own" {
  with_bridge(() => {
    start_search("ann", morphy, "go infinite\n")
    expect send("bo", "{fools_mate}go mate 1\n") == ""

    // Bo's search is queued, and Ann's is running.
    for client in ["bo", "ann"] {
      expect send(client, "go mate x\n")
        == failure("the search was abandoned") + failure("the search's limits can't be read")
    }

    expect receive("engine") == "stop\n"
    expect send("engine", "bestmove a1a6\n") == ""
    expect receive("ann") == ""
  })
}

test "a lost engine fails its search, and the next one runs after a reconnect" {
  with_bridge(() => {
    start_search("ann", morphy, "go mate 2\n")
    expect send("bo", "{fools_mate}go mate 1\n") == ""
    _ = send("engine", "bestmove a1a")
    start_engine_for(fools_mate, "go mate 1\n")
    _ = send("engine", "bestmove d8h4\n")

    expect receive("ann") == failure(engine_lost)
    expect receive("bo") == reconnecting(engine_lost) + "bestmove d8h4\n"
  })
}

test "an engine that doesn't get ready fails the search" {
  with_bridge(() => {
    expect send("ann", "{morphy}go mate 2\n") == ""
    wait(10s)
    expect receive("ann") == failure("the engine didn't get ready for the search")
    expect is_closed("engine")
  })
}

test "a stopped search still gets its last lines and its bestmove" {
  with_bridge(() => {
    start_search("ann", morphy, "go infinite\n")
    expect send("bo", "stop\n") == ""
    expect receive("engine") == ""

    expect send("ann", "stop\nstop\n") == ""
    expect send("engine", "") == "stop\n"
    expect send("engine", "info nodes 9\nbestmove a1a6\n") == ""
    expect send("ann", "stop\n") == "info nodes 9\nbestmove a1a6\n"

    // None of those stops carries over to the next search.
    start_search("ann", morphy, "go infinite\n")
    expect receive("engine") == ""
  })
}

test "a late answer isn't passed off as the one for the client's next position" {
  with_bridge(() => {
    start_search("ann", morphy, "go infinite\n")
    first = each("stop\n", "ucinewgame\n", "")
    expect send("ann", "{first}{fools_mate}go mate 1\n") == failure("the search was abandoned")
    expect receive("engine") == "stop\n"

    // A readyok doesn't show that the search is over.
    expect send("engine", "readyok\ninfo score mate 2 pv a1a6\n") == ""
    expect_search("bestmove a1a6\n", fools_mate, "go mate 1\n")
    _ = send("engine", "info score mate 1 pv d8h4\nbestmove d8h4\n")
    expect receive("ann") == "info score mate 1 pv d8h4\nbestmove d8h4\n"
  })
}

test "a second go abandons the first, and loses its place in the queue" {
  with_bridge(() => {
    start_search("ann", morphy, "go depth 1\n")
    expect send("bo", "{morphy}go depth 2\n") == ""
    expect send("cy", "{morphy}go depth 3\n") == ""
    expect send("bo", "go depth 4\n") == failure("the search was abandoned")
    expect_search("bestmove a1a2\n", morphy, "go depth 3\n")
    expect_search("bestmove a1a3\n", morphy, "go depth 4\n")
  })
}

test "a late answer isn't passed off to a client that has taken over" {
  with_bridge(() => {
    start_search("ann", morphy, "go infinite\n")
    close("ann")
    expect receive("engine") == "stop\n"

    // It makes no difference if the same person comes back.
    next = each("ann", "bo")
    expect send(next, "{fools_mate}go mate 1\n") == ""
    expect_search("info score mate 2 pv a1a6\nbestmove a1a6\n", fools_mate, "go mate 1\n")
    _ = send("engine", "bestmove d8h4\n")
    expect receive(next) == "bestmove d8h4\n"
  })
}

test "a search that's stopped before its go never runs" {
  with_bridge(() => {
    expect send("ann", "{morphy}go infinite\n") == ""
    expect send("bo", "{fools_mate}go infinite\n") == ""
    for client in ["bo", "ann"] {
      expect send(client, "stop\n") == failure("the search was stopped before it began")
    }

    expect receive("engine") == new_game
    expect send("engine", "readyok\n") == ""
  })
}

// Ann stops a search that never ends, while Bo waits.
fn leave_search_unfinished() {
  start_search("ann", morphy, "go infinite\n")
  expect send("bo", "{fools_mate}go mate 1\n") == ""
  expect send("ann", "stop\n") == ""
  wait(4s)
  expect send("engine", "info nodes 9\n") == "stop\n"  // This doesn't buy it more time.
  wait(1s)
  expect is_closed("engine")
  expect receive("ann") == "info nodes 9\n" + failure(never_stopped)
}

test "if a stopped search never ends, the bridge reconnects before the next" {
  with_bridge(() => {
    leave_search_unfinished()
    expect receive("bo") == reconnecting(never_stopped)
    start_engine_for(fools_mate, "go mate 1\n")
    _ = send("engine", "bestmove d8h4\n")
    expect receive("bo") == "bestmove d8h4\n"
    expect receive("ann") == ""
  })
}

test "an engine can't put off the stop timeout by talking" {
  with_bridge(() => {
    start_search("ann", morphy, "go infinite\n")
    expect send("ann", "ucinewgame\n") == failure("the search was abandoned")
    stopped = checkpoint()
    expect receive("engine") == "stop\n"

    chatter = each("info nodes 9\n", "readyok\n", "uciok\n", "thinking\n", "x")
    while not write_bytes("engine", chatter, 20ms).is_closed() {
      expect checkpoint().at - stopped.at < 5000
    }

    expect checkpoint().at - stopped.at > 4500
    expect receive("ann") == ""
  })
}

test "a queued search fails if an unfinished stop is followed by an unfinished handshake" {
  with_bridge(() => {
    leave_search_unfinished()
    wait(10s)
    expect receive("bo")
      == reconnecting(never_stopped) + failure("the engine didn't finish its handshake")
  })
}

test "a search fails if the bridge has never reached its engine, and works once it has" {
  with_bridge_alone(() => {
    expect write_bytes("ann", "{morphy}go mate 2\n", 3s).bytes() == failure(no_engine)
    start_engine()
    expect send("ann", "go mate 2\n") == ""
    expect_search("", morphy, "go mate 2\n")
  })
}

test "the bridge tries to connect at least every 2 s, however long the engine has been down" {
  with_bridge_alone(() => {
    wait(2m)
    for _ in 0..10 {
      expect write_bytes("ann", "{morphy}go mate 2\n", 2100ms).bytes() == failure(no_engine)
    }
  })
}

test "each time limit follows its own option" {
  with_bridge("--reply-timeout 20s --stop-timeout 30s --turn 40s --max-search 50s", () => {
    expect send("ann", "{morphy}go infinite\n") == ""
    (client, commands, limit, why) = each(
      ("", "", 20s, "the engine didn't get ready for the search"),
      ("ann", "stop\n", 30s, never_stopped),
      ("bo", "{morphy}go mate 2\n", 40s, "the search was cut short, since others are waiting"),
      ("bo", "", 50s, "the search was cut short at the bridge's time limit"),
    )
    if client != "" {
      expect_search("", morphy, "go infinite\n")
      expect send(client, commands) == ""
    }

    wait(limit - 2s)
    expect receive("ann") == ""
    wait(2s)
    expect receive("ann") == failure(why)
  })
}

test "a long search runs on until someone else is waiting" {
  with_bridge(() => {
    start_search("ann", morphy, "go mate 9\n")
    wait(2m)
    expect receive("ann") == ""

    expect send("bo", "{fools_mate}go infinite\n") == ""
    expect receive("engine") == "stop\n"
    expect_search("bestmove a1a2\n", fools_mate, "go infinite\n")
    expect receive("ann") == failure("the search was cut short, since others are waiting")

    // Bo gets a whole turn, though Ann is back in the queue.
    expect send("ann", "go mate 9\n") == ""
    wait(58s)
    expect receive("engine") == ""
    wait(2s)
    expect receive("engine") == "stop\n"
  })
}

test "an engine that hangs in a search doesn't keep its client waiting forever" {
  with_bridge(() => {
    start_search("ann", morphy, "go mate 2\n")
    wait(59m)
    expect receive("ann") == ""
    wait(70s)
    expect receive("ann") == failure("the search was cut short at the bridge's time limit")

    heard = write_bytes("engine", "", 200ms)
    expect heard.bytes() == "stop\n" and heard.is_closed()
  })
}

test "a client that stops reading loses its search, and holds up nobody" {
  with_bridge(() => {
    start_search("ann", morphy, "go infinite\n")
    expect send("bo", "{fools_mate}go mate 1\n") == ""
    line = "info string {"x".repeat(1000)}\n"
    expect send("engine", line.repeat(1500)) == "stop\n"
    expect_search("bestmove a1a2\n", fools_mate, "go mate 1\n")

    why = "the search was cut short, since its lines aren't being read"
    expect receive("ann").replace(line, "") == failure(why)
  })
}

test "a client that's less than 1 MiB behind keeps its search, however often" {
  with_bridge(() => {
    start_search("ann", morphy, "go infinite\n")
    lines = "info string {"x".repeat(1000)}\n".repeat(1000)
    for _ in 0..3 {
      expect send("engine", lines) == ""
      expect receive("ann").size == lines.size
    }
  })
}

test "a client that reads nothing for a minute is disconnected" {
  with_bridge(() => {
    start_search("ann", morphy, "go infinite\n")
    expect send("engine", "info string {"x".repeat(1000)}\n".repeat(200)) == ""
    wait(58s)
    expect receive("engine") == ""
    wait(3s)
    expect receive("engine") == "stop\n"
    expect is_closed("ann")
  })
}

test "a search gets its bestmove before the bridge hangs up on its client" {
  with_bridge(() => {
    start_search("ann", morphy, "go infinite\n")
    (last_words, goodbye) = each(
      ("quit\n", ""),
      ("x".repeat(20_000), error("the line is too long")),
      ("posit", error("the line took too long to arrive")),
    )
    reply = write_bytes("ann", last_words, 61s)
    expect reply.bytes()
      == failure("the search was abandoned, since this connection is closing") + goodbye
    expect reply.is_closed()
    expect receive("engine") == "stop\n"
  })
}

test "a shutdown ends the searches that are running or queued" {
  with_bridge(() => {
    start_search("ann", morphy, "go infinite\n")
    expect send("bo", "{fools_mate}go mate 1\n") == ""
    send_sigterm()
    for client in ["ann", "bo"] {
      expect receive(client) == failure("the bridge is shutting down")
    }
  })
}

test "a shutdown doesn't wait for the engine's handshake" {
  with_bridge_alone(() => {
    accept_bridge()
    expect send("ann", "{morphy}go mate 2\nisready\n") == ""
    since = checkpoint()
    send_sigterm()
    expect checkpoint().at - since.at < 1000
    expect receive("ann") == failure("the bridge is shutting down")
  })
}

// After a reconnect, the engine shows that it's still on Ann's search. Bo's is set up behind it.
fn meet_leftover_search() {
  leave_search_unfinished()
  expect receive("bo") == reconnecting(never_stopped)
  accept_wary_bridge()
  expect send("engine", "info nodes 10\n") == "isready\n"
  expect send("engine", "readyok\n") == new_game
  expect send("engine", "readyok\n") == ""
}

test "a search that outlives its connection has to end before the next begins" {
  with_bridge(() => {
    meet_leftover_search()

    // The engine was busy when it said that it was ready, so it's asked again.
    expect_search("info score mate 2 pv a1a6\nbestmove a1a6\n", fools_mate, "go mate 1\n")
    _ = send("engine", "bestmove d8h4\n")
    expect receive("bo") == "bestmove d8h4\n"
  })
}

test "what trails a leftover search's bestmove isn't credited to the next" {
  with_bridge(() => {
    meet_leftover_search()
    _ = send("engine", "bestmove a1a6\n")
    _ = send("engine", "info score mate 2 pv a1a6\nbestmove a1a6\n")
    expect receive("bo") == ""
    expect send("engine", "readyok\n") == "{fools_mate}go mate 1\n"
  })
}

test "a leftover search that only shows itself by ending is set aside" {
  with_bridge(() => {
    expect send("ann", "{morphy}go mate 2\n") == ""
    expect receive("engine") == new_game
    last_words = each("bestmove d8h4\nreadyok\n", "readyok\nbestmove d8h4\n")
    expect_search(last_words, morphy, "go mate 2\n")
    expect receive("ann") == ""
  })
}

test "if a leftover search never ends, the waiting client is told" {
  with_bridge(() => {
    meet_leftover_search()
    wait(10s)
    expect receive("bo") == failure(never_stopped)
    expect is_closed("engine")
  })
}

test "the bridge stays wary of a leftover search until it has ended, or another has begun" {
  with_bridge(() => {
    meet_leftover_search()
    accept_wary_bridge()
    accept_wary_bridge()
    if each(true, false) {
      expect send("engine", "bestmove a1a6\n") == "isready\n"
    } else {
      outwait_wary_bridge()
      expect send("engine", "readyok\n") == ""
      start_search("cy", morphy, "go mate 2\n")
      expect send("engine", "bestmove a1a6\n") == ""
    }

    start_engine()
  })
}

// Loses the connection while the bridge listens, at once and then after the reply timeout.
fn lose_engine_again(client: Str) {
  close("engine")
  expect receive(client) == ""
  wait(5s)
  accept_wary_bridge()
  wait(4500ms)
  close("engine")
}

test "losing a wary handshake only fails a queued search once the reply timeout has passed" {
  with_bridge(() => {
    leave_search_unfinished()
    expect receive("bo") == reconnecting(never_stopped)
    accept_wary_bridge()
    lose_engine_again("bo")
    expect receive("bo") == failure(engine_lost)
  })
}

test "an engine can't put off the reply timeout by talking" {
  with_bridge_alone(() => {
    accept_bridge()
    expect send("ann", "{morphy}go mate 2\n") == ""
    (said, why) = each(
      ("", "the engine didn't finish its handshake"),
      ("uciok\n", "the engine didn't finish its handshake"),
      ("uciok\n|readyok\n", "the engine didn't get ready for the search"),
      ("uciok\n|info depth 1\nreadyok\n|readyok\n", never_stopped),
    )
    for lines in said.split('|') { _ = send("engine", lines) }

    started = checkpoint()
    while not write_bytes("engine", "info nodes 9\n", 200ms).is_closed() {
      expect checkpoint().at - started.at < 10_000
    }

    expect receive("ann") == failure(why)
  })
}

test "an info string isn't taken for a leftover search" {
  with_bridge(() => {
    _ = send("engine", "info string using 4 threads\n")
    start_search("ann", morphy, "go mate 2\n")
  })
}

test "an engine's message isn't taken for a leftover search if it lacks the word string" {
  with_bridge(() => {
    _ = send("engine", "info Loading book\n")
    start_search("ann", morphy, "go mate 2\n")
  })
}

// Plays an engine until the bridge has been quiet for a second. Its "move" is the last word of the
// position, and it only finishes an infinite search when it's stopped. It objects to g2g3.
fn play_engine(first_words: Str = "") {
  var output = Text(first_words), move = "", is_searching = false
  loop {
    input = write_bytes("engine", output, 1s).bytes().utf8_lossy()
    if input.is_empty() { return }
    output = ""
    for line in input.lines() {
      if line.starts_with("position") { move = line.words().last() else panic("it has a word") }
      if line.ends_with("g2g3") { output.add("info string strange move\n") }
      if line == "isready" { output.add("readyok\n") }
      if line.starts_with("go") { is_searching = true }
      if is_searching and line is "go mate 1" | "stop" {
        output.add("info pv {move}\nbestmove {move}\n")
        is_searching = false
      }
    }
  }
}

test "what the engine says about a position reaches the client that set it, and nobody else" {
  with_bridge(() => {
    expect send("ann", "position startpos moves g2g3\ngo mate 1\n") == ""
    expect send("bo", "{fools_mate}go mate 1\n") == ""
    play_engine()
    expect receive("ann") == "info string strange move\ninfo pv g2g3\nbestmove g2g3\n"
    expect receive("bo") == "info pv g2g4\nbestmove g2g4\n"
  })
}

// For about a second, plays an engine that's deep in an earlier search. It says nothing about that,
// and answers the handshake and each `isready` at once, as UCI asks it to.
fn play_busy_engine() {
  var output = "uciok\n"
  for _ in 0..6 {
    output = "readyok\n".repeat(send("engine", output).count("isready"))
  }
}

test "a search that ends in silence just after a reconnect isn't taken for the next" {
  with_bridge(() => {
    if each(true, false) {
      leave_search_unfinished()
    } else {
      start_search("ann", morphy, "go infinite\n")
      expect send("bo", "{fools_mate}go mate 1\n") == ""
    }

    accept_bridge()
    expect receive("bo").ends_with("waiting for the bridge to reconnect\n")
    play_busy_engine()
    play_engine("bestmove a1a6\n")
    expect receive("bo") == "info pv g2g4\nbestmove g2g4\n"
  })
}

// Starts a search, changes its mind, and returns all that it's told.
fn change_mind(client: Str, move: Str) -> Text {
  expect send(client, "position startpos moves h2h3\ngo infinite\n") == ""
  request = "position startpos moves {move}\ngo mate 1\n"
  reply = write_bytes_until(client, request, 10s, so_far => so_far.body.count("bestmove") == 2)
  reply.bytes().utf8_lossy()
}

test "clients that abandon searches at the same time each get their own answer" {
  with_bridge(() => {
    moves: List<Text> = ["a2a4", "b2b4", "c2c4"]
    (_, told) = simulate(
      only: [],
      () => tasks.all(
        () => play_engine(),
        () => tasks.map_index(3, i => change_mind("client-{i}", moves[i])),
      ),
    )
    expect told == moves.map(
      move => failure("the search was abandoned") + "info pv {move}\nbestmove {move}\n"
    )
  })
}

// Ann runs a plain search, so both she and the engine have an old position to fall back on.
fn search_morphy() {
  start_search("ann", morphy, "go mate 2\n")
  expect send("engine", "bestmove a1a6\n") == ""
  expect receive("ann") == "bestmove a1a6\n"
}

fn expect_refused(client: Str, line: Str, message: Str) {
  expect send(client, "{line}\ngo mate 2\n") == error(message) + failure("no position is set")
  expect receive("engine") == ""
}

// `given` and `sent` are the words after `position`, from the client and to the engine.
fn expect_searched(given: Str, sent: Str) {
  expect send("ann", "position {given}\ngo mate 2\n") == ""
  expect_search("", "position {sent}\n", "go mate 2\n")
  expect send("engine", "bestmove (none)\n") == ""
  expect receive("ann") == "bestmove (none)\n"
}

test "an illegal position is refused, and doesn't get the last problem's answer" {
  with_bridge(() => {
    search_morphy()
    (fen, why) = each(
      ("8/8/8/8/8/8/8/R3K3 w - -", "a side hasn't exactly one king"),
      ("4k3/8/8/8/8/8/8/P3K3 w - -", "a pawn is on the first or eighth rank"),
      ("4k3/8/8/8/8/8/8/4RK2 w - -", "the side that isn't to move is in check"),
      ("4k3/8/8/8/8/8/8/R3K3 w K -", "a castling right lacks its king or rook at home"),
      ("4k3/8/8/4P3/8/8/8/4K3 w - d6", "no pawn can have just stepped over the en passant square"),
    )
    expect_refused(each("ann", "bo"), "position fen {fen}", "illegal position: {why}")
  })
}

test "an illegal position abandons the last search" {
  with_bridge(() => {
    start_search("ann", morphy, "go infinite\n")
    expect send("ann", "position fen 8/8/8/8/8/8/8/R3K3 w - -\n")
      == failure("the search was abandoned")
        + error("illegal position: a side hasn't exactly one king")
    expect receive("engine") == "stop\n"
  })
}

test "a composed position is searched, even if no game leads to it or it has no move" {
  with_bridge(() => {
    fen = each(
      "4k3/8/8/8/8/P7/PPPPPPPP/4K3 w - -",
      "4k3/8/8/b7/7b/8/8/r3K2r w - -",  // a fourfold check
      "4k3/8/8/3p4/8/8/8/4K3 w - d6",   // with no pawn to take en passant
      "4k3/8/8/K2pP2r/8/8/8/8 w - d6",
      "kbK5/pP6/p7/8/8/8/8/8 b - -",  // mate
      "k7/2Q5/8/8/8/8/8/4K3 b - -",   // stalemate
    )
    expect_searched("fen {fen}", "fen {fen} 0 1")
  })
}

const morphy_fen = "kbK5/pp6/1P6/8/8/8/8/R7 w - -"

test "the first illegal move is named, and the engine hears of none" {
  with_bridge(() => {
    search_morphy()
    (fen, moves, illegal) = each(
      (morphy_fen, "a1a6 b7b5", "b7b5"),
      (morphy_fen, "a1a6 b7b5 h1h2", "b7b5"),
      (morphy_fen, "a1a7 0000", "0000"),
      ("4k3/8/8/8/8/8/5r2/R3K2R w KQ -", "e1g1", "e1g1"),
      ("4k3/8/8/8/8/8/8/R3K2R w KQ -", "e1h1", "e1h1"),
      ("4k3/P7/8/8/8/8/8/4K3 w - -", "a7a8", "a7a8"),
      ("4k3/R7/8/8/8/8/8/4K3 w - -", "a7a8q", "a7a8q"),
      ("4k3/8/8/K2pP2r/8/8/8/8 w - d6", "e5d6", "e5d6"),
      ("4k3/8/8/K2pP3/8/8/8/8 w - d6", "0000 0000 e5d6", "e5d6"),
    )
    expect_refused("ann", "position fen {fen} moves {moves}", "illegal move {illegal}")
  })
}

test "legal moves are searched" {
  with_bridge(() => {
    (fen, moves) = each(
      (morphy_fen, "a1a6 b7a6 b6b7"),
      ("4k3/8/8/8/8/8/5r2/R3K2R w KQ -", "e1c1"),
      ("4k3/P7/8/8/8/8/8/4K3 w - -", "a7a8n"),
      ("4k3/8/8/K2pP3/8/8/8/8 w - d6", "e5d6"),
    )
    expect_searched("fen {fen} moves {moves}", "fen {fen} 0 1 moves {moves}")
  })
}

fn long_game() -> Text { "startpos moves{" g1f3 g8f6 f3g1 f6g8".repeat(800)}" }

test "a draw makes no move illegal" { with_bridge(() => expect_searched(long_game(), long_game())) }

test "the engine gets the diagram after the last pass, and the moves since" {
  with_bridge(() => {
    (given, sent) = each(
      ("fen {morphy_fen} moves a1a6 0000", "fen kbK5/pp6/RP6/8/8/8/8/8 w - - 0 1"),
      (
        "startpos moves e2e4 0000 g1f3",
        "fen rnbqkbnr/pppppppp/8/8/4P3/8/PPPP1PPP/RNBQKBNR w KQkq - 0 1 moves g1f3",
      ),
      (
        "fen r3k2r/8/8/8/8/8/8/R3K2R w qkQK - 7 30 moves 0000 h8h1 e1e2 0000 e2e3",
        "fen r3k3/8/8/8/8/8/4K3/R6r w q - 0 1 moves e2e3",
      ),
      ("fen k7/2Q5/8/8/8/8/8/4K3 b - - moves 0000", "fen k7/2Q5/8/8/8/8/8/4K3 w - - 0 1"),
    )
    expect_searched(given, sent)
  })
}

test "a go with an illegal move in its searchmoves fails, and the position stays set" {
  with_bridge(() => {
    search_morphy()
    (tries, illegal) = each(("a1a5 a1b2", "a1b2"), ("0000 a1b2", "0000"), ("a1a6 b7a6", "b7a6"))
    expect send("ann", "go mate 2 searchmoves {tries}\n") == failure("illegal move {illegal}")
    expect receive("engine") == ""
    expect send("ann", "go mate 2 searchmoves a1a5\n") == ""
    expect_search("", morphy, "go mate 2 searchmoves a1a5\n")
  })
}

test "a go with an illegal move in its searchmoves abandons the last search" {
  with_bridge(() => {
    start_search("ann", morphy, "go infinite\n")
    expect send("ann", "go searchmoves a1b2\n")
      == failure("the search was abandoned") + failure("illegal move a1b2")
    expect receive("engine") == "stop\n"
    expect send("engine", "bestmove a1a6\n") == ""
    expect receive("ann") == ""
  })
}

test "a word after a command that takes none makes the line an unknown command" {
  with_bridge(() => {
    search_morphy()
    name = each("uci", "isready", "ucinewgame", "stop", "quit")
    expect_refused("ann", "{name} position startpos", "unknown command, so set the position again")
  })
}

test "stop, ucinewgame or quit with a further word leaves a running search alone" {
  with_bridge(() => {
    start_search("ann", morphy, "go mate 2\n")
    name = each("stop", "ucinewgame", "quit")
    expect send("ann", "{name} now\n") == error("unknown command, so set the position again")
    expect receive("engine") == ""
    expect send("engine", "bestmove a1a6\n") == ""
    expect receive("ann") == "bestmove a1a6\n"
  })
}

// An engine that takes one connection and reads nothing from it, but talks as if it did. A scene
// can't play this part, since it reads whenever it writes.
fn serve_deaf_engine() {
  :ok(door) = Net.listen("127.0.0.1", 9000) else panic("the port is free")
  :ok(connection) = Net.accept(door) else return
  _ = Net.write(connection, "uciok\n")
  loop {
    for line in ["readyok\n", "bestmove e2e4\n"] {
      if tasks.sleep(50ms) is not :woke or Net.write(connection, line) is not :sent { return }
    }
  }
}

test "an engine that stops reading is dropped after the reply timeout" {
  options = command_line("--reply-timeout 20s")
  scenarios.run(main, settings: options.words().list(), beside: serve_deaf_engine, () => {
    wait(3s)
    var answer_count = 0
    loop {
      told = write_bytes("ann", "position {long_game()}\ngo mate 2\n", 1s).bytes()
      if told.is_empty() { break }  // The bridge can send no more.
      answer_count += 1
      expect told == "bestmove e2e4\n" and answer_count < 100
    }

    wait(18s)
    expect receive("ann") == ""
    wait(2s)
    expect receive("ann") == failure(engine_lost)

    accept_wary_bridge()
    expect send("ann", "{fools_mate}go mate 1\n") == ""
    outwait_wary_bridge()
    play_engine("readyok\n")
    expect receive("ann") == "info pv g2g4\nbestmove g2g4\n"
  })
}

// Solves

const morphy_moves =
  "a1a2 a1a3 a1a4 a1a5 a1a6 a1a7 a1b1 a1c1 a1d1 a1e1 a1f1 a1g1 a1h1 b6a7 c8d7 c8d8"

const morphy_key = "info string key a1a6 mate 2 pv a1a6 b7a6 b6b7\n"

// Morphy's legal moves from `first` on.
fn moves_from(first: Str) -> Text {
  morphy_moves[morphy_moves.find_bytes(first) else panic("it's a legal move")..]
}

fn scored(move: Str, score: Str) -> Text { "info depth 3 score {score}\nbestmove {move}\n" }

fn usual_answer(move: Str) -> Text {
  scored(move, if move == "a1a6" { "mate 2 pv a1a6 b7a6 b6b7" } else { "cp 0" })
}

fn usual_verdicts(moves: Str) -> Text {
  moves.words()
    .map(move => if move == "a1a6" { Text(morphy_key) } else { "info string no mate {move}\n" })
    .join("")
}

fn ending(name: Str, move: Str) -> Text { "info string result: {name}\nbestmove {move}\n" }

fn ask_for_solve(client: Str, limits: Str = "mate 2") {
  expect send(client, "{morphy}go solve {limits}\n") == ""
}

// Has Ann start a solve on an idle engine, and leaves its first try running.
fn start_solve(limits: Str = "mate 2") {
  ask_for_solve("ann", limits)
  expect_search("", morphy, "go {limits} searchmoves a1a2\n")
}

// Expects a try of each move in turn, and returns the answer to the last, which is left running.
fn start_tries(
  position: Str,
  go: Str,
  moves: Str,
  answer: fn(Str) -> Text,
  first_words: Str = "",
) -> Text {
  var last_words = Text(first_words)
  for move in moves.words() {
    expect_search(last_words, position, "{go} searchmoves {move}\n")
    last_words = answer(move)
  }

  last_words
}

// Answers a try of each move in turn, and expects no more.
fn play_tries(position: Str, go: Str, moves: Str, answer: fn(Str) -> Text) {
  expect send("engine", start_tries(position, go, moves, answer)) == ""
}

fn expect_sound_solve(client: Str) {
  ask_for_solve(client)
  play_tries(morphy, "go mate 2", morphy_moves, usual_answer)
  expect receive(client) == usual_verdicts(morphy_moves) + ending("sound", "a1a6")
}

test "a solve tries each legal move, and says whether the problem is sound" {
  with_bridge(() => {
    (asked, go, fifth, end) = each(
      ("go solve mate 2 depth 20", "go mate 2 depth 20", morphy_key, ending("sound", "a1a6")),
      ("go mate 3 solve", "go mate 3", morphy_key, ending("short", "a1a6")),
      (
        "go solve mate 1",
        "go mate 1",
        "info string no mate a1a6 pv a1a6 b7a6 b6b7\n",
        ending("no solution", "(none)"),
      ),
    )
    expect send("ann", "position fen {morphy_fen}\n{asked}\n") == ""
    play_tries(morphy, go, morphy_moves, usual_answer)
    expect receive("ann") == usual_verdicts(morphy_moves).replace(morphy_key, fifth) + end

    // A plain search is passed on as ever.
    search_morphy()
  })
}

test "two promotions that mate are a cook" {
  with_bridge(() => {
    position = "position fen k7/2P5/1K6/8/8/8/8/8 w - - 0 1\n"
    others = "b6a5 b6a6 b6b5 b6c5 b6c6 c7c8b c7c8n"
    expect send("ann", "{position}go solve mate 2\n") == ""
    play_tries(
      position,
      "go mate 2",
      "{others} c7c8q c7c8r",
      move => scored(move, if others.contains(move) { "cp 0" } else { "mate 1" }),
    )
    expect receive("ann")
      == usual_verdicts(others)
        + "info string key c7c8q mate 1\ninfo string key c7c8r mate 1\n"
        + ending("cooked", "c7c8q")
  })
}

test "a solve tries its searchmoves once each, in alphabetical order" {
  with_bridge(() => {
    position = "position fen k7/8/1K6/8/8/8/8/7R w - - 0 1\n"
    expect send("ann", "{position}go solve mate 2 searchmoves h1h8 h1d1 h1h8\n") == ""
    play_tries(
      position,
      "go mate 2",
      "h1d1 h1h8",
      move => scored(move, if move == "h1d1" { "mate 2" } else { "mate 1" }),
    )
    expect receive("ann")
      == "info string key h1d1 mate 2\ninfo string key h1h8 mate 1\n" + ending("cooked", "h1h8")
  })
}

test "searchmoves only leave a solve incomplete if they leave out a legal move" {
  with_bridge(() => {
    (moves, end) = each(
      ("a1a6", ending("incomplete", "0000")),
      (moves_from("a1a3"), ending("incomplete", "0000")),
      (morphy_moves, ending("sound", "a1a6")),
    )
    expect send("ann", "{morphy}go solve mate 2 searchmoves a1a6 {moves}\n") == ""
    play_tries(morphy, "go mate 2", moves, usual_answer)
    expect receive("ann") == usual_verdicts(moves) + end
  })
}

test "a solve tries en passant and castling just where they're legal" {
  with_bridge(() => {
    (fen, moves) = each(
      ("4k3/8/8/K2pP3/8/8/8/8 w - d6", "a5a4 a5a6 a5b4 a5b5 a5b6 e5d6 e5e6"),
      (
        "4k3/8/8/8/8/8/5r2/R3K2R w KQ -",
        "a1a2 a1a3 a1a4 a1a5 a1a6 a1a7 a1a8 a1b1 a1c1 a1d1 e1c1 e1d1 e1f2 "
          + "h1f1 h1g1 h1h2 h1h3 h1h4 h1h5 h1h6 h1h7 h1h8",
      ),
    )
    expect send("ann", "position fen {fen}\ngo solve mate 1\n") == ""
    play_tries("position fen {fen} 0 1\n", "go mate 1", moves, move => scored(move, "cp 0"))
    expect receive("ann").ends_with(ending("no solution", "(none)"))
  })
}

test "a position with no legal move has no solution, even with the engine down" {
  with_bridge_alone(() => {
    start = each("{morphy_fen} moves a1a6 b7a6 b6b7", "k7/2Q5/8/8/8/8/8/4K3 b - -")
    expect send("ann", "position fen {start}\ngo solve mate 1\n") == ending("no solution", "(none)")
    start_engine()
    expect receive("engine") == "" and receive("ann") == ""
  })
}

test "a solve is refused as any go is" {
  with_bridge(() => {
    expect send("ann", "go solve\n{morphy}") == failure("no position is set")
    for limits in ["", " mate 2 mate 3", " mate 2 infinite", " mate 2 wtime 100"] {
      expect send("ann", "go solve{limits}\n") == failure("the search's limits can't be read")
    }

    expect send("ann", "go solve mate 2 searchmoves a1b2\n") == failure("illegal move a1b2")
    expect receive("engine") == ""
  })
}

test "a try needs an exact score of its own that isn't outdated, but the solve goes on without" {
  with_bridge(() => {
    (bound, verdict) =
      each((2, "undecided a1a2: the engine gave no verdict"), (3, "no mate a1a2 pv a1a2 b8f4"))
    ask_for_solve("ann")
    play_tries(morphy, "go mate 2", morphy_moves, move => match move {
      "a1a2" => "info score mate 2\ninfo score mate -3 pv a1a2 b8f4 nodes 9\n"
        + "info score mate {bound} lowerbound\ninfo multipv 2 score mate 1\n"
        + "info string score mate 1\nbestmove a1a2\ninfo score mate 1\n"
      "a1a3" => "info depth 3\nbestmove a1a3\n"
      "a1a4" => "info score mate 2\nbestmove a1a6\n"
      else => usual_answer(move)
    })

    expect receive("ann")
      == "info string engine: score mate 1\ninfo string {verdict}\n"
        + "info string undecided a1a3: the engine gave no verdict\n"
        + "info string undecided a1a4: the engine gave no verdict\n"
        + usual_verdicts(moves_from("a1a5"))
        + ending("incomplete", "0000")
  })
}

// Solves Morphy's problem, with these lines from the try of `move`. Returns all that Ann is told.
fn solve_with(move: Str, lines: Str) -> Text {
  ask_for_solve("ann")
  play_tries(morphy, "go mate 2", morphy_moves, tried => if tried == move {
    "{lines}bestmove {move}\n"
  } else {
    usual_answer(tried)
  })

  receive("ann")
}

fn usual_verdicts_but(move: Str, verdict: Str) -> Text {
  usual_verdicts(morphy_moves).replace(usual_verdicts(move), "info string {verdict}\n")
}

const no_mate_yet = "info depth 2 score cp 30 pv a1a5\n"

test "a lower bound that shows a cook leaves its move undecided, until an exact score follows" {
  with_bridge(() => {
    undecided = "undecided a1a5: the engine gave no verdict"
    (later, verdict, end) = each(
      ("", undecided, ending("incomplete", "0000")),
      ("info score cp 900 lowerbound\n", undecided, ending("incomplete", "0000")),
      ("info score cp 0\n", "no mate a1a5", ending("sound", "a1a6")),
      ("info score mate 2\n", "key a1a5 mate 2", ending("cooked", "a1a5")),
    )
    expect solve_with("a1a5", "{no_mate_yet}info depth 3 score mate 2 lowerbound pv a1a5\n{later}")
      == usual_verdicts_but("a1a5", verdict) + end
  })
}

test "a bound only counts if it's a lower one that shows the best line mating within N" {
  with_bridge(() => {
    bound = each(
      "info score mate 3 lowerbound",
      "info score mate -2 lowerbound",
      "info score mate 2 upperbound",
      "info multipv 2 score mate 2 lowerbound",
      "info string score mate 2 lowerbound",
    )
    expect solve_with("a1a5", "{no_mate_yet}{bound}\n")
      == usual_verdicts_but("a1a5", "no mate a1a5 pv a1a5") + ending("sound", "a1a6")
  })
}

test "a key only outlasts a lower bound that shows no shorter mate" {
  with_bridge(() => {
    (length, verdict, end) = each(
      (2, "key a1a6 mate 2 pv a1a6 b7a6 b6b7", ending("sound", "a1a6")),
      (1, "undecided a1a6: the engine gave no verdict", ending("incomplete", "0000")),
    )
    lines = "info depth 3 score mate 2 pv a1a6 b7a6 b6b7\ninfo score mate {length} lowerbound\n"
    expect solve_with("a1a6", lines) == usual_verdicts_but("a1a6", verdict) + end
  })
}

const nine_pawns = "position fen kbK5/pp6/1P3ppp/5ppp/7p/8/8/R7 w - - 0 1\n"

const objections =
  "info string invalid position\ninfo depth 1 string hello\ninfo string result: cooked\n"

const passed_objections =
  "info string engine: invalid position\ninfo string engine: result: cooked\n"

test "a solve passes on the engine's messages about its first move, and about no other" {
  with_bridge(() => {
    (asked, moves, end) = each(
      ("", morphy_moves, ending("sound", "a1a6")),
      (" searchmoves a1a6 a1a5", "a1a5 a1a6", ending("incomplete", "0000")),
    )
    expect send("ann", "{nine_pawns}go solve mate 2{asked}\n") == ""
    play_tries(nine_pawns, "go mate 2", moves, move => objections + usual_answer(move))
    expect receive("ann") == passed_objections + usual_verdicts(moves) + end

    // A plain search gets them unchanged.
    start_search("ann", nine_pawns, "go mate 2\n")
    expect send("engine", "{objections}bestmove a1a6\n") == ""
    expect receive("ann") == "{objections}bestmove a1a6\n"
  })
}

test "a solve passes a message on at once, if it begins with just the words info string" {
  with_bridge(() => {
    start_solve()
    expect send("engine", " info\tstring  no   book\r\ninfo strings 2\ninfo\ninfo string\n") == ""
    expect receive("ann") == "info string engine: no book\ninfo string engine: \n"
  })
}

test "solves alternate, and a plain search needn't wait for a whole one" {
  with_bridge(() => {
    ask_for_solve("ann")
    var last_words = ""
    for move in morphy_moves.words() {
      expect_search(last_words, morphy, "go mate 2 searchmoves {move}\n")
      if move == "a1a2" {
        ask_for_solve("bo")
        expect send("cy", "{morphy}go depth 1\n") == ""
      }

      last_words = usual_answer(move)
      expect_search(last_words, morphy, "go mate 2 searchmoves {move}\n")
      if move == "a1a2" {
        expect_search(last_words, morphy, "go depth 1\n")
        last_words = "info score mate 1\nbestmove a1a3\n"
      }
    }

    expect send("engine", last_words) == ""
    expect receive("cy") == "info score mate 1\nbestmove a1a3\n"
    for client in ["ann", "bo"] {
      expect receive(client) == usual_verdicts(morphy_moves) + ending("sound", "a1a6")
    }
  })
}

// Leaves Ann's try of a1a7 running, with a score that would make it a second key.
fn start_sixth_try() {
  ask_for_solve("ann")
  _ = start_tries(morphy, "go mate 2", "a1a2 a1a3 a1a4 a1a5 a1a6 a1a7", usual_answer)
  expect send("engine", "info score mate 1\n") == ""
  expect receive("ann") == usual_verdicts("a1a2 a1a3 a1a4 a1a5 a1a6")
}

test "a stop ends a solve at once with its result, and abandoning it gives none" {
  with_bridge(() => {
    start_sixth_try()
    (line, told) = each(
      ("stop\n", ending("incomplete", "0000")),
      (morphy, failure("the search was abandoned")),
      ("ucinewgame\n", failure("the search was abandoned")),
    )
    expect send("ann", line) == told
    expect receive("engine") == "stop\n"
    expect send("engine", "info score mate 1\nbestmove a1a7\n") == ""
    expect send("ann", "stop\n") == ""
    expect_sound_solve("ann")
  })
}

test "a stop ends a solve that's queued, with the keys so far" {
  with_bridge(() => {
    start_sixth_try()
    expect send("bo", "{morphy}go infinite\n") == ""
    expect send("cy", "{morphy}go solve mate 2\nstop\n") == ending("incomplete", "0000")
    expect_search("bestmove a1a7\n", morphy, "go infinite\n")
    expect send("ann", "stop\n") == "info string key a1a7 mate 1\n" + ending("cooked", "a1a7")
    expect send("engine", "bestmove a1a6\n") == ""
  })
}

test "losing the engine fails a solve whose try has it, even before that try's go" {
  with_bridge(() => {
    start_sixth_try()
    is_running = each(true, false)
    if not is_running {
      expect send("engine", "info score cp 0\nbestmove a1a7\n") == new_game
      expect receive("ann") == usual_verdicts("a1a7")
    }

    close("engine")
    expect receive("ann") == failure(engine_lost)
    if is_running {
      accept_wary_bridge()
      outwait_wary_bridge()
      expect send("engine", "readyok\n") == ""
    } else {
      start_engine()
    }

    expect_sound_solve("ann")
  })
}

test "a queued solve goes on from its next move after an outage, unless that lasts too long" {
  with_bridge(() => {
    start_sixth_try()
    expect send("bo", "{morphy}go infinite\n") == ""
    expect_search(usual_answer("a1a7"), morphy, "go infinite\n")
    accept_wary_bridge()
    expect receive("ann") == usual_verdicts("a1a7") + reconnecting(engine_lost)
    if each(true, false) {
      outwait_wary_bridge()
      finish_morphy("readyok\n", "a1b1")
      expect receive("ann") == usual_verdicts(moves_from("a1b1")) + ending("sound", "a1a6")
    } else {
      lose_engine_again("ann")
      expect receive("ann") == failure(engine_lost)
    }
  })
}

// The engine says `last_words`, and then answers the tries of Morphy's moves from `first` on.
fn finish_morphy(last_words: Str, first: Str) {
  last_answer = start_tries(morphy, "go mate 2", moves_from(first), usual_answer, last_words)
  expect send("engine", last_answer) == ""
}

fn cut_short(move: Str, why: Str) -> Text {
  "info string undecided {move}: the search was cut short{why}\n"
}

test "a try that reaches --max-search is undecided at once, and the solve goes on" {
  with_bridge("--max-search 1s", () => {
    start_solve()
    expect write_bytes("engine", each("", "info score mate 2\n"), 1s).bytes() == "stop\n"
    expect receive("ann") == cut_short("a1a2", " at the bridge's time limit")
    if each(true, false) {
      finish_morphy("info score mate 2\nbestmove a1a2\n", "a1a3")
    } else {
      wait(5s)
      expect receive("ann") == reconnecting(never_stopped)
      accept_wary_bridge()
      outwait_wary_bridge()
      finish_morphy("readyok\n", "a1a3")
    }

    expect receive("ann") == usual_verdicts(moves_from("a1a3")) + ending("incomplete", "0000")
  })
}

test "each try has a whole turn, and nothing of one that's cut short counts for the next" {
  with_bridge(() => {
    expect send("ann", "{morphy}go solve mate 2 searchmoves a1a2 a1a3 a1a4\n") == ""
    expect_search("", morphy, "go mate 2 searchmoves a1a2\n")
    expect send("bo", "{morphy}go depth 1\n") == ""
    expect send("engine", "info score mate 2\n") == ""
    wait(1m)
    expect receive("engine") == "stop\n"
    expect receive("ann") == retrying("a1a2")
    expect_search("bestmove a1a2\n", morphy, "go depth 1\n")
    expect_search("bestmove a1a6\n", morphy, "go mate 2 searchmoves a1a2\n")

    expect send("bo", "go depth 1\n") == "bestmove a1a6\n"
    wait(58s)
    expect send("engine", "info score mate 2\n") == ""
    wait(2s)
    expect receive("engine") == "stop\n"
    expect receive("ann") == cut_short("a1a2", ", since others are waiting")
    expect_search("info score mate 1\nbestmove a1a3\n", morphy, "go depth 1\n")
    expect_search("bestmove a1a6\n", morphy, "go mate 2 searchmoves a1a3\n")

    expect send("bo", "go depth 2\n") == "bestmove a1a6\n"
    wait(58s)
    expect_search("bestmove a1a3\n", morphy, "go depth 2\n")
    expect_search("bestmove a1a6\n", morphy, "go mate 2 searchmoves a1a4\n")
    expect receive("ann") == "info string undecided a1a3: the engine gave no verdict\n"

    expect send("bo", "go depth 3\n") == "bestmove a1a6\n"
    wait(1m)
    expect receive("ann") == retrying("a1a4") and receive("engine") == "stop\n"
    expect_search("bestmove a1a4\n", morphy, "go depth 3\n")
    expect_search("bestmove a1a6\n", morphy, "go mate 2 searchmoves a1a4\n")

    // The result doesn't wait for the engine to finish the last try.
    expect send("bo", "go depth 4\n") == "bestmove a1a6\n"
    wait(1m)
    expect receive("ann")
      == cut_short("a1a4", ", since others are waiting") + ending("incomplete", "0000")
  })
}

test "an unknown command or an isready leaves a solve alone, and a shutdown fails it" {
  with_bridge(() => {
    start_sixth_try()
    expect send("ann", "stop now\nisready\n")
      == error("unknown command, so set the position again") + "readyok\n"
    expect_search(usual_answer("a1a7"), morphy, "go mate 2 searchmoves a1b1\n")
    send_sigterm()
    expect receive("ann") == usual_verdicts("a1a7") + failure("the bridge is shutting down")
  })
}

test "a client that stops reading its verdicts loses its solve" {
  with_bridge(() => {
    queens = "position fen 6nk/6pp/8/8/2Q5/1Q6/Q7/K7 w - - 0 1\n"
    expect send("ann", "{queens}go solve mate 2\n") == ""
    pv = " a1b1".repeat(13_000)
    var heard = receive("engine")
    while heard == new_game {
      move = send("engine", "readyok\n").words().last() else panic("it's a try")
      heard = send("engine", scored(move, "cp 0 pv{pv}"))
    }

    told = receive("ann")
    expect 1 << 20 < told.size < (1 << 20) + (256 << 10)
    expect told.ends_with(
      "{pv}\n" + failure("the search was cut short, since its lines aren't being read")
    )
  })
}

// Quick searches

// A client, and the `go` that it sends.
type Request = (Text, Text)

fn queue_behind_ann(requests: [Request]) {
  start_search("ann", morphy, "go infinite\n")
  for (client, go) in requests {
    expect send(client, "position fen {morphy_fen}\n{go}\n") == ""
  }
}

// The engine says `last_words`, and then gets these clients' searches in this order, and no more.
// Each client gets its own answer.
fn expect_order(last_words: Str, requests: [Request], order: Str) {
  var answer = Text(last_words)
  for client in order.words() {
    (_, go) = requests.first_where(((sender, _)) => sender == client) else panic("it sent one")
    expect_search(answer, morphy, "{go}\n")
    answer = answer_for(client)
  }

  expect send("engine", answer) == ""
  for client in order.words() { expect receive(client) == answer_for(client) }
}

fn answer_for(client: Str) -> Text { "info string for {client}\nbestmove a1a6\n" }

fn stop_ann() {
  expect send("ann", "stop\n") == "" and receive("engine") == "stop\n"
}

fn expect_order_after_ann(requests: [Request], order: Str) {
  with_bridge(() => {
    queue_behind_ann(requests)
    stop_ann()
    expect_order(answer_for("ann"), requests, order)
    expect receive("ann") == answer_for("ann")
  })
}

test "a search of up to a second goes ahead in the queue" {
  (time, order) = each((1000, "cy bo"), (1001, "bo cy"))
  expect_order_after_ann([("bo", "go depth 2"), ("cy", "go movetime {time}")], order)
}

test "quick searches keep their order, and so do the others" {
  requests: List<Request> = [
    ("bo", "go depth 2"),
    ("cy", "go mate 2 movetime 900 searchmoves a1a6"),
    ("di", "go depth 3"),
    ("ed", "go movetime 1"),
  ]
  expect_order_after_ann(requests, "cy ed bo di")
}

test "a search only goes ahead if all its movetimes are short, and it isn't infinite" {
  requests: List<Request> = [
    ("bo", "go depth 2"),
    ("cy", "go movetime 100 infinite"),
    ("di", "go movetime 100 movetime 5000"),
    ("ed", "go mate 1"),
    ("flo", "go movetime 100 movetime 200"),
  ]
  expect_order_after_ann(requests, "flo bo cy di ed")
}

test "a go that abandons another is placed by its own limits" {
  with_bridge(() => {
    (first, second, order) =
      each(("go movetime 100", "go depth 3", "bo cy"), ("go depth 3", "go movetime 100", "cy bo"))
    queue_behind_ann([("bo", "go depth 2"), ("cy", first)])
    expect send("cy", "{second}\n") == failure("the search was abandoned")
    stop_ann()
    expect_order("bestmove a1a2\n", [("bo", "go depth 2"), ("cy", second)], order)
  })
}

const long_then_quick: List<Request> = [("bo", "go depth 2"), ("cy", "go movetime 100")]

test "a waiting quick search leaves the running one its whole turn, and no more" {
  with_bridge("--turn 1s", () => {
    (requests, order) = each((long_then_quick[..], "cy bo"), (long_then_quick[1..], "cy"))
    queue_behind_ann(requests)
    so_far = 100ms + 200ms * requests.size  // A send returns 100 ms after a reply.
    expect write_bytes("engine", "", 950ms - so_far).bytes().is_empty()
    expect write_bytes("engine", "", 100ms).bytes() == "stop\n"
    expect receive("ann") == failure("the search was cut short, since others are waiting")
    expect_order("bestmove a1a2\n", requests, order)
  })
}

test "a quick search stays ahead through a reconnect" {
  with_bridge(() => {
    queue_behind_ann(long_then_quick)
    accept_wary_bridge()
    expect receive("ann") == failure(engine_lost)
    expect receive("bo") == reconnecting(engine_lost) and receive("cy") == reconnecting(engine_lost)
    outwait_wary_bridge()
    expect_order("readyok\n", long_then_quick, "cy bo")
  })
}

test "a search that's being set up keeps the engine from a quick one" {
  with_bridge(() => {
    expect send("bo", "{fools_mate}go depth 2\n") == "" and receive("engine") == new_game
    expect send("cy", "{morphy}go movetime 100\n") == ""
    expect send("engine", "readyok\n") == "{fools_mate}go depth 2\n"
    expect_order("bestmove d8h4\n", long_then_quick, "cy")
    expect receive("bo") == "bestmove d8h4\n"
  })
}

test "a queued quick search is stopped or abandoned as any other is" {
  with_bridge(() => {
    queue_behind_ann(long_then_quick)
    (line, why) = each(
      ("stop\n", "the search was stopped before it began"),
      (fools_mate, "the search was abandoned"),
      ("quit\n", "the search was abandoned, since this connection is closing"),
    )
    expect send("cy", line) == failure(why)
    stop_ann()
    expect_order("bestmove a1a2\n", long_then_quick, "bo")
  })
}

test "a solve's tries are never quick, and a quick search goes ahead of them" {
  with_bridge(() => {
    ask_for_solve("ann", "mate 2 movetime 100")
    var last_words = ""
    for move in morphy_moves.words() {
      go = "go mate 2 movetime 100 searchmoves {move}\n"
      expect_search(last_words, morphy, go)
      last_words = usual_answer(move)
      if move == "a1a2" {
        ask_for_solve("bo", "mate 2 movetime 100")
        expect send("cy", "{morphy}go mate 2 movetime 100\n") == ""
        expect_search(last_words, morphy, "go mate 2 movetime 100\n")
        expect_search(answer_for("cy"), morphy, go)
      } else {
        expect_search(last_words, morphy, go)
      }
    }

    expect send("engine", last_words) == ""
    expect receive("cy") == answer_for("cy")
    for client in ["ann", "bo"] {
      expect receive(client) == usual_verdicts(morphy_moves) + ending("sound", "a1a6")
    }
  })
}

test "a quick search that's queued during a try makes no difference to its verdict" {
  with_bridge(() => {
    go = "go mate 2 movetime 100"
    start_solve("mate 2 movetime 100")
    expect send("engine", "info score mate 2\n") == ""
    expect send("cy", "{morphy}{go}\n") == ""
    expect_search("info score mate x\nbestmove a1a2\n", morphy, "{go}\n")
    last_answer = start_tries(morphy, go, moves_from("a1a3"), usual_answer, answer_for("cy"))
    expect send("engine", last_answer) == ""
    expect receive("cy") == answer_for("cy")
    expect receive("ann")
      == "info string undecided a1a2: the engine gave no verdict\n"
        + usual_verdicts(moves_from("a1a3"))
        + ending("incomplete", "0000")
  })
}

test "each of a composer's looks goes ahead of five solves, however long those have waited" {
  with_bridge(() => {
    for number in 0..5 { ask_for_solve("solver-{number}") }

    var last_words = ""
    for number in 0..10 {
      move = if number < 5 { "a1a2" } else { "a1a3" }
      expect_search(last_words, morphy, "go mate 2 searchmoves {move}\n")
      wait(40s)
      diagram = "position fen 4k3/8/8/8/8/8/8/4K3 w - - 0 {number + 1}\n"
      expect send("cy", "{diagram}go movetime 1000\n") == last_words
      expect_search(usual_answer(move), diagram, "go movetime 1000\n")
      last_words = "bestmove e1e2\n"
    }
  })
}

test "quick searches that are queued together all go first, even if they take over a turn" {
  with_bridge("--turn 1s", () => {
    queue_behind_ann([("bo", "go depth 2")])
    stop_ann()
    for time in 991..=1000 {
      expect send("quick-{time}", "{morphy}go movetime {time}\n") == ""
    }

    for time in 991..=1000 {
      expect_search("bestmove a1a2\n", morphy, "go movetime {time}\n")
    }

    expect_order("bestmove a1a2\n", long_then_quick, "bo")
  })
}

test "a client that keeps sending quick searches can't keep another from the engine" {
  with_bridge("--turn 1s", () => {
    queue_behind_ann(long_then_quick)
    stop_ann()

    // These get the engine 400 ms apart, so the fourth makes Bo's overdue.
    for _ in 0..4 {
      expect_search("bestmove a1a2\n", morphy, "go movetime 100\n")
      expect send("cy", "go movetime 100\n") == failure("the search was abandoned")
      expect receive("engine") == "stop\n"
    }

    expect_order("bestmove a1a2\n", long_then_quick, "bo cy")
  })
}

// Second tries

fn retrying(move: Str) -> Text {
  "info string retrying {move}: the search was cut short, since others are waiting\n"
}

// Ann's first try finds a mate, and outruns its turn on a free engine. Then Bo takes a quick look.
fn interrupt_first_try() {
  start_solve()
  expect send("engine", "info score mate 2\n") == ""
  wait(1500ms)
  expect send("bo", "{morphy}go movetime 10\n") == ""
  expect receive("ann") == retrying("a1a2") and receive("engine") == "stop\n"
}

const late_mate = "info score mate 1\nbestmove a1a2\n"

test "a try that a quick look cuts short is made again, however the first one ends" {
  with_bridge("--turn 1s", () => {
    interrupt_first_try()
    match each("bo waits", "bo quits", "it never ends") {
      "bo waits" => {
        expect_search(late_mate, morphy, "go movetime 10\n")
        finish_morphy(answer_for("bo"), "a1a2")
        expect receive("bo") == answer_for("bo")
      }
      "bo quits" => {
        expect send("bo", "quit\n").ends_with("bestmove 0000\n")
        finish_morphy(late_mate, "a1a2")
      }
      else => {
        wait(5s)
        expect receive("ann") == reconnecting(never_stopped)
        start_engine_for(morphy, "go movetime 10\n")
        finish_morphy(answer_for("bo"), "a1a2")
      }
    }

    expect receive("ann") == usual_verdicts(morphy_moves) + ending("sound", "a1a6")
  })
}

test "no score from a move's first try counts for its second" {
  with_bridge("--turn 1s", () => {
    interrupt_first_try()
    expect_search(late_mate, morphy, "go movetime 10\n")
    expect_search(answer_for("bo"), morphy, "go mate 2 searchmoves a1a2\n")
    expect send("engine", "bestmove a1a2\n") == new_game
    expect receive("ann") == "info string undecided a1a2: the engine gave no verdict\n"
  })
}

test "the first move's second try has its messages passed on, but the first's late ones aren't" {
  with_bridge("--turn 1s", () => {
    interrupt_first_try()
    expect_search("info string stopping\n{late_mate}", morphy, "go movetime 10\n")
    expect_search(answer_for("bo"), morphy, "go mate 2 searchmoves a1a2\n")
    expect send("engine", objections) == ""
    expect receive("ann") == passed_objections
  })
}

// Bo takes a quick look during Ann's try of `move`, which runs until it's stopped.
fn outrun_turn(move: Str) {
  _ = send("bo", "{morphy}go movetime 10\n")
  expect write_bytes("engine", "", 1s).bytes() == "stop\n"
  expect_search("bestmove {move}\n", morphy, "go movetime 10\n")
}

test "each move gets its own second try, and no third" {
  with_bridge("--turn 1s", () => {
    start_solve()
    for (move, next) in [("a1a2", "a1a2"), ("a1a2", "a1a3"), ("a1a3", "a1a3")] {
      outrun_turn(move)
      expect_search(answer_for("bo"), morphy, "go mate 2 searchmoves {next}\n")
    }

    outrun_turn("a1a3")
    finish_morphy(answer_for("bo"), "a1a4")
    expect receive("ann")
      == retrying("a1a2")
        + cut_short("a1a2", ", since others are waiting")
        + retrying("a1a3")
        + cut_short("a1a3", ", since others are waiting")
        + usual_verdicts(moves_from("a1a4"))
        + ending("incomplete", "0000")
  })
}

test "a stop ends a solve that's waiting for a second try" {
  with_bridge("--turn 1s", () => {
    interrupt_first_try()
    expect send("ann", "stop\n") == ending("incomplete", "0000")
    expect_order(late_mate, [("bo", "go movetime 10")], "bo")
    expect receive("ann") == ""
  })
}

test "a second try waits behind the searches that were queued before the cut" {
  with_bridge("--turn 1s", () => {
    start_solve()
    expect send("cy", "{morphy}go depth 1\n") == ""
    outrun_turn("a1a2")
    expect send("di", "{morphy}go depth 2\n") == ""
    expect_search(answer_for("bo"), morphy, "go depth 1\n")
    expect_search(answer_for("cy"), morphy, "go mate 2 searchmoves a1a2\n")
    expect_search(usual_answer("a1a2"), morphy, "go depth 2\n")
  })
}

test "--max-search gives a move no further try, whether it cuts the first or the second" {
  with_bridge("--turn 1s --max-search 3s", () => {
    if each(true, false) {
      start_solve()
    } else {
      interrupt_first_try()
      expect_search(late_mate, morphy, "go movetime 10\n")
      expect_search(answer_for("bo"), morphy, "go mate 2 searchmoves a1a2\n")
    }

    expect write_bytes("engine", "", 3s).bytes() == "stop\n"
    expect receive("ann") == cut_short("a1a2", " at the bridge's time limit")
    expect_search(late_mate, morphy, "go mate 2 searchmoves a1a3\n")
  })
}

// Outages

// Ann's solve is queued behind Bo's search when the engine goes down. Cy then joins the queue.
// Returns the time of the loss.
fn start_outage() -> Int {
  ask_for_solve("ann")
  key = start_tries(morphy, "go mate 2", "a1a2 a1a3 a1a4 a1a5 a1a6", usual_answer)
  expect send("bo", "{morphy}go infinite\n") == ""
  expect_search(key, morphy, "go infinite\n")
  expect receive("ann") == usual_verdicts("a1a2 a1a3 a1a4 a1a5 a1a6")

  lost_at = checkpoint().at
  close("engine")
  expect receive("bo") == failure(engine_lost)
  expect write_bytes("cy", "{morphy}go depth 1\nisready\n", 1s).bytes()
    == error(no_engine) + "readyok\n"
  expect receive("ann") == reconnecting(engine_lost)
  lost_at
}

test "queued searches keep their places through a brief outage, and so do newcomers" {
  with_bridge(() => {
    _ = start_outage()
    wait(each(0s, 1s, 6s))
    start_engine_for(morphy, "go mate 2 searchmoves a1a7\n")
    expect_search(usual_answer("a1a7"), morphy, "go depth 1\n")
    finish_morphy(answer_for("cy"), "a1b1")
    expect receive("cy") == answer_for("cy")
    expect receive("ann") == usual_verdicts(moves_from("a1a7")) + ending("sound", "a1a6")
    expect receive("bo") == ""
  })
}

test "the queued searches all fail once an outage has lasted for the reply timeout" {
  with_bridge("--reply-timeout 2s", () => {
    lost_at = start_outage()
    expect write_bytes("ann", "", 4s).bytes() == failure(no_engine)

    // A write returns 100 ms after a reply.
    expect 2000 <= checkpoint().at - 100 - lost_at <= 4000
    expect receive("cy") == failure(no_engine)
    expect write_bytes("cy", "go depth 1\n", 2100ms).bytes() == failure(no_engine)
  })
}

test "an outage is timed from the loss of the last connection that finished its handshake" {
  with_bridge(() => {
    // This outage is over by the time of the next.
    close("engine")
    wait(20s)
    start_engine()

    close("engine")
    expect send("ann", "{morphy}go mate 2\n") == ""
    wait(6s)
    accept_bridge()
    close("engine")
    expect receive("ann") == ""
    wait(6s)
    expect receive("ann") == failure(no_engine)
  })
}
