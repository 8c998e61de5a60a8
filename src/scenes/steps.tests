// The steps that scenes share. A scene plays each client's part, and the engine's, line by line.
// The engine's connection is named "engine".
import server/scenarios { listen_at, wait, write_bytes }

// Positions and lines

pub const morphy = "position fen kbK5/pp6/1P6/8/8/8/8/R7 w - - 0 1\n"
pub const morphy_fen = "kbK5/pp6/1P6/8/8/8/8/R7 w - -"
pub const fools_mate = "position startpos moves f2f3 e7e5 g2g4\n"

pub fn long_game() -> Text { "startpos moves{" g1f3 g8f6 f3g1 f6g8".repeat(800)}" }

pub const new_game = "ucinewgame\nisready\n"
pub const engine_lost = "the connection to the engine was lost"
pub const no_engine = "the engine can't be reached"
pub const never_stopped = "the engine didn't finish a stopped search"

pub fn error(message: Str) -> Text { "info string error: {message}\n" }

pub fn failure(message: Str) -> Text { error(message) + "bestmove 0000\n" }

pub fn reconnecting(message: Str) -> Text {
  error("{message}, so this search is waiting for the bridge to reconnect")
}

// Connections and handshakes

// Sends text on the named connection, which stays open, and returns what arrives in 200 ms.
pub fn send(connection: Str, text: Str) -> Text {
  write_bytes(connection, text, 200ms).bytes().utf8_lossy()
}

pub fn receive(connection: Str) -> Text { send(connection, "") }

pub fn is_closed(connection: Str) -> Bool { write_bytes(connection, "", 200ms).is_closed() }

// Waits for the bridge's next connection to the engine.
pub fn accept_bridge() {
  listen_at("engine", 9000)
  expect write_bytes("engine", "", 3s).bytes() == "uci\n"
}

// Plays the handshake, apart from its last line.
fn greet_bridge() {
  greeting = "Fish 1\nid name Fish 1\nid author A. Angler\noption name Ponder type check\nuciok\n"
  expect send("engine", greeting) == "stop\nisready\n"
}

pub fn shake_hands() {
  greet_bridge()
  expect send("engine", "readyok\n") == ""
}

pub fn start_engine() {
  accept_bridge()
  shake_hands()
}

// Accepts the connection that follows one which ended during a search. The bridge then listens.
pub fn accept_wary_bridge() {
  accept_bridge()
  expect send("engine", "uciok\n") == "stop\n"
}

// Stays silent until the bridge stops listening. Only the `readyok` is then left of the handshake.
pub fn outwait_wary_bridge() { expect write_bytes("engine", "", 5s).bytes() == "isready\n" }

// Searches

// The engine says `last_words`, and is then expected to be given this search.
pub fn expect_search(last_words: Str, position: Str, go: Str) {
  expect send("engine", last_words) == new_game
  expect send("engine", "readyok\n") == "{position}{go}"
}

// Replaces an engine that was searching with a new one, which is expected to be given this search.
pub fn start_engine_for(position: Str, go: Str) {
  accept_wary_bridge()
  expect write_bytes("engine", "", 4500ms).bytes().is_empty()
  expect write_bytes("engine", "", 500ms).bytes() == "isready\n"
  expect_search("readyok\n", position, go)
}

// Has the client start a search on an idle engine.
pub fn start_search(client: Str, position: Str, go: Str) {
  expect send(client, "{position}{go}") == ""
  expect_search("", position, go)
}

// Ann stops a search that never ends, while Bo waits.
pub fn leave_search_unfinished() {
  start_search("ann", morphy, "go infinite\n")
  expect send("bo", "{fools_mate}go mate 1\n") == ""
  expect send("ann", "stop\n") == ""
  wait(4s)
  expect send("engine", "info nodes 9\n") == "stop\n"  // This doesn't buy it more time.
  wait(1s)
  expect is_closed("engine")
  expect receive("ann") == "info nodes 9\n" + failure(never_stopped)
}

// Plays an engine until the bridge has been quiet for a second. Its "move" is the last word of the
// position, and it only finishes an infinite search when it's stopped. It objects to g2g3.
pub fn play_engine(first_words: Str = "") {
  var output = Text(first_words), move = "", is_searching = false
  loop {
    input = write_bytes("engine", output, 1s).bytes().utf8_lossy()
    if input.is_empty() { return }
    output = ""
    for line in input.lines() {
      if line.starts_with("position") { move = line.words().last() else panic("it has a word") }
      if line.ends_with("g2g3") { output.add("info string strange move\n") }
      if line == "isready" { output.add("readyok\n") }
      if line.starts_with("go") { is_searching = true }
      if is_searching and line is "go mate 1" | "stop" {
        output.add("info pv {move}\nbestmove {move}\n")
        is_searching = false
      }
    }
  }
}

// Ann runs a plain search, so both she and the engine have an old position to fall back on.
pub fn search_morphy() {
  start_search("ann", morphy, "go mate 2\n")
  expect send("engine", "bestmove a1a6\n") == ""
  expect receive("ann") == "bestmove a1a6\n"
}

pub fn expect_refused(client: Str, line: Str, message: Str) {
  expect send(client, "{line}\ngo mate 2\n") == error(message) + failure("no position is set")
  expect receive("engine") == ""
}
