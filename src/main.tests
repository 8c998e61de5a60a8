// These tests run the real main on a simulated network and clock. Each plays the engine's part
// line by line, on the connection named "engine".
import server/scenarios { checkpoint, close, listen_at, send_sigterm, wait, write_bytes }

with scenarios

// Runs a scene that begins with no engine to connect to.
fn with_bridge_alone(scene: fn()) {
  scenarios.run(main, settings: ["--listen", "127.0.0.1:8090", "--engine", "127.0.0.1:9000"], scene)
}

fn with_bridge(scene: fn()) {
  with_bridge_alone(() => {
    start_engine()
    scene()
  })
}

// Sends text on the named connection, which stays open, and returns what arrives in 200 ms.
fn send(connection: Str, text: Str) -> Text {
  write_bytes(connection, text, 200ms).bytes().utf8_lossy()
}

fn receive(connection: Str) -> Text { send(connection, "") }

fn is_closed(connection: Str) -> Bool { write_bytes(connection, "", 200ms).is_closed() }

// Waits for the bridge's next connection to the engine.
fn accept_bridge() {
  listen_at("engine", 9000)
  expect write_bytes("engine", "", 3s).bytes() == "uci\n"
}

fn shake_hands() {
  greeting = "Fish 1\nid name Fish 1\nid author A. Angler\noption name Ponder type check\nuciok\n"
  expect send("engine", greeting) == "isready\n"
  _ = send("engine", "readyok\n")
}

fn start_engine() {
  accept_bridge()
  shake_hands()
}

fn error(message: Str) -> Text { "info string error: {message}\n" }

test "a client learns the engine's name, and quits" {
  with_bridge(() => {
    expect send("ann", "uci\r\n\nisready\n")
      == "id name Fish 1\nid author A. Angler\nuciok\nreadyok\n"
    expect write_bytes("ann", "quit\n", 200ms).is_closed()
  })
}

test "a client's handshake waits for the engine's" {
  with_bridge_alone(() => {
    accept_bridge()
    expect send("ann", "isready\nuci\n") == ""
    shake_hands()
    expect receive("ann") == "readyok\nid name Fish 1\nid author A. Angler\nuciok\n"
  })
}

test "a readiness check says that the engine is down, until it's back" {
  with_bridge(() => {
    close("engine")
    reply = write_bytes("ann", "isready\n", 3s)
    expect reply.bytes() == error("the engine can't be reached") + "readyok\n"
    start_engine()
    expect send("ann", "isready\n") == "readyok\n"
  })
}

test "an engine that doesn't finish its handshake is dropped" {
  with_bridge_alone(() => {
    accept_bridge()
    _ = send("engine", each("", "readyok\n", "uciok\n", "uciok\nreadyok\n"))
    expect send("ann", "uci\n") == ""
    wait(10s)
    expect receive("ann") == error("the engine didn't finish its handshake") + "uciok\n"
    expect is_closed("engine")
  })
}

test "an engine that never ends its line is dropped" {
  with_bridge(() => {
    expect write_bytes("engine", "x".repeat(70_000), 1s).is_closed()
  })
}

test "a command that's left out or unknown gets an error, and the client carries on" {
  with_bridge(() => {
    expect send("ann", "debug on\n") == "info string error: debug isn't supported\n"
    expect send("ann", "xboard\nisready\n") == "info string error: unknown command\nreadyok\n"
  })
}

test "a line that's too long ends the connection" {
  with_bridge(() => {
    reply = write_bytes("ann", "x".repeat(20_000), 200ms)
    expect reply.bytes() == "info string error: the line is too long\n"
    expect reply.is_closed()
  })
}

test "a shutdown doesn't wait for an idle client" {
  with_bridge(() => {
    expect send("ann", "isready\n") == "readyok\n"
    since = checkpoint()
    send_sigterm()
    expect since.exit_codes() == [0]
    expect checkpoint().at - since.at < 1000
    expect receive("ann") == "info string error: the bridge is shutting down\n"
  })
}
