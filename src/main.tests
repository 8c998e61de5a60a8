// These tests run the real main on a simulated network and clock.
import server/scenarios { checkpoint, send_sigterm, write_bytes }

with scenarios

fn with_bridge(scene: fn()) {
  scenarios.run(main, settings: ["--listen", "127.0.0.1:8090"], scene)
}

// Sends text on the named connection, which stays open, and returns what arrives in 200 ms.
fn send(connection: Str, text: Str) -> Text {
  write_bytes(connection, text, 200ms).bytes().utf8_lossy()
}

fn receive(connection: Str) -> Text { send(connection, "") }

test "a client shakes hands, and quits" {
  with_bridge(() => {
    expect send("ann", "uci\r\n\nisready\n")
      == "id name Problem Solving Engine Bridge\nuciok\nreadyok\n"
    expect write_bytes("ann", "quit\n", 200ms).is_closed()
  })
}

test "a command that's left out or unknown gets an error, and the client carries on" {
  with_bridge(() => {
    expect send("ann", "debug on\n") == "info string error: debug isn't supported\n"
    expect send("ann", "xboard\nisready\n") == "info string error: unknown command\nreadyok\n"
  })
}

test "a line that's too long ends the connection" {
  with_bridge(() => {
    reply = write_bytes("ann", "x".repeat(20_000), 200ms)
    expect reply.bytes() == "info string error: the line is too long\n"
    expect reply.is_closed()
  })
}

test "a shutdown doesn't wait for an idle client" {
  with_bridge(() => {
    expect send("ann", "isready\n") == "readyok\n"
    since = checkpoint()
    send_sigterm()
    expect since.exit_codes() == [0]
    expect checkpoint().at - since.at < 1000
    expect receive("ann") == "info string error: the bridge is shutting down\n"
  })
}
