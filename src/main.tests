// Starts the real main on a simulated network and clock, and tests its options and its shutdown.
// The other scenes are in scenes/, by topic.
import server/scenarios { checkpoint, run_command, send_sigterm, wait }
import ./scenes/steps {
  accept_bridge, expect_search, failure, fools_mate, morphy, never_stopped, receive, send,
  start_engine, start_search,
}

with scenarios

const addresses = "--listen 127.0.0.1:8090 --engine 127.0.0.1:9000"

// Runs a scene that begins with no engine to connect to, unless `beside` serves as one.
pub fn with_bridge_alone(
  options: Str = "",
  beside: concurrent fn() = scenarios.no_service,
  scene: fn(),
) {
  scenarios.run(main, settings: "{addresses} {options}".words().list(), beside: beside, scene)
}

// Runs a scene that begins with an idle engine.
pub fn with_bridge(options: Str = "", scene: fn()) {
  with_bridge_alone(options, () => {
    start_engine()
    scene()
  })
}

test "each time limit follows its own option" {
  with_bridge("--reply-timeout 20s --stop-timeout 30s --turn 40s --max-search 50s", () => {
    expect send("ann", "{morphy}go infinite\n") == ""
    (client, commands, limit, why) = each(
      ("", "", 20s, "the engine didn't get ready for the search"),
      ("ann", "stop\n", 30s, never_stopped),
      ("bo", "{morphy}go mate 2\n", 40s, "the search was cut short, since others are waiting"),
      ("bo", "", 50s, "the search was cut short at the bridge's time limit"),
    )
    if client != "" {
      expect_search("", morphy, "go infinite\n")
      expect send(client, commands) == ""
    }

    wait(limit - 2s)
    expect receive("ann") == ""
    wait(2s)
    expect receive("ann") == failure(why)
  })
}

test "a time limit of 0s is refused, with exit code 2" {
  scenarios.run(main, autostart: false, () => {
    option = each("--reply-timeout", "--stop-timeout", "--turn", "--max-search")
    ended = run_command("{addresses} {option} 0s")
    expect ended.exit_code == 2 and ended.stdout == ""
    expect ended.stderr.contains("has to be more than 0s")
  })
}

test "a port that's in use gives exit code 1" {
  with_bridge_alone(() => {
    second = run_command(addresses)
    expect second.exit_code == 1 and second.stdout == ""
  })
}

test "a shutdown doesn't wait for an idle client" {
  with_bridge(() => {
    expect send("ann", "isready\n") == "readyok\n"
    since = checkpoint()
    send_sigterm()
    expect since.exit_codes() == [0]
    expect checkpoint().at - since.at < 1000
    expect receive("ann") == "info string error: the bridge is shutting down\n"
  })
}

test "a shutdown ends the searches that are running or queued" {
  with_bridge(() => {
    start_search("ann", morphy, "go infinite\n")
    expect send("bo", "{fools_mate}go mate 1\n") == ""
    send_sigterm()
    for client in ["ann", "bo"] {
      expect receive(client) == failure("the bridge is shutting down")
    }
  })
}

test "a shutdown doesn't wait for the engine's handshake" {
  with_bridge_alone(() => {
    accept_bridge()
    expect send("ann", "{morphy}go mate 2\nisready\n") == ""
    since = checkpoint()
    send_sigterm()
    expect checkpoint().at - since.at < 1000
    expect receive("ann") == failure("the bridge is shutting down")
  })
}
