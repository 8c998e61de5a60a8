// Giving up on a connection to the engine, and who outlasts its loss.
import tasks
import server/scenarios { checkpoint, close, wait, write_bytes }
import ../main { with_bridge, with_bridge_alone }
import ./queue_steps { answer_for, expect_order, long_then_quick, queue_behind_ann }
import ./solve_steps {
  ask_for_solve, ending, expect_sound_solve, finish_morphy, moves_from, start_sixth_try,
  start_tries, usual_answer, usual_verdicts,
}
import ./steps {
  accept_bridge, accept_wary_bridge, engine_lost, error, expect_search, failure, fools_mate,
  is_closed, leave_search_unfinished, long_game, morphy, never_stopped, new_game, no_engine,
  outwait_wary_bridge, play_engine, receive, reconnecting, send, start_engine, start_engine_for,
  start_search,
}

with scenarios

// Loses the connection while the bridge listens, at once and then after the reply timeout.
fn lose_engine_again(client: Str) {
  close("engine")
  expect receive(client) == ""
  wait(5s)
  accept_wary_bridge()
  wait(4500ms)
  close("engine")
}

// An engine that takes one connection and reads nothing from it, but talks as if it did. A scene
// can't play this part, since it reads whenever it writes.
fn serve_deaf_engine() {
  :ok(door) = Net.listen("127.0.0.1", 9000) else panic("the port is free")
  :ok(connection) = Net.accept(door) else return
  _ = Net.write(connection, "uciok\n")
  loop {
    for line in ["readyok\n", "bestmove e2e4\n"] {
      if tasks.sleep(50ms) is not :woke or Net.write(connection, line) is not :sent { return }
    }
  }
}

// Ann's solve is queued behind Bo's search when the engine goes down. Cy then joins the queue.
// Returns the time of the loss.
fn start_outage() -> Int {
  ask_for_solve("ann")
  key = start_tries(morphy, "go mate 2", "a1a2 a1a3 a1a4 a1a5 a1a6", usual_answer)
  expect send("bo", "{morphy}go infinite\n") == ""
  expect_search(key, morphy, "go infinite\n")
  expect receive("ann") == usual_verdicts("a1a2 a1a3 a1a4 a1a5 a1a6")

  lost_at = checkpoint().at
  close("engine")
  expect receive("bo") == failure(engine_lost)
  expect write_bytes("cy", "{morphy}go depth 1\nisready\n", 1s).bytes()
    == error(no_engine) + "readyok\n"
  expect receive("ann") == reconnecting(engine_lost)
  lost_at
}

// Giving up on the engine

test "an engine that doesn't finish its handshake is dropped" {
  with_bridge_alone(() => {
    accept_bridge()
    _ = send("engine", each("", "readyok\n", "uciok\n", "uciok\nreadyok\n"))
    expect send("ann", "uci\n") == ""
    wait(10s)
    expect receive("ann") == error("the engine didn't finish its handshake") + "uciok\n"
    expect is_closed("engine")
  })
}

test "an engine that never ends its line is dropped" {
  with_bridge(() => {
    expect write_bytes("engine", "x".repeat(70_000), 1s).is_closed()
  })
}

test "an engine that doesn't get ready fails the search" {
  with_bridge(() => {
    expect send("ann", "{morphy}go mate 2\n") == ""
    wait(10s)
    expect receive("ann") == failure("the engine didn't get ready for the search")
    expect is_closed("engine")
  })
}

test "an engine can't put off the reply timeout by talking" {
  with_bridge_alone(() => {
    accept_bridge()
    expect send("ann", "{morphy}go mate 2\n") == ""
    (said, why) = each(
      ("", "the engine didn't finish its handshake"),
      ("uciok\n", "the engine didn't finish its handshake"),
      ("uciok\n|readyok\n", "the engine didn't get ready for the search"),
      ("uciok\n|info depth 1\nreadyok\n|readyok\n", never_stopped),
    )
    for lines in said.split('|') { _ = send("engine", lines) }

    started = checkpoint()
    while not write_bytes("engine", "info nodes 9\n", 200ms).is_closed() {
      expect checkpoint().at - started.at < 10_000
    }

    expect receive("ann") == failure(why)
  })
}

test "an engine that stops reading is dropped after the reply timeout" {
  with_bridge_alone("--reply-timeout 20s", beside: serve_deaf_engine, () => {
    wait(3s)
    var answer_count = 0
    loop {
      told = write_bytes("ann", "position {long_game()}\ngo mate 2\n", 1s).bytes()
      if told.is_empty() { break }  // The bridge can send no more.
      answer_count += 1
      expect told == "bestmove e2e4\n" and answer_count < 100
    }

    wait(18s)
    expect receive("ann") == ""
    wait(2s)
    expect receive("ann") == failure(engine_lost)

    accept_wary_bridge()
    expect send("ann", "{fools_mate}go mate 1\n") == ""
    outwait_wary_bridge()
    play_engine("readyok\n")
    expect receive("ann") == "info pv g2g4\nbestmove g2g4\n"
  })
}

test "if a stopped search never ends, the bridge reconnects before the next" {
  with_bridge(() => {
    leave_search_unfinished()
    expect receive("bo") == reconnecting(never_stopped)
    start_engine_for(fools_mate, "go mate 1\n")
    _ = send("engine", "bestmove d8h4\n")
    expect receive("bo") == "bestmove d8h4\n"
    expect receive("ann") == ""
  })
}

test "an engine can't put off the stop timeout by talking" {
  with_bridge(() => {
    start_search("ann", morphy, "go infinite\n")
    expect send("ann", "ucinewgame\n") == failure("the search was abandoned")
    stopped = checkpoint()
    expect receive("engine") == "stop\n"

    chatter = each("info nodes 9\n", "readyok\n", "uciok\n", "thinking\n", "x")
    while not write_bytes("engine", chatter, 20ms).is_closed() {
      expect checkpoint().at - stopped.at < 5000
    }

    expect checkpoint().at - stopped.at > 4500
    expect receive("ann") == ""
  })
}

// Who outlasts a loss

test "a lost engine fails its search, and the next one runs after a reconnect" {
  with_bridge(() => {
    start_search("ann", morphy, "go mate 2\n")
    expect send("bo", "{fools_mate}go mate 1\n") == ""
    _ = send("engine", "bestmove a1a")
    start_engine_for(fools_mate, "go mate 1\n")
    _ = send("engine", "bestmove d8h4\n")

    expect receive("ann") == failure(engine_lost)
    expect receive("bo") == reconnecting(engine_lost) + "bestmove d8h4\n"
  })
}

test "losing the engine fails a solve whose try has it, even before that try's go" {
  with_bridge(() => {
    start_sixth_try()
    is_running = each(true, false)
    if not is_running {
      expect send("engine", "info score cp 0\nbestmove a1a7\n") == new_game
      expect receive("ann") == usual_verdicts("a1a7")
    }

    close("engine")
    expect receive("ann") == failure(engine_lost)
    if is_running {
      accept_wary_bridge()
      outwait_wary_bridge()
      expect send("engine", "readyok\n") == ""
    } else {
      start_engine()
    }

    expect_sound_solve("ann")
  })
}

test "a quick search stays ahead through a reconnect" {
  with_bridge(() => {
    queue_behind_ann(long_then_quick)
    accept_wary_bridge()
    expect receive("ann") == failure(engine_lost)
    expect receive("bo") == reconnecting(engine_lost) and receive("cy") == reconnecting(engine_lost)
    outwait_wary_bridge()
    expect_order("readyok\n", long_then_quick, "cy bo")
  })
}

test "queued searches keep their places through a brief outage, and so do newcomers" {
  with_bridge(() => {
    _ = start_outage()
    wait(each(0s, 1s, 6s))
    start_engine_for(morphy, "go mate 2 searchmoves a1a7\n")
    expect_search(usual_answer("a1a7"), morphy, "go depth 1\n")
    finish_morphy(answer_for("cy"), "a1b1")
    expect receive("cy") == answer_for("cy")
    expect receive("ann") == usual_verdicts(moves_from("a1a7")) + ending("sound", "a1a6")
    expect receive("bo") == ""
  })
}

test "a queued solve goes on from its next move after an outage, unless that lasts too long" {
  with_bridge(() => {
    start_sixth_try()
    expect send("bo", "{morphy}go infinite\n") == ""
    expect_search(usual_answer("a1a7"), morphy, "go infinite\n")
    accept_wary_bridge()
    expect receive("ann") == usual_verdicts("a1a7") + reconnecting(engine_lost)
    if each(true, false) {
      outwait_wary_bridge()
      finish_morphy("readyok\n", "a1b1")
      expect receive("ann") == usual_verdicts(moves_from("a1b1")) + ending("sound", "a1a6")
    } else {
      lose_engine_again("ann")
      expect receive("ann") == failure(engine_lost)
    }
  })
}

test "the queued searches all fail once an outage has lasted for the reply timeout" {
  with_bridge("--reply-timeout 2s", () => {
    lost_at = start_outage()
    expect write_bytes("ann", "", 4s).bytes() == failure(no_engine)

    // A write returns 100 ms after a reply.
    expect 2000 <= checkpoint().at - 100 - lost_at <= 4000
    expect receive("cy") == failure(no_engine)
    expect write_bytes("cy", "go depth 1\n", 2100ms).bytes() == failure(no_engine)
  })
}

test "a queued search fails if an unfinished stop is followed by an unfinished handshake" {
  with_bridge(() => {
    leave_search_unfinished()
    wait(10s)
    expect receive("bo")
      == reconnecting(never_stopped) + failure("the engine didn't finish its handshake")
  })
}

test "losing a wary handshake only fails a queued search once the reply timeout has passed" {
  with_bridge(() => {
    leave_search_unfinished()
    expect receive("bo") == reconnecting(never_stopped)
    accept_wary_bridge()
    lose_engine_again("bo")
    expect receive("bo") == failure(engine_lost)
  })
}

test "an outage is timed from the loss of the last connection that finished its handshake" {
  with_bridge(() => {
    // This outage is over by the time of the next.
    close("engine")
    wait(20s)
    start_engine()

    close("engine")
    expect send("ann", "{morphy}go mate 2\n") == ""
    wait(6s)
    accept_bridge()
    close("engine")
    expect receive("ann") == ""
    wait(6s)
    expect receive("ann") == failure(no_engine)
  })
}

// While there's no engine

test "a readiness check says that the engine is down, until it's back" {
  with_bridge(() => {
    close("engine")
    reply = write_bytes("ann", "isready\n", 3s)
    expect reply.bytes() == error(no_engine) + "readyok\n"
    start_engine()
    expect send("ann", "isready\n") == "readyok\n"
  })
}

test "a search fails if the bridge has never reached its engine, and works once it has" {
  with_bridge_alone(() => {
    expect write_bytes("ann", "{morphy}go mate 2\n", 3s).bytes() == failure(no_engine)
    start_engine()
    expect send("ann", "go mate 2\n") == ""
    expect_search("", morphy, "go mate 2\n")
  })
}

test "the bridge tries to connect at least every 2 s, however long the engine has been down" {
  with_bridge_alone(() => {
    wait(2m)
    for _ in 0..10 {
      expect write_bytes("ann", "{morphy}go mate 2\n", 2100ms).bytes() == failure(no_engine)
    }
  })
}
