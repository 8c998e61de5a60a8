// An engine that's still on a search from an earlier connection.
import server/scenarios { wait }
import ../main { with_bridge }
import ./steps {
  accept_bridge, accept_wary_bridge, expect_search, failure, fools_mate, is_closed,
  leave_search_unfinished, morphy, never_stopped, new_game, outwait_wary_bridge, play_engine,
  receive, reconnecting, send, start_engine, start_search,
}

with scenarios

// After a reconnect, the engine shows that it's still on Ann's search. Bo's is set up behind it.
fn meet_leftover_search() {
  leave_search_unfinished()
  expect receive("bo") == reconnecting(never_stopped)
  accept_wary_bridge()
  expect send("engine", "info nodes 10\n") == "isready\n"
  expect send("engine", "readyok\n") == new_game
  expect send("engine", "readyok\n") == ""
}

// For about a second, plays an engine that's deep in an earlier search. It says nothing about that,
// and answers the handshake and each `isready` at once, as UCI asks it to.
fn play_busy_engine() {
  var output = "uciok\n"
  for _ in 0..6 {
    output = "readyok\n".repeat(send("engine", output).count("isready"))
  }
}

test "a search that outlives its connection has to end before the next begins" {
  with_bridge(() => {
    meet_leftover_search()

    // The engine was busy when it said that it was ready, so it's asked again.
    expect_search("info score mate 2 pv a1a6\nbestmove a1a6\n", fools_mate, "go mate 1\n")
    _ = send("engine", "bestmove d8h4\n")
    expect receive("bo") == "bestmove d8h4\n"
  })
}

test "what trails a leftover search's bestmove isn't credited to the next" {
  with_bridge(() => {
    meet_leftover_search()
    _ = send("engine", "bestmove a1a6\n")
    _ = send("engine", "info score mate 2 pv a1a6\nbestmove a1a6\n")
    expect receive("bo") == ""
    expect send("engine", "readyok\n") == "{fools_mate}go mate 1\n"
  })
}

test "a leftover search that only shows itself by ending is set aside" {
  with_bridge(() => {
    expect send("ann", "{morphy}go mate 2\n") == ""
    expect receive("engine") == new_game
    last_words = each("bestmove d8h4\nreadyok\n", "readyok\nbestmove d8h4\n")
    expect_search(last_words, morphy, "go mate 2\n")
    expect receive("ann") == ""
  })
}

test "a search that ends in silence just after a reconnect isn't taken for the next" {
  with_bridge(() => {
    if each(true, false) {
      leave_search_unfinished()
    } else {
      start_search("ann", morphy, "go infinite\n")
      expect send("bo", "{fools_mate}go mate 1\n") == ""
    }

    accept_bridge()
    expect receive("bo").ends_with("waiting for the bridge to reconnect\n")
    play_busy_engine()
    play_engine("bestmove a1a6\n")
    expect receive("bo") == "info pv g2g4\nbestmove g2g4\n"
  })
}

test "if a leftover search never ends, the waiting client is told" {
  with_bridge(() => {
    meet_leftover_search()
    wait(10s)
    expect receive("bo") == failure(never_stopped)
    expect is_closed("engine")
  })
}

test "the bridge stays wary of a leftover search until it has ended, or another has begun" {
  with_bridge(() => {
    meet_leftover_search()
    accept_wary_bridge()
    accept_wary_bridge()
    if each(true, false) {
      expect send("engine", "bestmove a1a6\n") == "isready\n"
    } else {
      outwait_wary_bridge()
      expect send("engine", "readyok\n") == ""
      start_search("cy", morphy, "go mate 2\n")
      expect send("engine", "bestmove a1a6\n") == ""
    }

    start_engine()
  })
}

test "an info string isn't taken for a leftover search" {
  with_bridge(() => {
    _ = send("engine", "info string using 4 threads\n")
    start_search("ann", morphy, "go mate 2\n")
  })
}

test "an engine's free text isn't taken for a leftover search if it lacks the word string" {
  with_bridge(() => {
    _ = send("engine", "info Loading book\n")
    start_search("ann", morphy, "go mate 2\n")
  })
}
