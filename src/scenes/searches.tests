// Whose search each of the engine's lines belongs to, even after a stop or a change of mind.
import tasks
import server/scenarios { close, write_bytes_until }
import ../main { with_bridge }
import ./steps {
  expect_search, failure, fools_mate, morphy, new_game, play_engine, receive, send, start_search,
}

with scenarios

// Starts a search, changes its mind, and returns all that it's told.
fn change_mind(client: Str, move: Str) -> Text {
  expect send(client, "position startpos moves h2h3\ngo infinite\n") == ""
  request = "position startpos moves {move}\ngo mate 1\n"
  reply = write_bytes_until(client, request, 10s, so_far => so_far.body.count("bestmove") == 2)
  reply.bytes().utf8_lossy()
}

test "a search's lines reach its client as they come, and nobody else" {
  with_bridge(() => {
    expect send("bo", fools_mate) == ""
    start_search("ann", morphy, "go mate 2\n")
    _ = send("engine", "info depth 1\r\ninfo depth 3 score mate 2 p")
    expect send("ann", "isready\n") == "info depth 1\nreadyok\n"
    _ = send("engine", "v a1a6\nreadyok\nbestmove a1a6 ponder b7a6\n")
    expect receive("ann") == "info depth 3 score mate 2 pv a1a6\nbestmove a1a6 ponder b7a6\n"
    expect receive("bo") == ""
  })
}

test "searches that aren't quick take turns in order, each with its own client's position" {
  with_bridge(() => {
    start_search("ann", morphy, "go mate 2\n")
    expect send("bo", "{fools_mate}go mate 1\n") == ""
    expect send("cy", "position startpos\ngo depth 1\n") == ""
    expect receive("engine") == ""

    expect_search("bestmove a1a6\n", fools_mate, "go mate 1\n")
    expect send("ann", "go depth 9\n") == "bestmove a1a6\n"
    expect_search("bestmove d8h4\n", "position startpos\n", "go depth 1\n")
    expect_search("bestmove e2e4\n", morphy, "go depth 9\n")
    expect receive("bo") == "bestmove d8h4\n"
    expect receive("cy") == "bestmove e2e4\n"
  })
}

test "what the engine says about a position reaches the client that set it, and nobody else" {
  with_bridge(() => {
    expect send("ann", "position startpos moves g2g3\ngo mate 1\n") == ""
    expect send("bo", "{fools_mate}go mate 1\n") == ""
    play_engine()
    expect receive("ann") == "info string strange move\ninfo pv g2g3\nbestmove g2g3\n"
    expect receive("bo") == "info pv g2g4\nbestmove g2g4\n"
  })
}

test "what trails a bestmove isn't credited to the next search" {
  with_bridge(() => {
    start_search("ann", morphy, "go mate 2\n")
    expect send("bo", "{fools_mate}go mate 1\n") == ""
    expect send("engine", "bestmove a1a6\ninfo nodes 9\n") == new_game
    expect send("engine", "info nodes 10\nbestmove a1a6\n") == ""
    expect send("engine", "readyok\nbestmove a1a6\n") == "{fools_mate}go mate 1\n"
    _ = send("engine", "bestmove d8h4\n")
    expect receive("ann") == "bestmove a1a6\n"
    expect receive("bo") == "bestmove d8h4\n"
  })
}

test "a stopped search still gets its last lines and its bestmove" {
  with_bridge(() => {
    start_search("ann", morphy, "go infinite\n")
    expect send("bo", "stop\n") == ""
    expect receive("engine") == ""

    expect send("ann", "stop\nstop\n") == ""
    expect send("engine", "") == "stop\n"
    expect send("engine", "info nodes 9\nbestmove a1a6\n") == ""
    expect send("ann", "stop\n") == "info nodes 9\nbestmove a1a6\n"

    // None of those stops carries over to the next search.
    start_search("ann", morphy, "go infinite\n")
    expect receive("engine") == ""
  })
}

test "a search that's stopped before its go never runs" {
  with_bridge(() => {
    expect send("ann", "{morphy}go infinite\n") == ""
    expect send("bo", "{fools_mate}go infinite\n") == ""
    for client in ["bo", "ann"] {
      expect send(client, "stop\n") == failure("the search was stopped before it began")
    }

    expect receive("engine") == new_game
    expect send("engine", "readyok\n") == ""
  })
}

test "a late answer isn't passed off as the one for the client's next position" {
  with_bridge(() => {
    start_search("ann", morphy, "go infinite\n")
    first = each("stop\n", "ucinewgame\n", "")
    expect send("ann", "{first}{fools_mate}go mate 1\n") == failure("the search was abandoned")
    expect receive("engine") == "stop\n"

    // A readyok doesn't show that the search is over.
    expect send("engine", "readyok\ninfo score mate 2 pv a1a6\n") == ""
    expect_search("bestmove a1a6\n", fools_mate, "go mate 1\n")
    _ = send("engine", "info score mate 1 pv d8h4\nbestmove d8h4\n")
    expect receive("ann") == "info score mate 1 pv d8h4\nbestmove d8h4\n"
  })
}

test "a second go abandons the first, and loses its place in the queue" {
  with_bridge(() => {
    start_search("ann", morphy, "go depth 1\n")
    expect send("bo", "{morphy}go depth 2\n") == ""
    expect send("cy", "{morphy}go depth 3\n") == ""
    expect send("bo", "go depth 4\n") == failure("the search was abandoned")
    expect_search("bestmove a1a2\n", morphy, "go depth 3\n")
    expect_search("bestmove a1a3\n", morphy, "go depth 4\n")
  })
}

test "a late answer isn't passed off to a client that has taken over" {
  with_bridge(() => {
    start_search("ann", morphy, "go infinite\n")
    close("ann")
    expect receive("engine") == "stop\n"

    // It makes no difference if the same person comes back.
    next = each("ann", "bo")
    expect send(next, "{fools_mate}go mate 1\n") == ""
    expect_search("info score mate 2 pv a1a6\nbestmove a1a6\n", fools_mate, "go mate 1\n")
    _ = send("engine", "bestmove d8h4\n")
    expect receive(next) == "bestmove d8h4\n"
  })
}

test "clients that abandon searches at the same time each get their own answer" {
  with_bridge(() => {
    moves: List<Text> = ["a2a4", "b2b4", "c2c4"]
    (_, told) = simulate(
      only: [],
      () => tasks.all(
        () => play_engine(),
        () => tasks.map_index(3, i => change_mind("client-{i}", moves[i])),
      ),
    )
    expect told == moves.map(
      move => failure("the search was abandoned") + "info pv {move}\nbestmove {move}\n"
    )
  })
}
