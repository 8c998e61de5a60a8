// Commands other than a search's own, and lines that can't be read.
import server/scenarios { close, send_sigterm, write_bytes }
import ../main { with_bridge, with_bridge_alone }
import ./solve_steps { start_sixth_try, usual_answer, usual_verdicts }
import ./steps {
  accept_bridge, error, expect_refused, expect_search, failure, fools_mate, morphy, morphy_fen,
  receive, search_morphy, send, shake_hands, start_search,
}

with scenarios

test "a client learns the engine's name, and quits" {
  with_bridge(() => {
    expect send("ann", "uci\r\n\nisready\n")
      == "id name Fish 1\nid author A. Angler\nuciok\nreadyok\n"
    expect write_bytes("ann", "quit\n", 200ms).is_closed()
  })
}

test "a client gets the id lines of the latest connection, with unknown for any that it lacked" {
  with_bridge_alone(() => {
    for (said, name) in [("", "unknown"), ("id name Fish 2\n", "Fish 2")] {
      accept_bridge()
      expect send("engine", "{said}uciok\n") == "stop\nisready\n"
      expect send("engine", "readyok\n") == ""
      expect send("ann", "uci\n") == "id name {name}\nid author unknown\nuciok\n"
      close("engine")
    }
  })
}

test "a client's handshake waits for the engine's" {
  with_bridge_alone(() => {
    accept_bridge()
    expect send("ann", "isready\nuci\n") == ""
    shake_hands()
    expect receive("ann") == "readyok\nid name Fish 1\nid author A. Angler\nuciok\n"
  })
}

test "a command that's left out or unknown gets an error, and the client carries on" {
  with_bridge(() => {
    expect send("ann", "debug on\n") == "info string error: debug isn't supported\n"
    expect send("ann", "xboard\nisready\n")
      == error("unknown command, so set the position again") + "readyok\n"
  })
}

test "a command that's left out takes the rest of its line, and leaves search and position alone" {
  with_bridge(() => {
    expect send("ann", "position fen {morphy_fen}\ngo mate 2\n") == ""
    expect_search("", morphy, "go mate 2\n")
    expect send("ann", "debug on position startpos\n") == error("debug isn't supported")
    expect send("engine", usual_answer("a1a6")) == ""
    expect send("ann", "go depth 1\n") == usual_answer("a1a6")
    expect_search("", morphy, "go depth 1\n")
  })
}

test "a go fails for want of a position first, then for its limits, and then for an illegal move" {
  with_bridge(() => {
    expect send("ann", "go searchmoves a1b2 depth 0\n") == failure("no position is set")
    expect send("ann", "position fen {morphy_fen}\ngo searchmoves a1b2 depth 0\n")
      == failure("the search's limits can't be read")
    expect send("ann", "go searchmoves a1b2 depth 1\n") == failure("illegal move a1b2")
    expect receive("engine") == ""
  })
}

test "a go after a line that can't be read doesn't search the old position" {
  with_bridge(() => {
    expect send("ann", "go mate 1\n") == failure("no position is set")
    expect send("ann", "{morphy}go ponder\n") == failure("the search's limits can't be read")
    expect send("ann", "position fen 8/8 w - -\ngo mate 1\n")
      == error("the position can't be read") + failure("no position is set")
    expect send("ann", "{morphy}postion startpos\ngo mate 1\n")
      == error("unknown command, so set the position again") + failure("no position is set")
    expect receive("engine") == ""
  })
}

test "an unknown command clears the position during a search, and leaves that search alone" {
  with_bridge(() => {
    start_search("ann", morphy, "go infinite\n")
    expect send("ann", "positon startpos\n") == error("unknown command, so set the position again")
    expect send("engine", "info depth 1\n") == ""
    expect send("ann", "go mate 2\n")
      == "info depth 1\n" + failure("the search was abandoned") + failure("no position is set")
    expect receive("engine") == "stop\n"
    expect send("engine", "bestmove a1a6\n") == ""
    expect receive("ann") == ""
  })
}

test "a go that can't be read abandons the last search, and gets a bestmove of its own" {
  with_bridge(() => {
    start_search("ann", morphy, "go infinite\n")
    expect send("bo", "{fools_mate}go mate 1\n") == ""

    // Bo's search is queued, and Ann's is running.
    for client in ["bo", "ann"] {
      expect send(client, "go mate x\n")
        == failure("the search was abandoned") + failure("the search's limits can't be read")
    }

    expect receive("engine") == "stop\n"
    expect send("engine", "bestmove a1a6\n") == ""
    expect receive("ann") == ""
  })
}

test "a word after a command that takes none makes the line an unknown command" {
  with_bridge(() => {
    search_morphy()
    name = each("uci", "isready", "ucinewgame", "stop", "quit")
    expect_refused("ann", "{name} position startpos", "unknown command, so set the position again")
  })
}

test "stop, ucinewgame or quit with a further word leaves a running search alone" {
  with_bridge(() => {
    start_search("ann", morphy, "go mate 2\n")
    name = each("stop", "ucinewgame", "quit")
    expect send("ann", "{name} now\n") == error("unknown command, so set the position again")
    expect receive("engine") == ""
    expect send("engine", "bestmove a1a6\n") == ""
    expect receive("ann") == "bestmove a1a6\n"
  })
}

test "an unknown command or an isready leaves a solve alone, and a shutdown fails it" {
  with_bridge(() => {
    start_sixth_try()
    expect send("ann", "stop now\nisready\n")
      == error("unknown command, so set the position again") + "readyok\n"
    expect_search(usual_answer("a1a7"), morphy, "go mate 2 searchmoves a1b1\n")
    send_sigterm()
    expect receive("ann") == usual_verdicts("a1a7") + failure("the bridge is shutting down")
  })
}
