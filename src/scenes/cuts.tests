// Searches and tries that --turn or --max-search cuts short.
import server/scenarios { wait, write_bytes }
import ../main { with_bridge }
import ./queue_steps { answer_for, expect_order, long_then_quick, queue_behind_ann, stop_ann }
import ./solve_steps {
  ending, finish_morphy, morphy_moves, moves_from, objections, passed_objections, start_solve,
  usual_answer, usual_verdicts,
}
import ./steps {
  accept_wary_bridge, expect_search, failure, fools_mate, morphy, never_stopped, new_game,
  outwait_wary_bridge, receive, reconnecting, send, start_engine_for, start_search,
}

with scenarios

fn cut_short(move: Str, why: Str) -> Text {
  "info string undecided {move}: the search was cut short{why}\n"
}

fn retrying(move: Str) -> Text {
  "info string retrying {move}: the search was cut short, since others are waiting\n"
}

// Ann's first try finds a mate, and outruns its turn on a free engine. Then Bo takes a quick look.
fn interrupt_first_try() {
  start_solve()
  expect send("engine", "info score mate 2\n") == ""
  wait(1500ms)
  expect send("bo", "{morphy}go movetime 10\n") == ""
  expect receive("ann") == retrying("a1a2") and receive("engine") == "stop\n"
}

const late_mate = "info score mate 1\nbestmove a1a2\n"

// Bo takes a quick look during Ann's try of `move`, which runs until it's stopped.
fn outrun_turn(move: Str) {
  _ = send("bo", "{morphy}go movetime 10\n")
  expect write_bytes("engine", "", 1s).bytes() == "stop\n"
  expect_search("bestmove {move}\n", morphy, "go movetime 10\n")
}

// Plain searches

test "a long search runs on until someone else is waiting" {
  with_bridge(() => {
    start_search("ann", morphy, "go mate 9\n")
    wait(2m)
    expect receive("ann") == ""

    expect send("bo", "{fools_mate}go infinite\n") == ""
    expect receive("engine") == "stop\n"
    expect_search("bestmove a1a2\n", fools_mate, "go infinite\n")
    expect receive("ann") == failure("the search was cut short, since others are waiting")

    // Bo gets a whole turn, though Ann is back in the queue.
    expect send("ann", "go mate 9\n") == ""
    wait(58s)
    expect receive("engine") == ""
    wait(2s)
    expect receive("engine") == "stop\n"
  })
}

test "a waiting quick search leaves the running one its whole turn, and no more" {
  with_bridge("--turn 1s", () => {
    (requests, order) = each((long_then_quick[..], "cy bo"), (long_then_quick[1..], "cy"))
    queue_behind_ann(requests)
    so_far = 100ms + 200ms * requests.size  // A send returns 100 ms after a reply.
    expect write_bytes("engine", "", 950ms - so_far).bytes().is_empty()
    expect write_bytes("engine", "", 100ms).bytes() == "stop\n"
    expect receive("ann") == failure("the search was cut short, since others are waiting")
    expect_order("bestmove a1a2\n", requests, order)
  })
}

test "an engine that hangs in a search doesn't keep its client waiting forever" {
  with_bridge(() => {
    start_search("ann", morphy, "go mate 2\n")
    wait(59m)
    expect receive("ann") == ""
    wait(70s)
    expect receive("ann") == failure("the search was cut short at the bridge's time limit")

    heard = write_bytes("engine", "", 200ms)
    expect heard.bytes() == "stop\n" and heard.is_closed()
  })
}

test "a search that its client has stopped keeps its answer, even past the end of its turn" {
  with_bridge("--turn 2s", () => {
    start_search("ann", morphy, "go infinite\n")
    wait(100ms)  // A send returns 100 ms after a reply, and otherwise after 200 ms.
    expect send("bo", "{morphy}go depth 1\n") == ""
    wait(600ms)
    stop_ann()

    // The turn ends halfway through this, and there's no second stop.
    expect write_bytes("engine", "", 1700ms).bytes().is_empty()
    key = usual_answer("a1a6")
    expect_search(key, morphy, "go depth 1\n")
    expect receive("ann") == key
    expect send("engine", key) == ""
    expect receive("bo") == key
  })
}

// Tries

test "a try that reaches --max-search is undecided at once, and the solve goes on" {
  with_bridge("--max-search 1s", () => {
    start_solve()
    expect write_bytes("engine", each("", "info score mate 2\n"), 1s).bytes() == "stop\n"
    expect receive("ann") == cut_short("a1a2", " at the bridge's time limit")
    if each(true, false) {
      finish_morphy("info score mate 2\nbestmove a1a2\n", "a1a3")
    } else {
      wait(5s)
      expect receive("ann") == reconnecting(never_stopped)
      accept_wary_bridge()
      outwait_wary_bridge()
      finish_morphy("readyok\n", "a1a3")
    }

    expect receive("ann") == usual_verdicts(moves_from("a1a3")) + ending("incomplete", "0000")
  })
}

test "each try has a whole turn, and nothing of one that's cut short counts for the next" {
  with_bridge(() => {
    expect send("ann", "{morphy}go solve mate 2 searchmoves a1a2 a1a3 a1a4\n") == ""
    expect_search("", morphy, "go mate 2 searchmoves a1a2\n")
    expect send("bo", "{morphy}go depth 1\n") == ""
    expect send("engine", "info score mate 2\n") == ""
    wait(1m)
    expect receive("engine") == "stop\n"
    expect receive("ann") == retrying("a1a2")
    expect_search("bestmove a1a2\n", morphy, "go depth 1\n")
    expect_search("bestmove a1a6\n", morphy, "go mate 2 searchmoves a1a2\n")

    expect send("bo", "go depth 1\n") == "bestmove a1a6\n"
    wait(58s)
    expect send("engine", "info score mate 2\n") == ""
    wait(2s)
    expect receive("engine") == "stop\n"
    expect receive("ann") == cut_short("a1a2", ", since others are waiting")
    expect_search("info score mate 1\nbestmove a1a3\n", morphy, "go depth 1\n")
    expect_search("bestmove a1a6\n", morphy, "go mate 2 searchmoves a1a3\n")

    expect send("bo", "go depth 2\n") == "bestmove a1a6\n"
    wait(58s)
    expect_search("bestmove a1a3\n", morphy, "go depth 2\n")
    expect_search("bestmove a1a6\n", morphy, "go mate 2 searchmoves a1a4\n")
    expect receive("ann") == "info string undecided a1a3: the engine gave no verdict\n"

    expect send("bo", "go depth 3\n") == "bestmove a1a6\n"
    wait(1m)
    expect receive("ann") == retrying("a1a4") and receive("engine") == "stop\n"
    expect_search("bestmove a1a4\n", morphy, "go depth 3\n")
    expect_search("bestmove a1a6\n", morphy, "go mate 2 searchmoves a1a4\n")

    // The result doesn't wait for the engine to finish the last try.
    expect send("bo", "go depth 4\n") == "bestmove a1a6\n"
    wait(1m)
    expect receive("ann")
      == cut_short("a1a4", ", since others are waiting") + ending("incomplete", "0000")
  })
}

// Second tries

test "a try that a quick look cuts short is made again, however the first one ends" {
  with_bridge("--turn 1s", () => {
    interrupt_first_try()
    match each("bo waits", "bo quits", "it never ends") {
      "bo waits" => {
        expect_search(late_mate, morphy, "go movetime 10\n")
        finish_morphy(answer_for("bo"), "a1a2")
        expect receive("bo") == answer_for("bo")
      }
      "bo quits" => {
        expect send("bo", "quit\n").ends_with("bestmove 0000\n")
        finish_morphy(late_mate, "a1a2")
      }
      else => {
        wait(5s)
        expect receive("ann") == reconnecting(never_stopped)
        start_engine_for(morphy, "go movetime 10\n")
        finish_morphy(answer_for("bo"), "a1a2")
      }
    }

    expect receive("ann") == usual_verdicts(morphy_moves) + ending("sound", "a1a6")
  })
}

test "no score from a move's first try counts for its second" {
  with_bridge("--turn 1s", () => {
    interrupt_first_try()
    expect_search(late_mate, morphy, "go movetime 10\n")
    expect_search(answer_for("bo"), morphy, "go mate 2 searchmoves a1a2\n")
    expect send("engine", "bestmove a1a2\n") == new_game
    expect receive("ann") == "info string undecided a1a2: the engine gave no verdict\n"
  })
}

test "the first move's second try has its remarks passed on, but the first's late ones aren't" {
  with_bridge("--turn 1s", () => {
    interrupt_first_try()
    expect_search("info string stopping\n{late_mate}", morphy, "go movetime 10\n")
    expect_search(answer_for("bo"), morphy, "go mate 2 searchmoves a1a2\n")
    expect send("engine", objections) == ""
    expect receive("ann") == passed_objections
  })
}

test "each move gets its own second try, and no third" {
  with_bridge("--turn 1s", () => {
    start_solve()
    for (move, next) in [("a1a2", "a1a2"), ("a1a2", "a1a3"), ("a1a3", "a1a3")] {
      outrun_turn(move)
      expect_search(answer_for("bo"), morphy, "go mate 2 searchmoves {next}\n")
    }

    outrun_turn("a1a3")
    finish_morphy(answer_for("bo"), "a1a4")
    expect receive("ann")
      == retrying("a1a2")
        + cut_short("a1a2", ", since others are waiting")
        + retrying("a1a3")
        + cut_short("a1a3", ", since others are waiting")
        + usual_verdicts(moves_from("a1a4"))
        + ending("incomplete", "0000")
  })
}

test "a stop ends a solve that's waiting for a second try" {
  with_bridge("--turn 1s", () => {
    interrupt_first_try()
    expect send("ann", "stop\n") == ending("incomplete", "0000")
    expect_order(late_mate, [("bo", "go movetime 10")], "bo")
    expect receive("ann") == ""
  })
}

test "a second try waits behind the searches that were queued before the cut" {
  with_bridge("--turn 1s", () => {
    start_solve()
    expect send("cy", "{morphy}go depth 1\n") == ""
    outrun_turn("a1a2")
    expect send("di", "{morphy}go depth 2\n") == ""
    expect_search(answer_for("bo"), morphy, "go depth 1\n")
    expect_search(answer_for("cy"), morphy, "go mate 2 searchmoves a1a2\n")
    expect_search(usual_answer("a1a2"), morphy, "go depth 2\n")
  })
}

test "--max-search gives a move no further try, whether it cuts the first or the second" {
  with_bridge("--turn 1s --max-search 3s", () => {
    if each(true, false) {
      start_solve()
    } else {
      interrupt_first_try()
      expect_search(late_mate, morphy, "go movetime 10\n")
      expect_search(answer_for("bo"), morphy, "go mate 2 searchmoves a1a2\n")
    }

    expect write_bytes("engine", "", 3s).bytes() == "stop\n"
    expect receive("ann") == cut_short("a1a2", " at the bridge's time limit")
    expect_search(late_mate, morphy, "go mate 2 searchmoves a1a3\n")
  })
}

test "no move gets a second try if --turn is as long as --max-search" {
  with_bridge("--turn 1s --max-search 1s", () => {
    start_solve()
    wait(200ms)
    expect send("bo", "{morphy}go depth 1\n") == ""
    expect write_bytes("engine", "", 1s).bytes() == "stop\n"
    expect receive("ann") == cut_short("a1a2", " at the bridge's time limit")

    key = usual_answer("a1a6")
    expect_search(usual_answer("a1a2"), morphy, "go depth 1\n")
    finish_morphy(key, "a1a3")
    expect receive("bo") == key
    expect receive("ann") == usual_verdicts(moves_from("a1a3")) + ending("incomplete", "0000")
  })
}
