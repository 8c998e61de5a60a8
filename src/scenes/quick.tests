// Quick searches, and their place in the queue.
import server/scenarios { wait }
import ../main { with_bridge }
import ./queue_steps {
  Request, answer_for, expect_order, long_then_quick, queue_behind_ann, stop_ann,
}
import ./solve_steps {
  ask_for_solve, ending, morphy_moves, moves_from, start_solve, start_tries, usual_answer,
  usual_verdicts,
}
import ./steps { expect_search, failure, fools_mate, morphy, new_game, receive, send }

with scenarios

fn expect_order_after_ann(requests: [Request], order: Str) {
  with_bridge(() => {
    queue_behind_ann(requests)
    stop_ann()
    expect_order(answer_for("ann"), requests, order)
    expect receive("ann") == answer_for("ann")
  })
}

test "a search of up to a second goes ahead in the queue" {
  (time, order) = each((1000, "cy bo"), (1001, "bo cy"))
  expect_order_after_ann([("bo", "go depth 2"), ("cy", "go movetime {time}")], order)
}

test "quick searches keep their order, and so do the others" {
  requests: List<Request> = [
    ("bo", "go depth 2"),
    ("cy", "go mate 2 movetime 900 searchmoves a1a6"),
    ("di", "go depth 3"),
    ("ed", "go movetime 1"),
  ]
  expect_order_after_ann(requests, "cy ed bo di")
}

test "a search only goes ahead if all its movetimes are short, and it isn't infinite" {
  requests: List<Request> = [
    ("bo", "go depth 2"),
    ("cy", "go movetime 100 infinite"),
    ("di", "go movetime 100 movetime 5000"),
    ("ed", "go mate 1"),
    ("flo", "go movetime 100 movetime 200"),
  ]
  expect_order_after_ann(requests, "flo bo cy di ed")
}

test "a go that abandons another is placed by its own limits" {
  with_bridge(() => {
    (first, second, order) =
      each(("go movetime 100", "go depth 3", "bo cy"), ("go depth 3", "go movetime 100", "cy bo"))
    queue_behind_ann([("bo", "go depth 2"), ("cy", first)])
    expect send("cy", "{second}\n") == failure("the search was abandoned")
    stop_ann()
    expect_order("bestmove a1a2\n", [("bo", "go depth 2"), ("cy", second)], order)
  })
}

test "a search that's being set up keeps the engine from a quick one" {
  with_bridge(() => {
    expect send("bo", "{fools_mate}go depth 2\n") == "" and receive("engine") == new_game
    expect send("cy", "{morphy}go movetime 100\n") == ""
    expect send("engine", "readyok\n") == "{fools_mate}go depth 2\n"
    expect_order("bestmove d8h4\n", long_then_quick, "cy")
    expect receive("bo") == "bestmove d8h4\n"
  })
}

test "a queued quick search is stopped or abandoned as any other is" {
  with_bridge(() => {
    queue_behind_ann(long_then_quick)
    (line, why) = each(
      ("stop\n", "the search was stopped before it began"),
      (fools_mate, "the search was abandoned"),
      ("quit\n", "the search was abandoned, since this connection is closing"),
    )
    expect send("cy", line) == failure(why)
    stop_ann()
    expect_order("bestmove a1a2\n", long_then_quick, "bo")
  })
}

test "a solve's tries are never quick, and a quick search goes ahead of them" {
  with_bridge(() => {
    ask_for_solve("ann", "mate 2 movetime 100")
    var last_words = ""
    for move in morphy_moves.words() {
      go = "go mate 2 movetime 100 searchmoves {move}\n"
      expect_search(last_words, morphy, go)
      last_words = usual_answer(move)
      if move == "a1a2" {
        ask_for_solve("bo", "mate 2 movetime 100")
        expect send("cy", "{morphy}go mate 2 movetime 100\n") == ""
        expect_search(last_words, morphy, "go mate 2 movetime 100\n")
        expect_search(answer_for("cy"), morphy, go)
      } else {
        expect_search(last_words, morphy, go)
      }
    }

    expect send("engine", last_words) == ""
    expect receive("cy") == answer_for("cy")
    for client in ["ann", "bo"] {
      expect receive(client) == usual_verdicts(morphy_moves) + ending("sound", "a1a6")
    }
  })
}

test "a quick search that's queued during a try makes no difference to its verdict" {
  with_bridge(() => {
    go = "go mate 2 movetime 100"
    start_solve("mate 2 movetime 100")
    expect send("engine", "info score mate 2\n") == ""
    expect send("cy", "{morphy}{go}\n") == ""
    expect_search("info score mate x\nbestmove a1a2\n", morphy, "{go}\n")
    last_answer = start_tries(morphy, go, moves_from("a1a3"), usual_answer, answer_for("cy"))
    expect send("engine", last_answer) == ""
    expect receive("cy") == answer_for("cy")
    expect receive("ann")
      == "info string undecided a1a2: the engine gave no verdict\n"
        + usual_verdicts(moves_from("a1a3"))
        + ending("incomplete", "0000")
  })
}

test "each of a composer's looks goes ahead of five solves, however long those have waited" {
  with_bridge(() => {
    for number in 0..5 { ask_for_solve("solver-{number}") }

    var last_words = ""
    for number in 0..10 {
      move = if number < 5 { "a1a2" } else { "a1a3" }
      expect_search(last_words, morphy, "go mate 2 searchmoves {move}\n")
      wait(40s)
      diagram = "position fen 4k3/8/8/8/8/8/8/4K3 w - - 0 {number + 1}\n"
      expect send("cy", "{diagram}go movetime 1000\n") == last_words
      expect_search(usual_answer(move), diagram, "go movetime 1000\n")
      last_words = "bestmove e1e2\n"
    }
  })
}

test "quick searches that are queued together all go first, even if they take over a turn" {
  with_bridge("--turn 1s", () => {
    queue_behind_ann([("bo", "go depth 2")])
    stop_ann()
    for time in 991..=1000 {
      expect send("quick-{time}", "{morphy}go movetime {time}\n") == ""
    }

    for time in 991..=1000 {
      expect_search("bestmove a1a2\n", morphy, "go movetime {time}\n")
    }

    expect_order("bestmove a1a2\n", long_then_quick, "bo")
  })
}

test "a client that keeps sending quick searches can't keep another from the engine" {
  with_bridge("--turn 1s", () => {
    queue_behind_ann(long_then_quick)
    stop_ann()

    // These get the engine 400 ms apart, so the fourth makes Bo's overdue.
    for _ in 0..4 {
      expect_search("bestmove a1a2\n", morphy, "go movetime 100\n")
      expect send("cy", "go movetime 100\n") == failure("the search was abandoned")
      expect receive("engine") == "stop\n"
    }

    expect_order("bestmove a1a2\n", long_then_quick, "bo cy")
  })
}
