// A solve's tries, its verdicts and its result.
import server/scenarios
import ../main { with_bridge, with_bridge_alone }
import ./solve_steps {
  ask_for_solve, ending, expect_sound_solve, morphy_key, morphy_moves, moves_from, objections,
  passed_objections, play_tries, scored, start_sixth_try, start_solve, usual_answer, usual_verdicts,
}
import ./steps {
  expect_search, failure, morphy, morphy_fen, receive, search_morphy, send, start_engine,
  start_search,
}

with scenarios

// Solves Morphy's problem, with these lines from the try of `move`. Returns all that Ann is told.
fn solve_with(move: Str, lines: Str) -> Text {
  ask_for_solve("ann")
  play_tries(morphy, "go mate 2", morphy_moves, tried => if tried == move {
    "{lines}bestmove {move}\n"
  } else {
    usual_answer(tried)
  })

  receive("ann")
}

fn usual_verdicts_but(move: Str, verdict: Str) -> Text {
  usual_verdicts(morphy_moves).replace(usual_verdicts(move), "info string {verdict}\n")
}

const no_mate_yet = "info depth 2 score cp 30 pv a1a5\n"
const nine_pawns = "position fen kbK5/pp6/1P3ppp/5ppp/7p/8/8/R7 w - - 0 1\n"

// Tries and results

test "a solve tries each legal move, and says whether the problem is sound" {
  with_bridge(() => {
    (asked, go, fifth, end) = each(
      ("go solve mate 2 depth 20", "go mate 2 depth 20", morphy_key, ending("sound", "a1a6")),
      ("go mate 3 solve", "go mate 3", morphy_key, ending("short", "a1a6")),
      (
        "go solve mate 1",
        "go mate 1",
        "info string no mate a1a6 pv a1a6 b7a6 b6b7\n",
        ending("no solution", "(none)"),
      ),
    )
    expect send("ann", "position fen {morphy_fen}\n{asked}\n") == ""
    play_tries(morphy, go, morphy_moves, usual_answer)
    expect receive("ann") == usual_verdicts(morphy_moves).replace(morphy_key, fifth) + end

    // A plain search is passed on as ever.
    search_morphy()
  })
}

test "two promotions that mate are a cook" {
  with_bridge(() => {
    position = "position fen k7/2P5/1K6/8/8/8/8/8 w - - 0 1\n"
    others = "b6a5 b6a6 b6b5 b6c5 b6c6 c7c8b c7c8n"
    expect send("ann", "{position}go solve mate 2\n") == ""
    play_tries(
      position,
      "go mate 2",
      "{others} c7c8q c7c8r",
      move => scored(move, if others.contains(move) { "cp 0" } else { "mate 1" }),
    )
    expect receive("ann")
      == usual_verdicts(others)
        + "info string key c7c8q mate 1\ninfo string key c7c8r mate 1\n"
        + ending("cooked", "c7c8q")
  })
}

test "a solve tries its searchmoves once each, in alphabetical order" {
  with_bridge(() => {
    position = "position fen k7/8/1K6/8/8/8/8/7R w - - 0 1\n"
    expect send("ann", "{position}go solve mate 2 searchmoves h1h8 h1d1 h1h8\n") == ""
    play_tries(
      position,
      "go mate 2",
      "h1d1 h1h8",
      move => scored(move, if move == "h1d1" { "mate 2" } else { "mate 1" }),
    )
    expect receive("ann")
      == "info string key h1d1 mate 2\ninfo string key h1h8 mate 1\n" + ending("cooked", "h1h8")
  })
}

test "searchmoves only leave a solve incomplete if they leave out a legal move" {
  with_bridge(() => {
    (moves, end) = each(
      ("a1a6", ending("incomplete", "0000")),
      (moves_from("a1a3"), ending("incomplete", "0000")),
      (morphy_moves, ending("sound", "a1a6")),
    )
    expect send("ann", "{morphy}go solve mate 2 searchmoves a1a6 {moves}\n") == ""
    play_tries(morphy, "go mate 2", moves, usual_answer)
    expect receive("ann") == usual_verdicts(moves) + end
  })
}

test "a solve tries en passant and castling just where they're legal" {
  with_bridge(() => {
    (fen, moves) = each(
      ("4k3/8/8/K2pP3/8/8/8/8 w - d6", "a5a4 a5a6 a5b4 a5b5 a5b6 e5d6 e5e6"),
      (
        "4k3/8/8/8/8/8/5r2/R3K2R w KQ -",
        "a1a2 a1a3 a1a4 a1a5 a1a6 a1a7 a1a8 a1b1 a1c1 a1d1 e1c1 e1d1 e1f2 "
          + "h1f1 h1g1 h1h2 h1h3 h1h4 h1h5 h1h6 h1h7 h1h8",
      ),
    )
    expect send("ann", "position fen {fen}\ngo solve mate 1\n") == ""
    play_tries("position fen {fen} 0 1\n", "go mate 1", moves, move => scored(move, "cp 0"))
    expect receive("ann").ends_with(ending("no solution", "(none)"))
  })
}

test "a position with no legal move has no solution, even with the engine down" {
  with_bridge_alone(() => {
    start = each("{morphy_fen} moves a1a6 b7a6 b6b7", "k7/2Q5/8/8/8/8/8/4K3 b - -")
    expect send("ann", "position fen {start}\ngo solve mate 1\n") == ending("no solution", "(none)")
    start_engine()
    expect receive("engine") == "" and receive("ann") == ""
  })
}

test "a solve is refused as any go is" {
  with_bridge(() => {
    expect send("ann", "go solve\n{morphy}") == failure("no position is set")
    for limits in ["", " mate 2 mate 3", " mate 2 infinite", " mate 2 wtime 100"] {
      expect send("ann", "go solve{limits}\n") == failure("the search's limits can't be read")
    }

    expect send("ann", "go solve mate 2 searchmoves a1b2\n") == failure("illegal move a1b2")
    expect receive("engine") == ""
  })
}

test "solves alternate, and a plain search needn't wait for a whole one" {
  with_bridge(() => {
    ask_for_solve("ann")
    var last_words = ""
    for move in morphy_moves.words() {
      expect_search(last_words, morphy, "go mate 2 searchmoves {move}\n")
      if move == "a1a2" {
        ask_for_solve("bo")
        expect send("cy", "{morphy}go depth 1\n") == ""
      }

      last_words = usual_answer(move)
      expect_search(last_words, morphy, "go mate 2 searchmoves {move}\n")
      if move == "a1a2" {
        expect_search(last_words, morphy, "go depth 1\n")
        last_words = "info score mate 1\nbestmove a1a3\n"
      }
    }

    expect send("engine", last_words) == ""
    expect receive("cy") == "info score mate 1\nbestmove a1a3\n"
    for client in ["ann", "bo"] {
      expect receive(client) == usual_verdicts(morphy_moves) + ending("sound", "a1a6")
    }
  })
}

test "a stop ends a solve at once with its result, and abandoning it gives none" {
  with_bridge(() => {
    start_sixth_try()
    (line, told) = each(
      ("stop\n", ending("incomplete", "0000")),
      (morphy, failure("the search was abandoned")),
      ("ucinewgame\n", failure("the search was abandoned")),
    )
    expect send("ann", line) == told
    expect receive("engine") == "stop\n"
    expect send("engine", "info score mate 1\nbestmove a1a7\n") == ""
    expect send("ann", "stop\n") == ""
    expect_sound_solve("ann")
  })
}

test "a stop ends a solve that's queued, with the keys so far" {
  with_bridge(() => {
    start_sixth_try()
    expect send("bo", "{morphy}go infinite\n") == ""
    expect send("cy", "{morphy}go solve mate 2\nstop\n") == ending("incomplete", "0000")
    expect_search("bestmove a1a7\n", morphy, "go infinite\n")
    expect send("ann", "stop\n") == "info string key a1a7 mate 1\n" + ending("cooked", "a1a7")
    expect send("engine", "bestmove a1a6\n") == ""
  })
}

// Scores and bounds

test "a try needs an exact score of its own that isn't outdated, but the solve goes on without" {
  with_bridge(() => {
    (bound, verdict) =
      each((2, "undecided a1a2: the engine gave no verdict"), (3, "no mate a1a2 pv a1a2 b8f4"))
    ask_for_solve("ann")
    play_tries(morphy, "go mate 2", morphy_moves, move => match move {
      "a1a2" => "info score mate 2\ninfo score mate -3 pv a1a2 b8f4 nodes 9\n"
        + "info score mate {bound} lowerbound\ninfo multipv 2 score mate 1\n"
        + "info string score mate 1\nbestmove a1a2\ninfo score mate 1\n"
      "a1a3" => "info depth 3\nbestmove a1a3\n"
      "a1a4" => "info score mate 2\nbestmove a1a6\n"
      else => usual_answer(move)
    })

    expect receive("ann")
      == "info string engine: score mate 1\ninfo string {verdict}\n"
        + "info string undecided a1a3: the engine gave no verdict\n"
        + "info string undecided a1a4: the engine gave no verdict\n"
        + usual_verdicts(moves_from("a1a5"))
        + ending("incomplete", "0000")
  })
}

test "a lower bound that shows a cook leaves its move undecided, until an exact score follows" {
  with_bridge(() => {
    undecided = "undecided a1a5: the engine gave no verdict"
    (later, verdict, end) = each(
      ("", undecided, ending("incomplete", "0000")),
      ("info score cp 900 lowerbound\n", undecided, ending("incomplete", "0000")),
      ("info score cp 0\n", "no mate a1a5", ending("sound", "a1a6")),
      ("info score mate 2\n", "key a1a5 mate 2", ending("cooked", "a1a5")),
    )
    expect solve_with("a1a5", "{no_mate_yet}info depth 3 score mate 2 lowerbound pv a1a5\n{later}")
      == usual_verdicts_but("a1a5", verdict) + end
  })
}

test "a bound only counts if it's a lower one that shows the best line mating within N" {
  with_bridge(() => {
    bound = each(
      "info score mate 3 lowerbound",
      "info score mate -2 lowerbound",
      "info score mate 2 upperbound",
      "info multipv 2 score mate 2 lowerbound",
      "info string score mate 2 lowerbound",
    )
    expect solve_with("a1a5", "{no_mate_yet}{bound}\n")
      == usual_verdicts_but("a1a5", "no mate a1a5 pv a1a5") + ending("sound", "a1a6")
  })
}

test "a key only outlasts a lower bound that shows no shorter mate" {
  with_bridge(() => {
    (length, verdict, end) = each(
      (2, "key a1a6 mate 2 pv a1a6 b7a6 b6b7", ending("sound", "a1a6")),
      (1, "undecided a1a6: the engine gave no verdict", ending("incomplete", "0000")),
    )
    lines = "info depth 3 score mate 2 pv a1a6 b7a6 b6b7\ninfo score mate {length} lowerbound\n"
    expect solve_with("a1a6", lines) == usual_verdicts_but("a1a6", verdict) + end
  })
}

// The engine's remarks

test "a solve passes on the engine's remarks about its first move, and about no other" {
  with_bridge(() => {
    (asked, moves, end) = each(
      ("", morphy_moves, ending("sound", "a1a6")),
      (" searchmoves a1a6 a1a5", "a1a5 a1a6", ending("incomplete", "0000")),
    )
    expect send("ann", "{nine_pawns}go solve mate 2{asked}\n") == ""
    play_tries(nine_pawns, "go mate 2", moves, move => objections + usual_answer(move))
    expect receive("ann") == passed_objections + usual_verdicts(moves) + end

    // A plain search gets them unchanged.
    start_search("ann", nine_pawns, "go mate 2\n")
    expect send("engine", "{objections}bestmove a1a6\n") == ""
    expect receive("ann") == "{objections}bestmove a1a6\n"
  })
}

test "a solve passes a remark on at once, if it begins with just the words info string" {
  with_bridge(() => {
    start_solve()
    expect send("engine", " info\tstring  no   book\r\ninfo strings 2\ninfo\ninfo string\n") == ""
    expect receive("ann") == "info string engine: no book\ninfo string engine: \n"
  })
}
