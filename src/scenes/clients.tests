// Clients that are silent, send too much, stop reading or leave.
import server/scenarios { wait, write_bytes }
import ../main { with_bridge }
import ./solve_steps { scored }
import ./steps {
  error, expect_search, failure, fools_mate, is_closed, morphy, new_game, receive, send,
  start_search,
}

with scenarios

test "a line that's too long ends the connection" {
  with_bridge(() => {
    reply = write_bytes("ann", "x".repeat(20_000), 200ms)
    expect reply.bytes() == "info string error: the line is too long\n"
    expect reply.is_closed()
  })
}

test "a client may be silent for long between lines, but not within one" {
  with_bridge(() => {
    expect send("ann", "isready\n") == "readyok\n"
    expect send("bo", "isready\nposit") == "readyok\n"
    wait(58s)
    expect receive("bo") == ""
    wait(2s)
    expect receive("bo") == error("the line took too long to arrive")
    wait(4m)
    expect send("ann", "isready\n") == "readyok\n"
  })
}

test "a search gets its bestmove before the bridge hangs up on its client" {
  with_bridge(() => {
    start_search("ann", morphy, "go infinite\n")
    (last_words, goodbye) = each(
      ("quit\n", ""),
      ("x".repeat(20_000), error("the line is too long")),
      ("posit", error("the line took too long to arrive")),
    )
    reply = write_bytes("ann", last_words, 61s)
    expect reply.bytes()
      == failure("the search was abandoned, since this connection is closing") + goodbye
    expect reply.is_closed()
    expect receive("engine") == "stop\n"
  })
}

test "a client that stops reading loses its search, and holds up nobody" {
  with_bridge(() => {
    start_search("ann", morphy, "go infinite\n")
    expect send("bo", "{fools_mate}go mate 1\n") == ""
    line = "info string {"x".repeat(1000)}\n"
    expect send("engine", line.repeat(1500)) == "stop\n"
    expect_search("bestmove a1a2\n", fools_mate, "go mate 1\n")

    why = "the search was cut short, since its lines aren't being read"
    expect receive("ann").replace(line, "") == failure(why)
  })
}

test "a client that's less than 1 MiB behind keeps its search, however often" {
  with_bridge(() => {
    start_search("ann", morphy, "go infinite\n")
    lines = "info string {"x".repeat(1000)}\n".repeat(1000)
    for _ in 0..3 {
      expect send("engine", lines) == ""
      expect receive("ann").size == lines.size
    }
  })
}

test "a client that stops reading its verdicts loses its solve" {
  with_bridge(() => {
    queens = "position fen 6nk/6pp/8/8/2Q5/1Q6/Q7/K7 w - - 0 1\n"
    expect send("ann", "{queens}go solve mate 2\n") == ""
    pv = " a1b1".repeat(13_000)
    var heard = receive("engine")
    while heard == new_game {
      move = send("engine", "readyok\n").words().last() else panic("it's a try")
      heard = send("engine", scored(move, "cp 0 pv{pv}"))
    }

    told = receive("ann")
    expect 1 << 20 < told.size < (1 << 20) + (256 << 10)
    expect told.ends_with(
      "{pv}\n" + failure("the search was cut short, since its lines aren't being read")
    )
  })
}

test "a client that reads nothing for a minute is disconnected" {
  with_bridge(() => {
    start_search("ann", morphy, "go infinite\n")
    expect send("engine", "info string {"x".repeat(1000)}\n".repeat(200)) == ""
    wait(58s)
    expect receive("engine") == ""
    wait(3s)
    expect receive("engine") == "stop\n"
    expect is_closed("ann")
  })
}
