// Holds what a client is told, and what the engine would be sent for it, against a model of chess.
import random
import ./chess_model { draw_diagram }
import ./command
import ./wire { Order }

// Returns what a new client is told for these lines, and then the orders for its search, if any.
fn outcome(lines: [Text]) -> Text {
  var client = Client.new(ClientId(1))
  for line in lines { client.obey(command.parse(line), none) }
  told = client.take_output()
  search = client.search else return told
  "{told}{Order.position(search.position).line()}\n{Order.go(search).line()}\n"
}

fn refusal(message: Str) -> Text {
  "info string error: {message}\ninfo string error: no position is set\nbestmove 0000\n"
}

test "a FEN is searched as it stands, or else refused for its first flaw" (seed: u64) {
  var rng = random.new(seed)
  for _ in 0..50 {
    diagram = draw_diagram(edit rng)
    line = "position fen {diagram.fen()}"
    expected = match diagram.flaws().first() {
      some(flaw) => refusal("illegal position: {flaw}")
      none => "{line} 0 1\ngo\n"
    }

    expect (line, outcome(["position startpos", line, "go"])) == (line, expected)
  }
}
