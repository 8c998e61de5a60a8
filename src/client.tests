// Holds what a client is told, and what the engine would be sent for it, against a model of chess.
import random
import ./chess_model { Game, draw_diagram, draw_game }
import ./command
import ./wire { Order }

// Returns what a new client is told for these lines, and then the orders for its search, if any.
fn outcome(lines: [Text]) -> Text {
  var client = Client.new(ClientId(1))
  for line in lines { client.obey(command.parse(line), none) }
  told = client.take_output()
  search = client.job.search() else return told
  "{told}{Order.position(search.position).line()}\n{Order.go(search).line()}\n"
}

fn refusal(message: Str) -> Text {
  "info string error: {message}\ninfo string error: no position is set\nbestmove 0000\n"
}

test "a FEN is searched as it stands, or else refused for its first flaw" (seed: u64) {
  var rng = random.new(seed)
  for _ in 0..50 {
    diagram = draw_diagram(edit rng)
    line = "position fen {diagram.fen()}"
    expected = match diagram.flaws().first() {
      some(flaw) => refusal("illegal position: {flaw}")
      none => "{line} 0 1\ngo\n"
    }

    expect (line, outcome(["position startpos", line, "go"])) == (line, expected)
  }
}

fn position_line(game: Game) -> Text {
  "position fen {game.start.fen()} moves {game.moves.join(" ")}"
}

test "after any legal moves and passes, the next is refused just if it's illegal" (seed: u64) {
  var rng = random.new(seed)
  game = draw_game(edit rng)
  legal = game.end.moves()
  start = position_line(game)
  for move in game.end.tries(edit rng) + ["0000"] {
    is_legal = if move == "0000" { game.end.after_pass() is not none } else { legal.has(move) }
    line = "{start} {move}"
    told = outcome([line, "go"])
    if is_legal {
      expect (line, told.words().first()) == (line, "position")
    } else {
      expect (line, told) == (line, refusal("illegal move {move}"))
    }
  }
}

test "the engine is sent the position that any game leads to, and no pass" (seed: u64) {
  var rng = random.new(seed)
  for _ in 0..5 {
    game = draw_game(edit rng)
    start = game.after_last_pass else game.start
    moves = game.moves.split_where(move => move == "0000").last() else panic("there's a last part")
    sent = "position fen {start.fen()} 0 1 moves {moves.join(" ")}".trim_suffix(" moves ")
    line = position_line(game)
    expect (line, outcome([line, "go"])) == (line, "{sent}\ngo\n")
  }
}

test "a go is searched just if each of its searchmoves is legal where the game ends" (seed: u64) {
  var rng = random.new(seed)
  game = draw_game(edit rng)
  legal = game.end.moves().keys()
  line = position_line(game)
  sent = outcome([line, "go"]).trim_suffix("go\n")
  others = game.end.tries(edit rng)
  for _ in 0..30 {
    var tries = List<Text>()
    for _ in 0..=rng.below(3) {
      choices = if rng.below(4) == 0 { others } else { legal + ["0000"] }
      tries.push(rng.choice(choices) else panic("there's always a choice"))
    }

    go = "go mate 2 searchmoves {tries.join(" ")}"
    expected = match tries.first_where(move => not legal.has(move)) {
      some(move) => "info string error: illegal move {move}\nbestmove 0000\n"
      none => "{sent}{go}\n"
    }

    expect (line, go, outcome([line, go])) == (line, go, expected)
  }
}
