fn reread(text: Str) -> Text? { parse(text.words().list()).map(limits => limits.command()) }

test "limits are passed on as they were given" {
  text = each(
    "mate 3",
    "infinite",
    "depth 20 nodes 9000000000 movetime 500",
    "wtime -12 btime 60000 winc 0 binc 1000 movestogo 40",
    "mate 2 searchmoves a1a6 b6a7",
  )
  expect reread(text) == "go {text}"
}

expect reread("") == "go"
expect reread("searchmoves a1a6 mate 2 infinite") == "go mate 2 infinite searchmoves a1a6"

test "limits that an engine could misread are refused" {
  text = each(
    "ponder",
    "perft 5",
    "mate",
    "mate three",
    "mate 0",
    "mate -3",
    "mate 3 4",
    "depth 2147483648",
    "nodes 99999999999999999999",
    "searchmoves",
    "searchmoves mate 2",
    "searchmoves a1a6 Ra6",
    "infinite\rquit",
  )
  expect reread(text) is none
}
