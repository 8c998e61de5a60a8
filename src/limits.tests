fn reread(text: Str) -> Text? { parse(text.words().list()).map(limits => limits.command()) }

test "limits are passed on as they were given" {
  text = each(
    "mate 3",
    "infinite",
    "depth 20 nodes 9000000000 movetime 500",
    "wtime -12 btime 60000 winc 0 binc 1000 movestogo 40",
    "mate 2 searchmoves a1a6 b6a7",
  )
  expect reread(text) == "go {text}"
}

expect reread("") == "go"
expect reread("searchmoves a1a6 mate 2 infinite") == "go mate 2 infinite searchmoves a1a6"

test "limits that an engine could misread are refused" {
  text = each(
    "ponder",
    "perft 5",
    "mate",
    "mate three",
    "mate 0",
    "mate -3",
    "mate 3 4",
    "depth 2147483648",
    "nodes 99999999999999999999",
    "searchmoves",
    "searchmoves mate 2",
    "searchmoves a1a6 Ra6",
    "infinite\rquit",
  )
  expect reread(text) is none
}

expect reread("searchmoves a1a6 mate 2 searchmoves b6a7") == "go mate 2 searchmoves a1a6 b6a7"

test "each limit is passed on up to the ends of its range, and refused past them" {
  (name, lowest, highest) = each(
    ("mate", 1, 2_147_483_647),
    ("depth", 1, 2_147_483_647),
    ("movetime", 1, 2_147_483_647),
    ("wtime", -2_147_483_648, 2_147_483_647),
    ("btime", -2_147_483_648, 2_147_483_647),
    ("winc", 0, 2_147_483_647),
    ("binc", 0, 2_147_483_647),
    ("movestogo", 0, 2_147_483_647),
  )
  for number in [lowest, highest] { expect reread("{name} {number}") == "go {name} {number}" }
  for number in [lowest - 1, highest + 1] { expect reread("{name} {number}") is none }
}

expect reread("nodes 9223372036854775807") == "go nodes 9223372036854775807"
expect reread("nodes 0") is none

test "any number of limits are all passed on, in order" (numbers: List<(Limit, u16)>) {
  text = numbers.map(((limit, number)) => " {limit.name} {Int(number) + 1}").join("")
  expect reread("{text} infinite searchmoves a1a6") == "go{text} infinite searchmoves a1a6"
}

test "a solve's try has its numbered limits in order, and one move" {
  (text, goal, sent) = each(
    ("solve mate 2", 2, "mate 2"),
    ("nodes 7 mate 3 solve movetime 9 depth 20", 3, "nodes 7 mate 3 movetime 9 depth 20"),
    ("searchmoves a1a2 a1a3 solve depth 1 mate 4 solve depth 2", 4, "depth 1 mate 4 depth 2"),
  )
  limits = parse(text.words().list()) else panic("these can be read")
  expect limits.goal == goal
  expect limits.for_try("a1a3").command() == "go {sent} searchmoves a1a3"
}

test "a solve needs one mate, and takes no clock and no infinite" {
  expect reread(each("solve", "solve depth 2", "solve mate 0", "mate solve 2")) is none
  extra = each("mate 2", "infinite", "wtime 1", "btime 1", "winc 1", "binc 1", "movestogo 1")
  expect reread("solve mate 2 {extra}") is none
  expect reread("{extra} mate 2 solve") is none
}

fn is_quick(text: Str) -> Bool? { parse(text.words().list())?.is_quick() }

test "a go is quick if it has movetimes, all of a second or less, whatever its other limits" {
  times = each("movetime 1", "movetime 1000", "movetime 100 movetime 200")
  others = each("", "mate 2", "depth 5000 nodes 5000", "wtime 60000", "searchmoves a1a6")
  expect is_quick("{others} {times}") == true and is_quick("{times} {others}") == true
  expect is_quick(others) == false
}

test "a go isn't quick with a longer movetime, infinite or solve" {
  extra = each("movetime 1001", "movetime 2147483647", "infinite", "solve mate 2")
  expect is_quick(each(extra, "{extra} movetime 100", "movetime 100 {extra}")) == false
}
