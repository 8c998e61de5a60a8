// What an engine may send. The bridge has no use for its options, its banner or anything else.

pub type Reply =
  | name(line: Text)
  | author(line: Text)
  | uciok
  | readyok
  | info(line: Text)
  | bestmove(line: Text)

// A line's words are joined by single spaces, so that a stray CR can't make two lines of it.
pub fn parse(text: Str) -> Reply? {
  words = text.words().list()
  line = words.join(" ")
  match words {
    ["id", "name", ..] => :name(line)
    ["id", "author", ..] => :author(line)
    ["uciok", ..] => :uciok
    ["readyok", ..] => :readyok
    ["info", ..] => :info(line)
    ["bestmove", ..] => :bestmove(line)
    else => none
  }
}

// A remark is a line that begins `info string`. Returns its remaining words.
pub fn Reply.remark(self) -> Str? {
  :info(line) = self else return none
  if line == "info string" { "" } else { line.strip_prefix("info string ") }
}

// The words that UCI gives a meaning in an `info` line.
type Field =
  | depth
  | seldepth
  | time
  | nodes
  | pv
  | multipv
  | score
  | currmove
  | currmovenumber
  | hashfull
  | nps
  | tbhits
  | sbhits
  | cpuload
  | refutation
  | currline
  | string

// Returns whether only an engine that's searching would say this. Any may send free text, which is
// all that follows the word `string`, and which some send without it.
pub fn Reply.shows_progress(self) -> Bool {
  :info(line) = self else return false
  line.words().filter_map(word => Field.from_name(word)).first() is some(field)
    and field is not :string
}

expect parse("id  name Fish\r1 \r") == :name("id name Fish 1")
expect parse(" readyok\r") == :readyok
expect parse("option name Hash type spin default 16 min 1 max 1024") is none
expect parse("info string bestmove e2e4") == :info("info string bestmove e2e4")
expect parse("bestmove (none)") == :bestmove("bestmove (none)")

test "an info line shows a search just if it has one of UCI's fields, outside a string" {
  field = each(
    "depth",
    "seldepth",
    "time",
    "nodes",
    "pv",
    "multipv",
    "score",
    "currmove",
    "currmovenumber",
    "hashfull",
    "nps",
    "tbhits",
    "sbhits",
    "cpuload",
    "refutation",
    "currline",
  )
  other = each("", " Loading book", " ebf 1.5", " timeout depths")
  expect Reply.info("info{other} {field} 1").shows_progress()
  expect Reply.info("info {field} 1 string{other}").shows_progress()
  expect not Reply.info("info{other} string {field} 1").shows_progress()
  expect not Reply.info("info{other}").shows_progress()
}
