// What a client may send.

pub type Command =
  | uci
  | isready
  | quit
  | blank
  | unsupported(name: Text)  // part of UCI, but left out here
  | unknown

pub fn parse(line: Str) -> Command {
  words = line.words().list()
  name = words.first() else return :blank
  match name {
    "uci" => :uci
    "isready" => :isready
    "quit" => :quit
    "setoption" | "debug" | "register" | "ponderhit" => :unsupported(name)
    else => :unknown
  }
}

expect parse(" \tisready ") == :isready
expect parse("") == :blank
expect parse("setoption name Hash value 64") == :unsupported("setoption")
expect parse("UCI") == :unknown
