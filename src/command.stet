// What a client may send.
import ./limits { Limits }
import ./position { Reading }

pub type Command =
  | uci
  | isready
  | ucinewgame
  | position(Reading)
  | go(Limits?)  // none if they can't be read
  | stop
  | quit
  | blank
  | unsupported(name: Text)  // part of UCI, but left out here
  | unknown

pub fn parse(line: Str) -> Command {
  // However the rest of the line reads, these two aren't taken for anything else.
  claim (result is :go(_)) == (line.words().list().first() == "go")
  claim (result is :position(_)) == (line.words().list().first() == "position")

  // No word is dropped in silence. Words after the first are either read, or the line gets an
  // error.
  claim if line.words().list().size > 1 {
    result is :position(_) | :go(_) or result is :unsupported(_) | :unknown
  }

  words = line.words().list()
  name = words.first() else return :blank
  is_alone = words.size == 1
  match name {
    "uci" if is_alone => :uci
    "isready" if is_alone => :isready
    "ucinewgame" if is_alone => :ucinewgame
    "position" => :position(position.parse(words[1..]))
    "go" => :go(limits.parse(words[1..]))
    "stop" if is_alone => :stop
    "quit" if is_alone => :quit
    "setoption" | "debug" | "register" | "ponderhit" => :unsupported(name)
    else => :unknown
  }
}

expect parse(" \tisready ") == :isready
expect parse("") == :blank
expect parse("setoption name Hash value 64") == :unsupported("setoption")
expect parse("UCI") == :unknown

test "a command that's left out isn't unknown, which would clear the position" {
  name = each("setoption", "debug", "register", "ponderhit")
  expect parse(name) == :unsupported(name)
}
