// What a client has yet to be sent.
import ./failure { Failure }
import ./search { Ticket }

pub type Message =
  | id(line: Text)
  | uciok
  | readyok
  | warning(Text)
  | info(Ticket, line: Text)
  | bestmove(Ticket, line: Text)
  | failure(Ticket, Failure)

fn Message.text(self) -> Text {
  match self {
    :id(line) | :info(_, line) | :bestmove(_, line) => "{line}\n"
    :uciok => "uciok\n"
    :readyok => "readyok\n"
    :warning(message) => error_line(message)
    :failure(_, why) => "{error_line(why.message)}bestmove 0000\n"
  }
}

// UCI has no errors, but every client can show an `info string`.
pub fn error_line(message: Str) -> Text { "info string error: {message}\n" }

pub type Outbox { text: Text = "" }

pub fn Outbox.new() -> Outbox { Outbox {} }

pub fn Outbox.size(self) -> Size { @text.size }

pub fn Outbox.add(edit self, message: Message) { @text.add(message.text()) }

pub fn Outbox.take_text(edit self) -> Text { replace(edit @text, "") }
