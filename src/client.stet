// One client's side of the bridge. To the client, it looks like an engine of its own.

pub type ClientId = distinct Int

// The commands that can't be answered until it's known whether the engine is there.
pub type Question = uci | isready

pub type Client { outbox: Text = "", pub readonly question: Question? = none }

pub fn Client.new() -> Client { Client {} }

pub fn Client.has_output(self) -> Bool { not @outbox.is_empty() }

pub fn Client.take_output(edit self) -> Text { replace(edit @outbox, "") }

pub fn Client.warn(edit self, message: Str) { @outbox.add("info string error: {message}\n") }

pub fn Client.ask(edit self, question: Question) { @question = question }

// `identity` is the engine's `id` lines.
pub fn Client.answer_question(edit self, identity: [Text]) {
  question = @question.take() else return
  match question {
    :uci => {
      for line in identity { @outbox.add("{line}\n") }
      @outbox.add("uciok\n")
    }
    :isready => @outbox.add("readyok\n")
  }
}
