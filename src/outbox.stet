// What a client has yet to be sent.
import shared_state { Queue, Visitor }
import ./failure { Failure }
import ./search { ClientId, Ticket }
import ./solve { Solve }
import ./verdict { Verdict }

pub type Message =
  | id(line: Text)
  | uciok
  | readyok
  | warning(Text)
  | info(Ticket, line: Text)
  | bestmove(Ticket, line: Text)
  | failure(Ticket, why: Text)
  | remark(Ticket, words: Text)  // the engine's, during a solve
  | retrying(Ticket, move: Text)
  | verdict(Ticket, Verdict, pv: Text)
  | outcome(Solve)  // its result and bestmove, which only its own verdicts can decide

fn Message.text(self) -> Text {
  match self {
    :id(line) | :info(_, line) | :bestmove(_, line) => "{line}\n"
    :uciok => "uciok\n"
    :readyok => "readyok\n"
    :warning(message) => error_line(message)
    :failure(_, why) => "{error_line(why)}bestmove 0000\n"
    :remark(_, words) => "info string engine: {words}\n"
    :retrying(_, move) => "info string retrying {move}: {Failure.turn_over.message}\n"
    :verdict(_, verdict, pv) => "{verdict.line(pv)}\n"
    :outcome(solve) => solve.outcome().text()
  }
}

// UCI has no errors, but every client can show an `info string`.
pub fn error_line(message: Str) -> Text { "info string error: {message}\n" }

// The search that a message is about.
pub spec fn subject(message: Message) -> Ticket? {
  match message {
    :info(ticket, _) | :bestmove(ticket, _) | :failure(ticket, _) => ticket
    :remark(ticket, _) | :retrying(ticket, _) | :verdict(ticket, _, _) => ticket
    :outcome(solve) => solve.ticket
    :id(_) | :uciok | :readyok | :warning(_) => none
  }
}

// Whether a message has a bestmove, and so is the last about its go.
pub spec fn is_last(message: Message) -> Bool {
  message is :bestmove(_, _) | :failure(_, _) | :outcome(_)
}

pub spec fn bestmove_count(history: [Message]) -> Int {
  opaque
  history.count(message => is_last(message))
}

// Each Text takes some memory besides its bytes, which is many times as much for a very short line.
const min_piece_size = 4 << 10

pub type Outbox {
  pub readonly owner: ClientId,
  pieces: Queue<Text> = Queue(),
  newest: Text = "",  // what follows those, until there's enough for another
  pub readonly size: Size = 0,  // in bytes
  pub readonly history: ProofOnly<List<Message>> = proof_only([]),  // all that was ever added
}
  // It has at most one piece for each 4 KiB, so a limit on `size` is also one on its memory.
  claim @pieces.size() * 4096 + @newest.size <= @size

  // Each change to the client copies `newest`, so that stays small.
  claim @newest.size < min_piece_size

pub fn Outbox.new(owner: ClientId) -> Outbox { Outbox { owner } }

pub fn Outbox.visit_tables(edit self, edit visitor: Visitor) { @pieces.visit(edit visitor) }

// A client can only tell searches apart by counting bestmoves. So what it's told after n of them
// has to be about its own go number n + 1.
pub spec fn Outbox.is_due(self, ticket: Ticket) -> Bool {
  ticket.client == @owner and ticket.number == bestmove_count(@history) + 1
}

pub fn Outbox.add(edit self, message: Message) {
  proved require if subject(message) is some(ticket) { @is_due(ticket) }

  claim if @newest.is_empty() and @pieces.get(old @pieces.size()) is some(piece) {
    piece == old @newest + message.text()
  } else {
    @newest == old @newest + message.text()
  }

  claim @size == old @size + message.text().size
  claim @history == old @history + [message] and @owner == old @owner

  // This follows from the line above, but callers' proofs are much quicker with it.
  claim bestmove_count(@history)
    == bestmove_count(old @history) + if is_last(message) { 1 } else { 0 }

  text = message.text()
  @size = Size.of(@size + text.size) else panic("an outbox fits in memory")
  @newest.add(text)
  if @newest.size >= min_piece_size { @pieces.push_back(replace(edit @newest, "")) }
  @history = proof_only(@history + [message])
}

pub fn Outbox.take_text(edit self) -> Text {
  var all = ""
  while not @pieces.is_empty() { all.add(@pieces.pop_front() else panic("it has a piece")) }
  all.add(replace(edit @newest, ""))
  @size = 0
  all
}
