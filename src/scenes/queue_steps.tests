// The steps that scenes of the queue's order share.
import ./steps { expect_search, morphy, morphy_fen, receive, send, start_search }

// A client, and the `go` that it sends.
pub type Request = (Text, Text)

pub const long_then_quick: List<Request> = [("bo", "go depth 2"), ("cy", "go movetime 100")]

pub fn answer_for(client: Str) -> Text { "info string for {client}\nbestmove a1a6\n" }

pub fn queue_behind_ann(requests: [Request]) {
  start_search("ann", morphy, "go infinite\n")
  for (client, go) in requests {
    expect send(client, "position fen {morphy_fen}\n{go}\n") == ""
  }
}

// The engine says `last_words`, and then gets these clients' searches in this order, and no more.
// Each client gets its own answer.
pub fn expect_order(last_words: Str, requests: [Request], order: Str) {
  var answer = Text(last_words)
  for client in order.words() {
    (_, go) = requests.first_where(((sender, _)) => sender == client) else panic("it sent one")
    expect_search(answer, morphy, "{go}\n")
    answer = answer_for(client)
  }

  expect send("engine", answer) == ""
  for client in order.words() { expect receive(client) == answer_for(client) }
}

pub fn stop_ann() {
  expect send("ann", "stop\n") == "" and receive("engine") == "stop\n"
}
