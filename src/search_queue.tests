import ./limits

type Kind = quick | long | solve

fn Kind.limits(self) -> Limits {
  text = match self {
    :quick => "movetime 1000"
    :long => "movetime 1001"
    :solve => "solve mate 2 movetime 100"
  }

  limits.parse(text.words().list()) else panic("these can be read")
}

// The rules in plain form, on one list.
type Model { waiting: List<Waiting> = [] }
type Waiting { id: ClientId, is_quick: Bool }

fn Model.remove(edit self, id: ClientId) { @waiting.retain(other => other.id != id) }

fn Model.add(edit self, id: ClientId, kind: Kind) {
  @remove(id)
  var at = @waiting.size
  while kind is :quick and at > 0 and not @waiting[at - 1].is_quick { at -= 1 }
  @waiting.insert(at, Waiting { id, is_quick: kind is :quick })
}

fn Model.pop_front(edit self) -> ClientId? {
  if @waiting.is_empty() { return none }
  @waiting.remove(0).id
}

type Who = Int where 0 <= it < 6
type Step = add(Who, Kind) | remove(Who) | pop

test "the queue agrees with a plain list" (steps: List<Step>) {
  var queue = SearchQueue.new(), model = Model {}
  for step in steps + List.filled(6, Step.pop) {
    match step {
      :add(who, kind) => {
        queue.add(ClientId(who), kind.limits())
        model.add(ClientId(who), kind)
      }
      :remove(who) => {
        queue.remove(ClientId(who))
        model.remove(ClientId(who))
      }
      :pop => expect queue.pop_front() == model.pop_front()
    }

    expect queue.first() == model.waiting.first()?.id
    expect queue.is_empty() == model.waiting.is_empty()
    for who in 0..6 {
      expect queue.has(ClientId(who)) == model.waiting.any(other => other.id == ClientId(who))
    }
  }
}
