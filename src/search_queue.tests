import ./limits

const turn = 4s

type Kind = quick | long | solve

fn Kind.limits(self) -> Limits {
  text = match self {
    :quick => "movetime 1000"
    :long => "movetime 1001"
    :solve => "solve mate 2 movetime 100"
  }

  limits.parse(text.words().list()) else panic("these can be read")
}

// The rules in plain form, on one list.
type Model { waiting: List<Waiting> = [] }

type Waiting {
  id: ClientId,
  is_quick: Bool,
  passed_at: MonotonicTime? = none,
  is_overdue: Bool = false,
}

fn Waiting.gives_way(self) -> Bool { not @is_quick and not @is_overdue }

fn Model.remove(edit self, id: ClientId) { @waiting.retain(other => other.id != id) }

fn Model.add(edit self, id: ClientId, kind: Kind) {
  @remove(id)
  var at = @waiting.size
  while kind is :quick and at > 0 and @waiting[at - 1].gives_way() { at -= 1 }
  @waiting.insert(at, Waiting { id, is_quick: kind is :quick })
}

fn Model.pop_front(edit self, now: MonotonicTime) -> ClientId? {
  if @waiting.is_empty() { return none }
  next = @waiting.remove(0)
  if next.is_quick and edit @waiting.first_where(other => not other.is_quick) is some(passed) {
    since = passed.passed_at else now
    (passed.passed_at, passed.is_overdue) = (since, now - since >= turn)
  }

  next.id
}

type Who = Int where 0 <= it < 6
type Few = Int where 0 <= it <= 5
type Step = add(Who, Kind) | remove(Who) | pop(seconds_later: Few)

test "the queue agrees with a plain list" (steps: List<Step>) {
  var queue = SearchQueue.new(), model = Model {}, now = Clock.monotonic()

  // From an empty queue, a search would seldom get to be overdue.
  busy = List.filled_by(5, who => Step.add(who, if who < 2 { :long } else { :quick }))
  for step in busy[..each(0, 5)] + steps + List.filled(6, Step.pop(0)) {
    match step {
      :add(who, kind) => {
        queue.add(ClientId(who), kind.limits())
        model.add(ClientId(who), kind)
      }
      :remove(who) => {
        queue.remove(ClientId(who))
        model.remove(ClientId(who))
      }
      :pop(seconds) => {
        now += 1s * seconds
        expect queue.pop_front(now, turn) == model.pop_front(now)
      }
    }

    expect queue.first() == model.waiting.first()?.id
    expect queue.is_empty() == model.waiting.is_empty()
    for who in 0..6 {
      expect queue.has(ClientId(who)) == model.waiting.any(other => other.id == ClientId(who))
    }
  }
}

test "endless quick searches hold up each of the others for about a turn" {
  var queue = SearchQueue.new(), served = List<(Int, Int)>()
  for who in 0..3 { queue.add(ClientId(who), Kind.long.limits()) }

  // One client's go abandons its last. Under new ids they pile up, and keep their places.
  (has_new_ids, seconds) = each((false, [5, 11, 17]), (true, [5, 12, 20]))
  start = Clock.monotonic()
  for second in 0..=20 {
    queue.add(ClientId(if has_new_ids { 3 + second } else { 3 }), Kind.quick.limits())
    next = queue.pop_front(start + 1s * second, turn) else panic("one was just added")
    if Int(next) < 3 { served.push((Int(next), second)) }
  }

  expect served == List.filled_by(3, who => (who, seconds[who]))
}
