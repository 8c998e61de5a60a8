// The state that all connections share. Nothing here waits or touches a socket.
import shared_state { SharedState, Table, Tx, Visitor }
import tasks
import ./client { Client, Fate }
import ./command { Command }
import ./engine { Deadline, Engine, Timeouts }
import ./failure { Failure }
import ./job { Job }
import ./outbox { bestmove_count }
import ./reply { Reply }
import ./search { ClientId, Search, Ticket }
import ./search_queue { SearchQueue }
import ./transcript { asks_for, go_count, has_stopped }
import ./wire { Event, Order, open_search, started_at, stopped_at }

pub const news_for_link = tasks.Notify.new()
const news_for_clients = tasks.Notify.new()

pub fn news_for(id: ClientId) -> tasks.Notify { news_for_clients.derive(Int(id)) }

pub shared port Shared = SharedState<Bridge>

pub type Bridge {
  clients: Table<ClientId, Client> = Table(),
  joined_count: Int = 0,
  queue: SearchQueue = SearchQueue.new(),
  pub readonly engine: Engine = Engine.new(),
  lost_at: MonotonicTime? = none,       // when a connection last ended after its handshake
  pub readonly has_news: Bool = false,  // whether a client has acted since the last `advance`
}
  // Each client goes by the id that it's filed under, which has been given out.
  claim every id: ClientId {
    if @clients.get(id) is some(client) { client.id() == id and Int(id) <= @joined_count }
  }

  // Each search that the engine has been given, or is about to be, is what its client asked for.
  claim every event in @engine.wire.traffic {
    if event is :sent(:go(search), _) { is_asked_for(@clients, @joined_count, search) }
  }

  claim if @engine.upcoming() is some(search) { is_asked_for(@clients, @joined_count, search) }

  // No search is forgotten. Until it ends, it's in the queue or has the engine, and never both.
  claim every id: ClientId { is_placed(@clients.get(id), @queue.has(id), @engine) }

  // The move from a search that was stopped only goes to a client that asked for the stop.
  claim if open_search(@engine.wire.traffic) is some(ticket) {
    if @clients.get(ticket.client) is some(client) and client.job.ticket() == ticket {
      stopped_at(@engine.wire.traffic) is none or has_stopped(client.commands)
    }
  }

  // An id that has been given out never goes to another client, even once its own has left.
  claim every method { @joined_count >= old @joined_count }
  claim every method {
    every id: ClientId {
      if Int(id) <= old @joined_count and @clients.get(id) is some(client) {
        (old @clients).get(id) is some(was) and was.commands.is_prefix_of(client.commands)
      }
    }
  }

  // Nothing but the end of a connection makes the bridge forget what was said on it.
  claim every method except [lose_engine] { (old self).traffic().is_prefix_of(@traffic()) }

  // Nothing that a client does can move the start of an outage.
  claim every method except [lose_engine] { @lost_at == old @lost_at }

  // Only `advance` gives orders, and it hands them all over.
  claim @engine.wire.unsent.is_empty()

spec fn Bridge.traffic(self) -> [Event] { @engine.wire.traffic }

spec fn is_placed(row: Client?, is_queued: Bool, engine: Engine) -> Bool {
  client = row else return true
  ticket = client.job.ticket() else return true
  is_queued != (engine.holder() == ticket)
    and (engine.running() == ticket or not has_stopped(client.commands))
}

// Whether every other client is as it was, and is queued just if it was. A method that edits one
// client proves this as a step, so that the claims on every client only need proving for that one.
spec fn Bridge.has_only_changed(self, id: ClientId, before: Bridge) -> Bool {
  every other: ClientId {
    other == id
      or (identical(@clients.get(other), before.clients.get(other))
        and @queue.has(other) == before.queue.has(other))
  }
}

// Whether the client that this search is named after asked for it, or else has left for good.
spec fn is_asked_for(clients: Table<ClientId, Client>, joined_count: Int, search: Search) -> Bool {
  id = search.ticket.client
  if clients.get(id) is some(client) {
    asks_for(client.commands, search)
  } else {
    Int(id) <= joined_count
  }
}

fn Bridge.visit_tables(edit self, edit visitor: Visitor) {
  @clients.visit_with_rows(edit visitor, Client.visit_tables)
  @queue.visit(edit visitor)
}

pub fn new() -> SharedState<Bridge> { shared_state.new(Bridge {}, Bridge.visit_tables) }

pub fn Bridge.client(self, id: ClientId) -> read Client { @clients.at(id) }

// What clients do

pub fn Bridge.join(edit self) -> ClientId {
  claim Int(result) > old @joined_count
  claim @clients.get(result) is some(client) and client.commands.is_empty()

  @joined_count += 1
  id = ClientId(@joined_count)
  @clients.put(id, Client.new(id))
  id
}

pub fn Bridge.leave(edit self, edit tx: Tx, id: ClientId) {
  @clients.remove(id)
  @queue.remove(id)
  @wake_link(edit tx)
}

// Returns a client's last output, and ends its search if it has one.
pub fn Bridge.dismiss(edit self, edit tx: Tx, id: ClientId, why: Failure) -> Text {
  claim @clients.get(id) is some(gone) and bestmove_count(gone.told()) == go_count(gone.commands)

  edit client = @clients.at_to_edit(id)
  if client.job is :idle and why is :shutting_down { client.warn(why.message) }
  client.fail_search(why)
  output = client.take_output()
  @queue.remove(id)
  prove @clients.get(id) is some(row) and row.job is :idle
  prove @has_only_changed(id, old self)
  @wake_link(edit tx)
  output
}

pub fn Bridge.take_output(edit self, id: ClientId) -> Text { @clients.at_to_edit(id).take_output() }

pub fn Bridge.obey(edit self, edit tx: Tx, id: ClientId, command: Command) {
  // Every command reaches its sender's record, and nobody else's.
  claim (old @clients).get(id) is some(was)
    and @clients.get(id) is some(sender)
    and sender.commands == was.commands + [command]
  claim every other: ClientId {
    other == id or identical(@clients.get(other), (old @clients).get(other))
  }

  // A go that's accepted is queued by its own limits, whatever it abandons.
  claim if command is :go(some(limits)) and @clients.get(id)?.job.ticket() is not none {
    @queue.has(id) and @queue.is_ahead(id) == limits.is_quick()
  }

  edit client = @clients.at_to_edit(id)
  prove if @engine.holder() is some(ticket) and ticket.client == id {
    ticket.number <= go_count(client.commands)
  }

  client.obey(command, @engine.running())
  if @engine.has_shaken_hands() { client.answer_question(@engine.identity()) }
  if client.job is :idle { @queue.remove(id) }
  if command is :go(_) and client.job.limits() is some(limits) { @queue.add(id, limits) }
  prove @has_only_changed(id, old self)
  prove is_placed((old @clients).get(id), (old @queue).has(id), @engine)
  prove is_placed(@clients.get(id), @queue.has(id), @engine)
  @wake_link(edit tx)
}

fn Bridge.wake_link(edit self, edit tx: Tx) {
  @has_news = true
  tx.wake_all(news_for_link)
}

// What the engine does

pub fn Bridge.hear(edit self, edit tx: Tx, replies: [Reply]) {
  had_shaken_hands = @engine.has_shaken_hands()
  for reply in replies { @hear_one(edit tx, reply) }

  if @engine.has_shaken_hands() and not had_shaken_hands {
    for id in @clients.keys_where((_, client) => client.question is not none) {
      @clients.at_to_edit(id).answer_question(@engine.identity())
      tx.wake_all(news_for(id))
    }
  }
}

fn Bridge.hear_one(edit self, edit tx: Tx, reply: Reply) {
  ticket = @engine.hear(reply) else return

  // The line's search had the engine, and keeps it until a bestmove. This speeds the proof up.
  prove (old @engine).holder() == ticket
    and (old @engine).running() == ticket
    and @engine.holder() == (if reply is :bestmove(_) { none } else { ticket })
    and @engine.running() == @engine.holder()

  id = ticket.client
  edit client = @clients.get_to_edit(id) else return
  ends_search = reply is :bestmove(_) and client.awaits(ticket)
  client.relay(ticket, reply)
  if ends_search { queue_next_try(edit @queue, id, client.job) }
  prove @has_only_changed(id, old self)
  prove is_placed((old @clients).get(id), (old @queue).has(id), old @engine)
  prove is_placed(@clients.get(id), @queue.has(id), @engine)
  tx.wake_all(news_for(id))
}

// Call this when a client's search has ended or been cut short. A solve that goes on joins the back
// of the queue, so that it takes a turn for each try, and nobody waits for all of it.
fn queue_next_try(edit queue: SearchQueue, id: ClientId, job: Job) {
  if job is :solving(solve) { queue.add(id, solve.limits) }
}

// Says who outlasts an outage, when a connection has just ended or couldn't be made. A search that
// had the engine isn't tried again, since it may be what broke it. A queued one is warned as the
// outage begins, and is then kept for `timeouts.reply`.
fn Bridge.fate(self, id: ClientId, now: MonotonicTime, timeouts: Timeouts) -> Fate {
  if not @queue.has(id) { return :failed }
  if @engine.has_shaken_hands() { return :warned }
  if @lost_at is some(loss) and now < loss + timeouts.reply { :kept } else { :failed }
}

// Call this when a connection to the engine has ended, or couldn't be made.
pub fn Bridge.lose_engine(
  edit self,
  edit tx: Tx,
  why: Failure,
  now: MonotonicTime,
  timeouts: Timeouts,
) {
  claim @traffic().is_empty()

  // An attempt to connect that fails doesn't start the outage again.
  claim @lost_at == if (old @engine).has_shaken_hands() { now } else { old @lost_at }

  // Only a search that's in the queue goes on waiting, and only for `timeouts.reply` after the
  // loss. It's warned at the loss itself, and any other is told why it has failed.
  claim every id: ClientId { @has_told_of_loss(old self, id, why, now, timeouts) }

  ids = waiting_ids(@clients)
  for at, id in ids {
    invariant identical(@engine, old @engine) and @lost_at == old @lost_at
    invariant every other: ClientId {
      if ids[..at].has(other) {
        @has_told_of_loss(old self, other, why, now, timeouts)
          and (@queue.has(other) or @clients.get(other)?.job == :idle)
      } else {
        identical(@clients.get(other), (old @clients).get(other))
          and @queue.has(other) == (old @queue).has(other)
      }
    }

    @tell_of_loss(edit tx, id, why, @fate(id, now, timeouts))
    prove @has_told_of_loss(old self, id, why, now, timeouts)
  }

  prove every id: ClientId { @has_told_of_loss(old self, id, why, now, timeouts) }
  prove every id: ClientId {
    if @clients.get(id) is some(client) and client.job is not :idle { @queue.has(id) }
  }

  // This comes last, since each fate depends on how things stood before.
  if @engine.has_shaken_hands() { @lost_at = now }
  @engine = @engine.reconnect()
}

// Returns the clients that are waiting for the engine, with a search or a question.
fn waiting_ids(clients: Table<ClientId, Client>) -> List<ClientId> {
  claim every id: ClientId {
    if clients.get(id) is some(client) and client.job is not :idle { result.has(id) }
  }

  clients.keys_where((_, client) => client.job is not :idle or client.question is not none)
}

fn Bridge.tell_of_loss(edit self, edit tx: Tx, id: ClientId, why: Failure, fate: Fate) {
  claim @has_only_changed(id, old self) and identical(@engine, old @engine)
  claim @queue.has(id) == ((old @queue).has(id) and fate is not :failed)
  claim (old @clients).get(id) is some(was)
    and @clients.get(id) is some(client)
    and client.commands == was.commands
    and was.told().is_prefix_of(client.told())
    and (was.job is not :idle or client.job is :idle)
    and client.has_heard_of_loss(was, why, fate)

  @clients.at_to_edit(id).lose_engine(why, fate)
  if fate is :failed { @queue.remove(id) }
  prove @has_only_changed(id, old self)
  tx.wake_all(news_for(id))
}

spec fn Bridge.has_told_of_loss(
  self,
  before: Bridge,
  id: ClientId,
  why: Failure,
  now: MonotonicTime,
  timeouts: Timeouts,
) -> Bool {
  was = before.clients.get(id) else return true
  if was.job is :idle { return @clients.get(id)?.job.ticket() is none }
  fate: Fate = match before.lost_at {
    _ if not before.queue.has(id) => :failed
    _ if before.engine.has_shaken_hands() => :warned
    some(loss) if now < loss + timeouts.reply => :kept
    else => :failed
  }

  @queue.has(id) == (fate is not :failed)
    and @clients.get(id) is some(client)
    and client.commands == was.commands
    and client.has_heard_of_loss(was, why, fate)
}

// What to send to the engine now, and when to call `advance` again if nothing happens.
pub data Step { orders: List<Order>, wake_at: MonotonicTime? }

// Fails if the engine has kept the bridge waiting too long.
pub fn Bridge.advance(edit self, edit tx: Tx, now: MonotonicTime, timeouts: Timeouts) -> Step {
  claim if succeeds {
    @traffic() == (old self).traffic() + result.orders.map(order => Event.sent(order, now))
  }

  // A stopped search has `timeouts.stop` to finish, whatever else the engine says meanwhile.
  claim if stopped_at((old self).traffic()) is some(stop) {
    if now >= stop + timeouts.stop { fails :never_stopped } else { succeeds }
  }

  claim if succeeds and stopped_at(@traffic()) is some(stop) {
    result.wake_at == stop + timeouts.stop
  }

  // A search is stopped once its time is up, which is sooner if anyone is in the queue.
  claim if started_at((old self).traffic()) is some(start)
      and stopped_at((old self).traffic()) is none {
    succeeds
      and if now >= start + (old self).time_allowed(timeouts) { stopped_at(@traffic()) == now }
  }

  claim if succeeds and started_at(@traffic()) is some(start) and stopped_at(@traffic()) is none {
    result.wake_at == start + @time_allowed(timeouts)
  }

  // The bridge only waits with no deadline if the engine is idle and nobody is first in the queue.
  claim if succeeds and result.wake_at is none { @engine.is_idle() and @queue.first() is none }

  @has_news = false
  if @engine.deadline(timeouts) is some(deadline) and now >= deadline.at { fail deadline.why }
  if @search_deadline(timeouts) is some(deadline) and now >= deadline.at {
    @cut_short(edit tx, deadline.why)
  }

  @engine.advance(@engine.holder() is some(ticket) and @is_wanted(ticket), now, timeouts)

  prove every event in @engine.wire.traffic {
    if event is :sent(:go(search), _) { is_asked_for(@clients, @joined_count, search) }
  }

  prove every id: ClientId { is_placed(@clients.get(id), @queue.has(id), @engine) }
  spec queued = @queue
  if @engine.is_idle() and @queue.pop_front(now, timeouts.turn) is some(id) {
    prove every other: ClientId { @queue.has(other) == (other != id and queued.has(other)) }
    search = @clients.at(id).job.search() else panic("a client in the queue has a search")
    prove search.ticket.client == id
    @engine.prepare(search, now)
  }

  orders = @engine.take_orders()
  next_deadline = @engine.deadline(timeouts) else @search_deadline(timeouts)
  Step { orders, wake_at: next_deadline?.at else @engine.listens_until(timeouts) }
}

spec fn Bridge.time_allowed(self, timeouts: Timeouts) -> Duration {
  if @queue.is_empty() { timeouts.search } else { min(timeouts.turn, timeouts.search) }
}

fn Bridge.search_deadline(self, timeouts: Timeouts) -> Deadline? {
  @engine.search_deadline(timeouts, not @queue.is_empty())
}

// The engine's move isn't passed on, since it would look like the result of the whole search. But a
// client that has asked for a stop itself still gets it.
fn Bridge.cut_short(edit self, edit tx: Tx, why: Failure) {
  claim identical(@engine, old @engine)
  claim identical(@queue, old @queue)
    or (@engine.running() is some(ticket) and ticket.move is not none)
  claim if @engine.running() is some(ticket) { not @is_wanted(ticket) }

  if @engine.running() is some(ticket) and @is_wanted(ticket) {
    edit client = @clients.at_to_edit(ticket.client)
    client.cut_short(why)
    queue_next_try(edit @queue, ticket.client, client.job)
    tx.wake_all(news_for(ticket.client))
  }
}

fn Bridge.is_wanted(self, ticket: Ticket) -> Bool {
  @clients.get(ticket.client) is some(client) and client.wants_more_of(ticket)
}
