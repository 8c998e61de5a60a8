// The state that all connections share. Nothing here waits or touches a socket.
import shared_state { SharedState, Table, Tx, Visitor }
import tasks
import ./client { Client, ClientId }
import ./command { Command }
import ./engine { Engine, Order, Timeouts }
import ./failure { Fault }
import ./reply { Reply }

pub const news_for_link = tasks.Notify.new()
const news_for_clients = tasks.Notify.new()

pub fn news_for(id: ClientId) -> tasks.Notify { news_for_clients.derive(Int(id)) }

pub shared port Shared = SharedState<Bridge>

pub type Bridge {
  clients: Table<ClientId, Client> = Table(),
  joined_count: Int = 0,
  engine: Engine = Engine.new(),
  pub readonly has_news: Bool = false,  // whether a client has acted since the last `advance`
}

fn Bridge.visit_tables(edit self, edit visitor: Visitor) { @clients.visit(edit visitor) }

pub fn new() -> SharedState<Bridge> { shared_state.new(Bridge {}, Bridge.visit_tables) }

pub fn Bridge.client(self, id: ClientId) -> read Client { @clients.at(id) }

pub fn Bridge.is_engine_up(self) -> Bool { @engine.has_shaken_hands() }

// What clients do

pub fn Bridge.join(edit self) -> ClientId {
  @joined_count += 1
  id = ClientId(@joined_count)
  @clients.put(id, Client.new())
  id
}

pub fn Bridge.leave(edit self, id: ClientId) { @clients.remove(id) }

pub fn Bridge.take_output(edit self, id: ClientId) -> Text { @clients.at_to_edit(id).take_output() }

pub fn Bridge.obey(edit self, id: ClientId, command: Command) {
  edit client = @clients.at_to_edit(id)
  match command {
    :uci => client.ask(:uci)
    :isready => client.ask(:isready)
    :unsupported(name) => client.warn("{name} isn't supported")
    :unknown => client.warn("unknown command")
    :blank | :quit => {}
  }

  if @engine.has_shaken_hands() { client.answer_question(@engine.identity()) }
}

// What the engine does

pub fn Bridge.hear(edit self, edit tx: Tx, replies: [Reply]) {
  was_up = @is_engine_up()
  for reply in replies { @engine.hear(reply) }
  if @is_engine_up() and not was_up {
    for id in @clients.keys_where((_, client) => client.question is not none) {
      @clients.at_to_edit(id).answer_question(@engine.identity())
      tx.wake_all(news_for(id))
    }
  }
}

// Call this when a connection to the engine has ended, or couldn't be made.
pub fn Bridge.lose_engine(edit self, edit tx: Tx, fault: Fault) {
  @engine = Engine.new()
  for id in @clients.keys_where((_, client) => client.question is not none) {
    edit client = @clients.at_to_edit(id)
    client.warn(fault.message)
    client.answer_question([])
    tx.wake_all(news_for(id))
  }
}

// What to send to the engine now, and when to call `advance` again if nothing happens.
pub data Step { orders: List<Order>, wake_at: MonotonicTime? }

// Fails if the engine has kept the bridge waiting too long.
pub fn Bridge.advance(edit self, edit _tx: Tx, now: MonotonicTime, timeouts: Timeouts) -> Step {
  @has_news = false
  if @engine.deadline(timeouts) is some(deadline) and now >= deadline.at { fail deadline.fault }
  orders = @engine.advance(now)
  Step { orders, wake_at: @engine.deadline(timeouts)?.at }
}
