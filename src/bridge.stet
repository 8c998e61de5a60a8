// The state that all connections share. Nothing here waits or touches a socket.
import shared_state { SharedState, Table, Visitor }
import ./client { Client, ClientId }
import ./command { Command }

pub shared port Shared = SharedState<Bridge>

pub type Bridge { clients: Table<ClientId, Client> = Table(), joined_count: Int = 0 }

fn Bridge.visit_tables(edit self, edit visitor: Visitor) { @clients.visit(edit visitor) }

pub fn new() -> SharedState<Bridge> { shared_state.new(Bridge {}, Bridge.visit_tables) }

pub fn Bridge.join(edit self) -> ClientId {
  @joined_count += 1
  id = ClientId(@joined_count)
  @clients.put(id, Client.new())
  id
}

pub fn Bridge.leave(edit self, id: ClientId) { @clients.remove(id) }

pub fn Bridge.take_output(edit self, id: ClientId) -> Text { @clients.at_to_edit(id).take_output() }

pub fn Bridge.obey(edit self, id: ClientId, command: Command) {
  edit client = @clients.at_to_edit(id)
  match command {
    :uci => client.tell("id name Problem Solving Engine Bridge\nuciok")
    :isready => client.tell("readyok")
    :unsupported(name) => client.tell("info string error: {name} isn't supported")
    :unknown => client.tell("info string error: unknown command")
    :blank | :quit => {}
  }
}
