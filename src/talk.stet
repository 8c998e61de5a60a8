// Handles one client's connection. Only this task writes to the client's socket, so a slow client
// delays nobody else.
import net
import shared_state
import tasks
import server/listener
import ./bridge { Bridge, Shared, news_for }
import ./command
import ./failure { Failure }
import ./job { max_outbox_size }
import ./outbox { error_line }
import ./search { ClientId }

const max_line_size = 16 << 10  // There's room for a position and over 3,000 moves.

pub const options: listener.Options = listener.Options {
  // A composer may think for hours, and so may the engine. TCP keepalive drops a dead client.
  idle_timeout: forever,
  read_timeout: 60s,
  shutdown_timeout: 4s,
  files_per_connection: 0,
  memory_per_connection: 4 * max_outbox_size,  // for an outbox, and the text that was last taken
}

// However the connection ends, even in a panic, this is dropped and the client leaves.
unique type Visit { id: ClientId } cleanup leave(id)

fn leave(id: ClientId) {
  shared_state.change(Shared, (bridge, tx) => bridge.leave(edit tx, id))
}

pub fn handle_connection(edit connection: listener.Connection) {
  // A connection only acts for the client that it joined as, and only takes that client's lines.
  claim before Bridge.obey(_, _, id, _) { Bridge.join returned id }
  claim before Bridge.take_output(_, id) { Bridge.join returned id }
  claim before Bridge.dismiss(_, _, id, _) { Bridge.join returned id }

  // However the connection ends, the client is sent all that it's owed, unless the socket is
  // broken.
  claim fails :aborted or Bridge.dismiss returned _

  visit = Visit { id: shared_state.change(Shared, (bridge, _) => bridge.join()) }
  converse(edit connection, visit.id) catch reason {
    if reason is :draining { return see_off(connection, visit.id, :shutting_down) }
    if reason is not :aborted { see_off(connection, visit.id, :hung_up) }
    fail reason
  }

  see_off(connection, visit.id, :hung_up)
}

// Ends the client's search, and sends its last output.
fn see_off(connection: listener.Connection, id: ClientId, why: Failure) {
  claim Net.write called
  claim before Net.write(_, sent) { last Bridge.dismiss returned output and sent == output.bytes }

  last_output = shared_state.change(Shared, (bridge, tx) => bridge.dismiss(edit tx, id, why))

  // `send` won't work once a shutdown has canceled the task, or a read has timed out. Writing to
  // the socket keeps the order, since `converse` holds no output back.
  _ = as_cleanup(() => Net.write(connection.socket, last_output))
}

fn converse(edit connection: listener.Connection, id: ClientId) {
  // Each line that's read is parsed and obeyed before the next is read, and nothing else is obeyed.
  claim before listener.Connection.read_line_or {
    after listener.Connection.read_line_or returned some(_) { command.parse called }
  }

  claim before command.parse(text) {
    last listener.Connection.read_line_or returned some(line) and text == line.utf8_lossy()
  }

  claim before Bridge.obey(_, _, _, obeyed) { last command.parse returned obeyed }
  claim before command.parse(_) {
    after command.parse(_) returned parsed { Bridge.obey(command: parsed) called }
  }

  loop {
    connection.send(shared_state.change(Shared, (bridge, _) => bridge.take_output(id)))
    connection.flush()
    connection.mark_idle()
    if shared_state.read(Shared, bridge => bridge.client(id).question is not none) {
      // The next command isn't read yet, so that replies keep the order of the commands.
      _ = connection.wait_for(news_for(id), 200ms, () => has_output(id))
      if listener.is_draining() { fail listener.EndReason.draining }
      continue
    }

    line = connection.read_line_or(max_line_size, news_for(id), () => has_output(id)) else continue
    next = command.parse(line.utf8_lossy())
    if next is :quit { return }
    shared_state.change(Shared, (bridge, tx) => bridge.obey(edit tx, id, next))
  }
}

fn has_output(id: ClientId) -> Bool {
  shared_state.read(Shared, bridge => bridge.client(id).has_output())
}

pub fn send_goodbye(socket: net.Conn, reason: listener.EndReason) {
  why: Str = match reason {
    :full => "the bridge has too many clients"
    :draining => Failure.shutting_down.message
    :idle => "the line took too long to arrive"
    :too_long => "the line is too long"
    :stopped(_) | :closed | :aborted => return
  }

  _ = Net.write(socket, error_line(why))
}
