// The one task that reads and writes the engine's socket. It reconnects for as long as it runs.
import backoff
import net
import settings
import shared_state
import tasks
import server/listener
import ./bridge { Bridge, Shared, news_for_link }
import ./engine { Timeouts }
import ./failure { Failure }
import ./reply { Reply }

const max_line_size = 64 << 10
const max_retry_delay = 2s

pub fn keep_connected(address: settings.Peer, timeouts: Timeouts) {
  // Before it connects again, the bridge forgets the last connection and tells its clients why.
  claim before connect_and_relay(_, _) {
    after connect_and_relay(_, _) failed reason { Bridge.lose_engine(why: reason) called }
  }

  var retries = backoff.Backoff.new(max_attempts: Int.max_value(), max_delay: max_retry_delay)
  var last_failure: Failure? = none
  loop {
    started = Clock.monotonic()
    why = connect_and_relay(address, timeouts) catch e { e }
    if tasks.is_canceled() { return }

    had_shaken_hands = shared_state.read(Shared, bridge => bridge.engine.has_shaken_hands())
    now = Clock.monotonic()
    shared_state.change(Shared, (bridge, tx) => bridge.lose_engine(edit tx, why, now, timeouts))
    if had_shaken_hands or last_failure != why { Log.line("{why.message}, so reconnecting") }
    last_failure = why

    // An attempt that outlasted the longest delay has done its own waiting, so the delays start
    // afresh. A handshake isn't enough for that, or an engine that crashes just after each would be
    // restarted at full speed.
    if now - started > max_retry_delay { retries.reset() }
    if not retries.wait() { return }
  }
}

// The socket is closed as this fails, so nothing that's still on its way there is ever read.
fn connect_and_relay(address: settings.Peer, timeouts: Timeouts) -> never {
  // The bridge's record of the traffic is for this one connection, and lasts as long as it does.
  claim net.connect_within.calls.size <= 1
  claim never uses Bridge.lose_engine

  // Once the bridge has given up on the engine, nothing more is sent to it or taken from it.
  claim before listener.Connection.send(_, _) { Bridge.advance never failed }
  claim before Bridge.hear(_, _, _) { Bridge.advance never failed }

  // No deadline is looked at during a write, so each write has a limit of its own.
  claim before listener.Connection.send(link, _) { link.write_timeout == timeouts.reply }
  claim before listener.Connection.flush(link) { link.write_timeout == timeouts.reply }

  socket = net.connect_within(address.host, address.port, timeouts.reply) catch _ {
    fail Failure.unreachable
  }

  var connection = listener.wrap_outgoing(socket.id(), forever)
  connection.write_timeout = timeouts.reply
  relay(edit connection, timeouts) catch listener.EndReason(_) { fail Failure.disconnected }
}

fn relay(edit connection: listener.Connection, timeouts: Timeouts) -> never {
  loop {
    now = Clock.monotonic()
    step = shared_state.change(Shared, (bridge, tx) => bridge.advance(edit tx, now, timeouts))
    connection.send(step.orders.map(order => "{order.line()}\n").join(""))
    connection.flush()

    event = connection.wait_for_more_input_or(
      news_for_link,
      if step.wake_at is some(time) { max(time - Clock.monotonic(), 0s) } else { forever },
      () => shared_state.read(Shared, bridge => bridge.has_news),
    )
    if event is :input {
      replies = take_replies(edit connection)
      shared_state.change(Shared, (bridge, tx) => bridge.hear(edit tx, replies))
    }
  }
}

// Consumes all the whole lines that have arrived.
fn take_replies(edit connection: listener.Connection) -> List<Reply> {
  var replies = List<Reply>()
  loop {
    (line, rest) = connection.buffered().cut('\n')
    if line.size > max_line_size { fail Failure.line_too_long }
    if rest is none { return replies }
    if reply.parse(line.utf8_lossy()) is some(parsed) { replies.push(parsed) }
    connection.skip(line.size + 1)
  }
}
