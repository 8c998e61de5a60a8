// A TCP proxy that lets several clients share one UCI chess engine.
must only panic explicitly

import cli
import net
import settings
import tasks
import server/listener
import ./bridge { Shared }
import ./client { Client }
import ./engine { Engine, Timeouts }
import ./link
import ./talk

// A client is only offered a line under the ticket that the traffic gave it.
claim before Client.relay(_, ticket, offered) {
  last Engine.hear(_, offered) returned some(owner) and owner == ticket
}

type Timeout = Duration where it > 0s, "has to be more than 0s"

// Lets chess problem composers share one UCI engine.
data Options is cli.Cli {
  listen: net.Address,           // where clients connect
  engine: settings.Peer,         // where the engine is
  reply_timeout: Timeout = 10s,  // how long the engine has to connect, shake hands or get ready
  stop_timeout: Timeout = 5s,    // how long it has to finish a stopped search
  turn: Timeout = 1m,            // how long a search may run if another is waiting
  max_search: Timeout = 1h,      // how long any search may run
}

// The exit code is 2 for a bad option, and 1 for any other failure.
fn main() {
  options = cli.read<Options>("bridge")
  address = options.listen
  timeouts = Timeouts {
    reply: options.reply_timeout,
    stop: options.stop_timeout,
    turn: options.turn,
    search: options.max_search,
  }

  with Shared = bridge.new() {
    has_listened = listener.serve(
      address.host,
      address.port,
      talk.options,
      port => Console.line("listening on {address.line_with_port(port)}"),
      connection => talk.handle_connection(edit connection),
      talk.send_goodbye,
      background: () => link.keep_connected(options.engine, timeouts),
    )
    if not has_listened { tasks.quit(1) }
  }
}
