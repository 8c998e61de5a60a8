// What a client's commands ask for. These are only for claims. They read the commands alone, and
// know nothing of how the bridge keeps track of them.
import ./command { Command }
import ./limits { Limits }
import ./position { Position }
import ./search { Search }

// This counts a `go` that can't be read too.
pub spec fn go_count(commands: [Command]) -> Int { commands.count(command => command is :go(_)) }

// The last position that was set, unless a refused one or an unknown command has come since.
pub spec fn position_after(commands: [Command]) -> Position? {
  match try commands.last() {
    :position(:accepted(position)) => position
    :position(:refused(_)) | :unknown => none
    else => position_after(commands[..commands.size - 1])
  }
}

// Whether the `go` with this search's number had these limits, and was sent with this position set.
pub spec fn asks_for(commands: [Command], search: Search) -> Bool {
  has_go(commands, search.ticket.number, search.position, search.limits)
}

spec fn has_go(commands: [Command], number: Int, position: Position, limits: Limits) -> Bool {
  claim if result { number <= go_count(commands) }

  last = commands.last() else return false
  earlier = commands[..commands.size - 1]
  has_go(earlier, number, position, limits)
    or (last is :go(some(asked))
      and asked == limits
      and position_after(earlier) == position
      and go_count(commands) == number)
}

// Whether there's been a `position` or a `ucinewgame` since the last `go`.
pub spec fn has_moved_on(commands: [Command]) -> Bool {
  last = commands.last() else return false
  match last {
    :go(_) => false
    :position(_) | :ucinewgame => true
    else => has_moved_on(commands[..commands.size - 1])
  }
}

// Whether there's been a `stop` since the last `go`.
pub spec fn has_stopped(commands: [Command]) -> Bool {
  last = commands.last() else return false
  match last {
    :go(_) => false
    :stop => true
    else => has_stopped(commands[..commands.size - 1])
  }
}
