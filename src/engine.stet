// The bridge's side of one connection to the engine: what to send next, and what to wait for.
import ./failure { Fault }
import ./reply { Reply }

pub data Timeouts { reply: Duration }

pub type Order = uci | isready

pub fn Order.line(self) -> Text {
  match self {
    :uci => "uci"
    :isready => "isready"
  }
}

type Phase =
  | new
  | greeting  // waiting for uciok
  | greeted
  | checking  // waiting for readyok
  | idle

// Only `advance` gives orders, and `hear` never does. So a line that had arrived before an order
// went out isn't taken for the reply to it.
pub type Engine {
  phase: Phase = :new,
  since: MonotonicTime = MonotonicTime.distant_past(),  // when the current wait began
  name: Text = "id name unknown",
  author: Text = "id author unknown",
}

pub fn Engine.new() -> Engine { Engine {} }

pub fn Engine.has_shaken_hands(self) -> Bool { @phase is :idle }

pub fn Engine.identity(self) -> List<Text> { [@name, @author] }

pub fn Engine.hear(edit self, reply: Reply) {
  match (@phase, reply) {
    (:greeting, :name(line)) => @name = line
    (:greeting, :author(line)) => @author = line
    (:greeting, :uciok) => @phase = :greeted
    (:checking, :readyok) => @phase = :idle
    else => {}
  }
}

// Returns the orders that are due.
pub fn Engine.advance(edit self, now: MonotonicTime) -> List<Order> {
  match @phase {
    :new => {
      @phase = :greeting
      @since = now
      [:uci]
    }
    :greeted => {
      @phase = :checking
      [:isready]
    }
    :greeting | :checking | :idle => []
  }
}

// When the bridge's patience runs out, and the fault that the engine then has.
pub data Deadline { at: MonotonicTime, fault: Fault }

pub fn Engine.deadline(self, timeouts: Timeouts) -> Deadline? {
  match @phase {
    :greeting | :greeted | :checking => Deadline {
      at: @since + timeouts.reply,
      fault: :no_handshake,
    }
    :new | :idle => none
  }
}
