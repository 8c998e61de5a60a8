// Runs the bridge's rules between three clients and a scripted engine, in generated orders. The
// engine puts what it's really searching in each line, so a client can tell if it has been misled.
// Both sides only see text, as they would on a socket.
import ./command
import ./reply

const timeouts = Timeouts { reply: 10s, stop: 5s, turn: 1m, search: 1h }

// It takes its input a line at a time, and answers `isready` even while it's searching.
type ScriptedEngine {
  input: Deque<Text> = Deque(),
  output: Deque<Text> = Deque(),
  position: Text = "",
  search: Text? = none,
  is_stopped: Bool = false,
  is_left_over: Bool = false,  // whether `search` is from an earlier connection
}

// What a new connection finds: a new process, or the old one, with any search that it was on.
type Restart = fresh | surviving

fn ScriptedEngine.reconnect(self, restart: Restart) -> ScriptedEngine {
  match restart {
    :fresh => ScriptedEngine {}
    :surviving => ScriptedEngine { position: @position, search: @search, is_left_over: true }
  }
}

// `is_overdue` says whether this connection's first `stop` was sent a whole stop timeout ago.
fn ScriptedEngine.read_line(edit self, is_overdue: Bool) {
  line = @input.pop_front() else return
  match line.cut(' ').0 {
    "uci" => for reply in ["Fish 1", "info string hello", "uciok"] { @output.push_back(reply) }
    "isready" => @output.push_back("readyok")
    "stop" => @is_stopped = true  // It finishes when the script says so, which may be never.

    // A leftover search ignores a new position. It needn't show itself until it's overdue.
    "ucinewgame" | "position" if @is_left_over and @search is not none => if is_overdue { @think() }
    name => {
      expect @search is none
      if name == "position" {
        @position = line
        @output.push_back("info string read {line}")
      }

      if name == "go" {
        (@search, @is_stopped, @is_left_over) = ("{@position} {line}", false, false)
      }
    }
  }
}

fn ScriptedEngine.think(edit self) {
  search = @search else return
  if tried_move(search) is none { return @output.push_back("info {search}") }
  (score, pv) = analysis(search)
  @output.push_back(
    if score is some(words) { "info score {words} pv {pv}" } else { "info pv {pv}" }
  )
}

fn tried_move(search: Str) -> Str? { search.cut_text(" searchmoves ").1 }

// A verdict has no room for the search's text, so a try's score and pv are a hash of that.
fn analysis(search: Str) -> (Text?, Text) {
  var hash = 0
  for byte in search.bytes { hash = (hash * 257 + Int(byte)) % 1_000_003 }
  scores: List<Text?> = [none, "mate 1", "mate 2", "mate 3", "cp 0", "cp 0", "cp 0"]
  pv = hash.to_radix(8, 7).bytes.map(digit => "a1b{Char(digit + 1)}").join(" ")
  (scores[hash % 7], pv)
}

// A sloppy engine says more after its bestmove.
fn ScriptedEngine.finish(edit self, is_sloppy: Bool) {
  if @search is some(search) and tried_move(search) is some(move) {
    bestmove = "bestmove {move}"
    for _ in 0..if is_sloppy { 2 } else { 1 } {
      @think()
      @output.push_back(bestmove)
    }

    @search = none
  }

  search = @search.take() else return
  @output.push_back(if @is_stopped { "bestmove {search} stopped" } else { "bestmove {search}" })
  if is_sloppy {
    @output.push_back("info {search}")
    @output.push_back("bestmove {search}")
  }
}

// `owed` has what each unanswered go asked for, or none if it's abandoned or can't be searched.
type Composer {
  id: ClientId,
  position: Text? = none,
  owed: Deque<Text?> = Deque(),
  has_stopped: Bool = false,  // since its last go
  awaited: Text? = none,      // uciok or readyok
  remark: Text? = none,       // the position that the engine says it read, since the last bestmove
  last_line: Text = "",
  answer_count: Int = 0,
  warning_count: Int = 0,            // that its search is waiting for a reconnect
  verdicts: List<Text> = [],         // since the last bestmove
  is_retrying: Bool = false,         // whether the next of those is of a second try
  queued_at: Int = 0,                // the serial of its last go, verdict or retry
  is_quick: Bool = false,            // whether its last go was
  passed_at: MonotonicTime? = none,  // when a quick search first had the engine in its place
  overdue_at: Int? = none,           // the serial at which one did so a whole turn later
}

fn Composer.join_queue(edit self, serial: Int) {
  (@queued_at, @passed_at, @overdue_at) = (serial, none, none)
}

// The lowest goes next. An overdue search follows the quick ones that were queued by then.
fn Composer.place(self) -> (Int, Int, Int) {
  if @overdue_at is some(serial) { return (0, serial, 1) }
  (if @is_quick { 0 } else { 1 }, @queued_at, 0)
}

const legal_moves: List<Text> = ["a1a2", "a1b1", "a1b2"]  // in each of the composers' positions

// The position and the go that its next lines should be about, if there's such a search.
fn Composer.asked(self) -> Text? { try @owed.first() }

fn Composer.is_solving(self) -> Bool { @asked() is some(asked) and asked.ends_with(" solve") }

// The go that the engine should be sent for it next, which no other composer's is like.
fn Composer.next_go(self) -> Text? {
  asked = try @asked()
  limits = try asked.cut_text(" go ").1
  numbers = limits.strip_suffix(" solve") else return "go {limits}"
  "go {numbers} searchmoves {legal_moves[@verdicts.size]}"
}

const turn_over = "the search was cut short, since others are waiting"

fn Composer.read_retry(edit self, notice: Str) {
  expect @is_solving() and not @is_retrying
  expect notice == "{legal_moves[@verdicts.size]}: {turn_over}"
  (@is_retrying, @remark) = (true, none)
}

// Each verdict has to be on the next move, and to come from that move's latest try.
fn Composer.read_verdict(edit self, verdict: Str) {
  expect @is_solving()
  asked = @asked() else panic("it's solving")
  move = legal_moves[@verdicts.size]
  mark = if @is_retrying { " again" } else { "" }
  expected = match analysis("{asked.trim_suffix(" solve")}{mark} searchmoves {move}") {
    (none, _) => "undecided {move}: the engine gave no verdict"
    (some(score), pv) if score is "mate 1" | "mate 2" => "key {move} {score} pv {pv}"
    (_, pv) => "no mate {move} pv {pv}"
  }

  expect verdict == expected or verdict.starts_with("undecided {move}: the search was cut short")

  // Others can only cost a move its verdict by cutting it short twice.
  expect @is_retrying or not verdict.ends_with(turn_over)

  // As with a plain search, no answer comes without what the engine said of the position.
  expect verdict != expected or @remark is not none or not @verdicts.is_empty()
  @verdicts.push(verdict)
  @is_retrying = false
}

// The result and the bestmove that its verdicts call for.
fn Composer.ending(self) -> (Text, Text) {
  keys = @verdicts.filter(verdict => verdict.starts_with("key"))
  short = keys.filter(key => key.contains("mate 1"))
  best = (short.first() else keys.first()).map(key => Text(key[4..8])) else "(none)"
  if keys.size >= 2 { return ("cooked", best) }
  if @verdicts.count(verdict => not verdict.starts_with("undecided")) < 3 {
    return ("incomplete", "0000")
  }

  (if keys.is_empty() { "no solution" } else if short.is_empty() { "sound" } else { "short" }, best)
}

fn Composer.abandon(edit self) {
  for at in 0..@owed.size { @owed[at] = none }
}

// A result is checked along with the line after it, which has to be its bestmove.
fn Composer.read_ending(edit self, line: Str) {
  expect @is_solving() and (@has_stopped or @verdicts.size == 3)
  (name, move) = @ending()
  expect (@last_line, line) == ("info string result: {name}", "bestmove {move}")
  @owed.pop_front()
  @answer_count += 1
}

fn Composer.read_failure(edit self) {
  expect @last_line.starts_with("info string error: ")
  expect @owed.pop_front() is not none
}

// The engine's move is the text of the search that it ran.
fn Composer.read_answer(edit self, search: Str) {
  expect @asked() == search.trim_suffix(" stopped")
  expect @has_stopped or not search.ends_with(" stopped")
  expect @remark is some(position) and search.starts_with("{position} go")
  @owed.pop_front()
  @answer_count += 1
}

// The engine's only remark during a search says which position it has read.
fn Composer.read_remark(edit self, words: Str) {
  position = words.strip_prefix("read ") else panic("a search has no other remark")
  expect @asked() is some(asked) and asked.starts_with("{position} go")
  @remark = position
}

// Reads the words after `info string`.
fn Composer.read_string(edit self, words: Str, serial: Int) {
  match words.cut(' ') {
    ("key" | "no" | "undecided", _) => {
      @read_verdict(words)
      @join_queue(serial)
    }
    ("retrying", some(notice)) => {
      @read_retry(notice)
      @join_queue(serial)
    }
    ("engine:", some(remark)) => {
      expect @is_solving() and @verdicts.is_empty() and @remark is none
      @read_remark(remark)
    }
    ("error:", _) => if words.ends_with("waiting for the bridge to reconnect") {
      @warning_count += 1
    }
    ("result:", some(_)) => {}
    else => {
      expect not @is_solving()
      @read_remark(words)
    }
  }
}

fn Composer.read_line(edit self, line: Str, serial: Int) {
  match line.cut(' ') {
    _ if @last_line.starts_with("info string result: ") => @read_ending(line)
    ("bestmove", some("0000")) => @read_failure()
    ("bestmove", some(search)) => @read_answer(search)
    ("info", some(rest)) if rest.strip_prefix("string ") is some(words) =>
      @read_string(words, serial)
    ("info", some(search)) => expect @asked() == search
    ("uciok" | "readyok", none) => expect @awaited.take() == line
    else => expect line.starts_with("id ")
  }

  if line.starts_with("bestmove") { (@remark, @verdicts, @is_retrying) = (none, [], false) }
  @last_line = line
}

// What a composer can type.
type Line =
  | position
  | mistyped_position
  | go
  | go_quick
  | go_solve
  | mistyped_go
  | stop
  | ucinewgame
  | uci
  | isready
  | unsupported
  | unknown

// Notes what the composer may expect after this line, and returns its text. `serial` makes each
// position and each go different.
fn Composer.write(edit self, line: Line, serial: Int) -> Text {
  text: Text = match line {
    :position => "position fen 8/8/8/8/8/8/8/K6k w - - 0 {serial}"
    :mistyped_position => "position fen 8/8"
    :go => "go nodes {serial}"
    :go_quick => "go movetime 1000 nodes {serial}"
    :go_solve => "go mate 2 nodes {serial}{if serial % 3 == 0 { " movetime 9" } else { "" }} solve"
    :mistyped_go => "go mate x"
    :unsupported => "debug on"
    :unknown => "positon startpos"
    :stop | :ucinewgame | :uci | :isready => line.name
  }

  is_go = line is :go | :go_quick | :go_solve | :mistyped_go
  if is_go or line is :position | :mistyped_position | :ucinewgame { @abandon() }

  match line {
    :position => @position = text
    :mistyped_position | :unknown => @position = none
    :go | :go_quick | :go_solve => {
      @join_queue(serial)
      @is_quick = line is :go_quick
      @owed.push_back(@position.map(position => "{position} {text}"))
      @has_stopped = false
    }
    :mistyped_go => @owed.push_back(none)
    :stop => @has_stopped = true
    :uci => @awaited = "uciok"
    :isready => @awaited = "readyok"
    :ucinewgame | :unsupported => {}
  }

  text
}

// Watches the lines on the bridge's side of one connection, with a clock of its own.
type Referee {
  started_at: MonotonicTime? = none,
  stopped_at: MonotonicTime? = none,
  first_stop_at: MonotonicTime? = none,
}

fn Referee.see_order(edit self, line: Str, now: MonotonicTime) {
  if line == "stop" and @first_stop_at is none { @first_stop_at = now }
  if @started_at is not none {
    expect line == "stop" and @stopped_at is none
    @stopped_at = now
  } else if line.starts_with("go ") {
    @started_at = now
  }
}

fn Referee.see_reply(edit self, line: Str) {
  if line.starts_with("bestmove") { (@started_at, @stopped_at) = (none, none) }
}

// Returns when the bridge has to stop the search, or give up on one that it has stopped.
fn Referee.deadline(self, is_anyone_waiting: Bool) -> MonotonicTime? {
  if @stopped_at is some(time) { return time + timeouts.stop }
  (try @started_at) + if is_anyone_waiting { timeouts.turn } else { timeouts.search }
}

type Who = Int where 0 <= it < 3
type Few = Int where 1 <= it <= 4

type Act =
  | search(Who)  // a position and a go
  | solve(Who)   // a position and a go solve
  | look(Who)    // a position and a quick go
  | send(Who, Line)
  | go(Who)  // `send` alone would seldom choose these two.
  | stop(Who)
  | rejoin(Who)
  | engine_reads(Few)
  | engine_thinks
  | engine_finishes(is_sloppy: Bool)
  | bridge_reads(Few)
  | catch_up
  | seconds_pass(Few)
  | minutes_pass
  | connection_breaks
  | outage(Few)  // It breaks, and so do this many attempts to connect, 4 s apart.

type World {
  restart: Restart,
  bridge: Bridge = Bridge {},
  tx: Tx,
  now: MonotonicTime,
  engine: ScriptedEngine = ScriptedEngine {},
  referee: Referee = Referee {},
  composers: List<Composer> = [],
  lost_at: MonotonicTime? = none,     // when a connection last ended after its handshake
  due_go: Text? = none,               // of the last handover, until it's sent
  go_counts: Map<Text, Int> = Map(),  // how often the engine has been sent each
  serial: Int = 0,
}

fn World.new(restart: Restart) -> World {
  var world = World { restart, tx: Tx.for_test(), now: Clock.monotonic() }
  for _ in 0..3 { world.composers.push(Composer { id: world.bridge.join() }) }
  world.catch_up()
  world
}

// As in talk.stet, a client's next line isn't read while its question waits for the engine.
fn World.send(edit self, who: Who, line: Line) {
  edit composer = @composers[who]
  if composer.awaited is not none { return }
  @bridge.obey(edit @tx, composer.id, command.parse(composer.write(line, @serial)))
}

// Before a handshake, this is an attempt to connect that fails.
fn World.break_connection(edit self, why: Failure) {
  had_shaken_hands = @bridge.engine.has_shaken_hands()
  if had_shaken_hands { @lost_at = @now }
  is_brief = @lost_at is some(time) and @now - time < timeouts.reply

  // A queued search outlasts a brief outage, with one warning if it was there for the loss.
  expected = @composers.map(composer => {
    is_queued = @bridge.queue.has(composer.id)
    (
      is_queued and is_brief,
      composer.warning_count + if is_queued and had_shaken_hands { 1 } else { 0 },
    )
  })

  @bridge.lose_engine(edit @tx, why, @now, timeouts)
  @deliver()
  expect @composers.map(composer => (not composer.owed.is_empty(), composer.warning_count))
    == expected

  @engine = @engine.reconnect(@restart)
  @referee = Referee {}
}

fn World.act(edit self, act: Act) {
  @serial += 1
  match act {
    :search(who) => {
      @act(:send(who, :position))
      @act(:go(who))
    }
    :solve(who) => {
      @act(:send(who, :position))
      @act(:send(who, :go_solve))
    }
    :look(who) => {
      @act(:send(who, :position))
      @act(:send(who, :go_quick))
    }
    :send(who, line) => @send(who, line)
    :go(who) => @send(who, :go)
    :stop(who) => @send(who, :stop)
    :rejoin(who) => {
      @bridge.leave(edit @tx, @composers[who].id)
      @composers[who] = Composer { id: @bridge.join() }
    }
    :engine_reads(count) => {
      is_overdue = @referee.first_stop_at is some(time) and @now >= time + timeouts.stop
      for _ in 0..count { @engine.read_line(is_overdue) }
    }
    :engine_thinks => @engine.think()
    :engine_finishes(is_sloppy) => @engine.finish(is_sloppy)
    :bridge_reads(count) => {
      lines = List.filled_by(min(count, @engine.output.size), at => @engine.output[at])
      for line in lines {
        @engine.output.pop_front()
        @referee.see_reply(line)
      }

      @bridge.hear(edit @tx, lines.filter_map(line => reply.parse(line)))
    }
    :catch_up => @catch_up()
    :seconds_pass(count) => @now += 2s * count
    :minutes_pass => @now += 2m
    :connection_breaks => @break_connection(:disconnected)
    :outage(count) => {
      @break_connection(:disconnected)
      for _ in 0..count {
        @now += 4s
        @break_connection(:unreachable)
      }
    }
  }

  @deliver()
  @advance()
  @deliver()
}

fn World.play(edit self, acts: [Act]) {
  for act in acts { @act(act) }
}

fn World.deliver(edit self) {
  for edit composer in @composers {
    for line in @bridge.take_output(composer.id).lines() { composer.read_line(line, @serial) }

    // A search that can't be answered fails at once, and a question only waits for a handshake.
    expect composer.owed.all(asked => asked is not none)
    expect composer.awaited is none or not @bridge.engine.has_shaken_hands()
    expect not (composer.is_solving() and composer.has_stopped)
  }
}

// The engine has just been given to this client, who has to be first in line. This is the one check
// of the queue's order.
fn World.see_handover(edit self, id: ClientId) {
  waiting = @composers.filter(composer => not composer.owed.is_empty())
  next = waiting.min_by(composer => composer.place()) else panic("someone asked for it")
  expect next.id == id
  @due_go = next.next_go()

  passed = waiting.filter(other => not other.is_quick).min_by(other => other.queued_at)?.id
  if next.is_quick and edit @composers.first_where(other => other.id == passed) is some(composer) {
    since = composer.passed_at else @now
    composer.passed_at = since
    if @now >= since + timeouts.turn { composer.overdue_at = composer.overdue_at else @serial }
  }
}

// A go has to be that of the last handover, so the engine gets searches in the order checked above.
// Its client has to be waiting for it still. Only a try is ever sent again, and only once.
fn World.see_go(edit self, id: ClientId, line: Str) {
  expect @due_go.take() == line
  expect @composers.any(composer => composer.id == id and composer.next_go() == line)
  edit count = @go_counts.get_or_insert(line, 0)
  count += 1
  expect count <= if tried_move(line) is none { 1 } else { 2 }
}

// A second try is marked, so that it has a score of its own.
fn World.pass_to_engine(edit self, line: Str) {
  is_second = @go_counts.get(line) == 2
  @engine.input.push_back(
    if is_second { line.replace(" searchmoves", " again searchmoves") } else { line }
  )
}

fn World.advance(edit self) {
  @serial += 1  // A try that's cut short now is queued after the go that caused it.
  holder = @bridge.engine.holder()
  step = @bridge.advance(edit @tx, @now, timeouts) catch why { return @break_connection(why) }
  if @bridge.engine.holder() is some(ticket) and holder != ticket { @see_handover(ticket.client) }
  for order in step.orders {
    @referee.see_order(order.line(), @now)
    if order is :go(search) { @see_go(search.ticket.client, order.line()) }
    @pass_to_engine(order.line())
  }

  waiting_count = @composers.count(composer => not composer.owed.is_empty())
  if @referee.deadline(waiting_count > 1) is some(deadline) {
    expect @now < deadline and step.wake_at == deadline
  }
}

// Each side reads all that the other has sent, until neither has more to say.
fn World.catch_up(edit self) {
  @advance()
  while not (@engine.input.is_empty() and @engine.output.is_empty()) {
    @act(:engine_reads(4))
    @act(:bridge_reads(4))
  }
}

// The engine behaves for longer than the stop timeout, and then for long enough to finish a solve
// for each client and one more search.
fn World.finish_searches(edit self) {
  @play([:catch_up, :engine_finishes(false), :catch_up, :seconds_pass(3)])
  for _ in 0..10 { @play([:catch_up, :engine_finishes(false)]) }
  @act(:catch_up)
}

// Plays the acts, and expects that nobody is left waiting once the engine behaves. Short runs would
// seldom get as far as a search without an `opening`.
fn World.after(restart: Restart, opening: [Act], acts: [Act]) -> World {
  var world = World.new(restart)
  world.play(opening)
  world.play(acts)
  world.finish_searches()
  expect world.composers.all(composer => composer.owed.is_empty() and composer.awaited is none)
  world
}

// Each client asks once more, and gets a real answer or result.
fn World.expect_all_served(edit self, ask: fn(Who) -> Act) {
  before = @composers.map(composer => composer.answer_count)
  for who in 0..3 { @act(ask(who)) }
  @finish_searches()
  expect @composers.map(composer => composer.answer_count - 1) == before
}

// A quick search takes the engine, and the first client's plain one is queued behind it.
const look_then_search: List<Act> = [:look(1), :search(0), :catch_up]

// Two clients keep a quick search queued, and each that runs outlasts its turn.
const crowd_with_looks: List<Act> = [
  :minutes_pass,
  :look(1),
  :look(2),
  :catch_up,
  :engine_finishes(false),
  :catch_up,
]

test "whatever happens, no client is misled or left waiting" (restart: Restart, acts: List<Act>) {
  var world = World.after(restart, [:search(0), :search(1), :catch_up], acts)
  world.expect_all_served(who => :search(who))
}

test "whatever happens, a solve's verdicts and result are its own" (
  restart: Restart,
  acts: List<Act>,
) {
  var world = World.after(restart, [:solve(0), :solve(1), :catch_up], acts)
  world.expect_all_served(who => :solve(who))
}

test "whatever happens, quick searches don't keep another from the engine" (
  restart: Restart,
  rounds: Few,
  acts: List<Act>,
) {
  // The acts begin with a search that's at some stage of being passed.
  var opening = look_then_search
  for _ in 1..rounds { opening.extend(crowd_with_looks) }
  var world = World.after(restart, opening, acts)

  // After all that, a search is passed once, is overdue the next time, and then gets its answer.
  before = world.composers[0].answer_count
  world.play(look_then_search)
  for _ in 0..3 { world.play(crowd_with_looks) }
  world.play([:engine_finishes(false), :catch_up])
  expect world.composers[0].answer_count == before + 1
}
