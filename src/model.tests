// Compares the server's replies with a slow model, written from SPEC.md, NOTES.md and README.md.
// Unlike the server, the model moves each message from a buffer to the end of a list when it's
// published, and it never throws one away.
import ./helpers { send_batch, top }
import ./message { MessageTime, Payload }
import ./state { State, weight_of }

type Who = a | b | c
type Count = Int where 1 <= it <= 4
type SweepSize = Int where 0 <= it <= 3

// A step picks one of its story's 13 times, so they often tie, however large they are.
pub type TimeChoice = Int where 0 <= it <= 12

// Picks a position: start, a published message's, the base, any stored message's, or a made-up one.
type Place = start | published(u8) | base | stored(u8) | made_up(Who, TimeChoice)

type Step =
  | send(Who, TimeChoice, Payload)
  | skip_a_number(Who, TimeChoice)
  | retry(u8)
  | reuse_for_time(u8, TimeChoice)
  | reuse_for_payload(u8, Payload)
  | watermark(Who, TimeChoice)
  | miscounted_watermark(Who, TimeChoice, sent: Count)
  | sign_off(Who)
  | join(Who)
  | idle(Who)
  | resume(Who)
  | commit(Who, Place)
  | forget(Who)
  | trim(TimeChoice?)  // With none, it's as far as it can go.
  | read(Place, Count)
  | read_from(TimeChoice?, Count)  // With none, it's from the highest time.
  | read_late(after: Count, Count)

// The steps of a batch are sent together. A producer that has signed off has little left to do, so
// only some stories take those steps.
pub type Story { times: [MessageTime; 6], has_sign_offs: Bool, batches: List<List<Step>> }

// A request, and the reply that the server should give.
pub data Exchange { request: Text, reply: Text }

data Event { time: Int, name: Text, number: Int, payload: Text = "" }

fn Event.request(self) -> Text { "SEND {@name} {@number} {@time} {@payload}" }
fn Event.position(self) -> Text { "{@time}:{@name}:{@number}" }
fn Event.line(self) -> Text { "{@position()} {@payload}" }

data Source { is_active: Bool = true, sent: Int = 0, promised: Int = 0 }

fn Source.line(self) -> Text {
  "{if @is_active { "active" } else { "idle" }} {@sent} {@promised}"
}

type Model {
  times: List<Int>,
  sources: Map<Text, Source> = Map(),
  passed: Int = 0,
  buffer: List<Event> = [],
  published: List<Event> = [],  // This includes those that are deleted.
  horizon: Int = 0,
  late: List<Event> = [],
  commits: Map<Text, Int> = Map(),  // Each consumer's index in `published`, or -1 for start.
}

// ## What the server should do

fn Model.stored(self) -> List<Event> { @buffer + @published + @late }

fn Model.send(edit self, event: Event) -> Text {
  edit source = @sources.get(event.name) else return "ERR unknown"
  if event.number > source.sent + 1 { return "ERR gap" }
  if event.number == source.sent + 1 {
    is_excused = not source.is_active and event.time < @passed
    if event.time < source.promised and not is_excused { return "ERR promise" }
    source.sent += 1
    if event.time < @passed { @late.push(event) } else { @buffer.push(event) }
  }

  is_at_a_late_position = @late.any(other => other.position() == event.position())
  if event.time < @horizon and not is_at_a_late_position { return "ERR trimmed" }
  if not @stored().has(event) { return "ERR conflict" }
  if @late.has(event) { "OK late" } else { "OK timeline" }
}

fn Model.watermark(edit self, name: Str, sent: Int, time: Int) -> Text {
  edit source = @sources.get(name) else return "ERR unknown"
  if sent > source.sent { return "ERR gap" }
  if time > source.promised { source.promised = time }
  "OK {source.line()}"
}

fn Model.set_active(edit self, name: Str, is_active: Bool) -> Text {
  edit source = @sources.get(name) else return "ERR unknown"
  source.is_active = is_active
  "OK {source.line()}"
}

// Returns the active producers' promises and names, slowest first.
fn Model.promises(self) -> List<(Int, Text)> {
  var promises = List<(Int, Text)>()
  for name, source in @sources {
    if source.is_active { promises.push((source.promised, name)) }
  }

  promises.sorted()
}

fn Model.publish(edit self) {
  (promised, _) = @promises().first() else return
  due = @buffer.filter(event => event.time < promised)
  @published += due.sorted_by(event => (event.time, event.name[..], event.number))
  @buffer.retain(event => event.time >= promised)

  if promised < top {
    @passed = max(@passed, promised)
  } else if @published.last() is some(last) {
    @passed = max(@passed, last.time + 1)
  }
}

fn Model.index_of(self, position: Str) -> Int? {
  if position == "start" {
    -1
  } else {
    @published.find_where(event => event.position() == position)
  }
}

fn Model.position_of(self, index: Int) -> Text {
  if index == -1 { "start" } else { @published[index].position() }
}

fn Model.base(self) -> Text {
  @published.last_where(event => event.time < @horizon)?.position() else "start"
}

// `position` may be "start".
fn Model.is_trimmed(self, position: Str) -> Bool {
  if position == @base() { return false }
  time = position.cut(':').0.to_int() else return true
  time < @horizon
}

fn Model.trim(edit self, time: Int) -> Text {
  unread = @commits.filter_map((_, index) => @published.get(index + 1)?.time)
  lowest = (unread + [time, @passed]).sorted()[0]
  @horizon = max(@horizon, lowest)
  if @horizon >= time or @horizon >= @passed { return "OK {@horizon}" }
  (_, name) = @commits.map((name, index) => (index, copy name)).sorted()[0]
  "OK {@horizon} {name}"
}

fn Model.commit(edit self, name: Str, position: Str) -> Text {
  if @is_trimmed(position) { return "ERR trimmed" }
  index = @index_of(position) else return "ERR unpublished"
  if @commits.get(name) is some(previous) and index < previous { return "ERR backward" }
  @commits[name] = index
  "OK"
}

fn listing(lines: [Text]) -> Text { "OK {lines.size}{lines.map(line => "\n{line}").join("")}" }

fn Model.read(self, after: Str, count: Int) -> Exchange {
  request = "READ {after} {count}"
  if @is_trimmed(after) { return Exchange { request, reply: "ERR trimmed" } }
  first = (@index_of(after) else return Exchange { request, reply: "ERR unpublished" }) + 1
  lines = @published[first..].first_items(count).map(event => event.line())
  Exchange { request, reply: listing(lines) }
}

// It's the page that there would be with no trimming, unless that has a deleted message.
fn Model.read_from(self, time: Int, count: Int) -> Exchange {
  request = "READ @{time} {count}"
  page = copy @published.filter(event => event.time >= time).first_items(count)
  if page.any(event => event.time < @horizon) { return Exchange { request, reply: "ERR trimmed" } }
  Exchange { request, reply: listing(page.map(event => event.line())) }
}

fn Model.read_late(self, after: Int, count: Int) -> Exchange {
  lines = List.filled_by(@late.size, i => "{i + 1} {@late[i].line()}")
  page = lines[min(after, lines.size)..].first_items(count)
  Exchange { request: "LATE {after} {count}", reply: listing(page) }
}

// Returns the requests that show all of the state.
fn Model.inspection(self) -> List<Exchange> {
  blocker = @promises().first().map(((promised, name)) => " {name} {promised}") else ""
  producers = @sources.map((name, source) => "{name} {source.line()}").sorted()
  positions = Who.all.map(who => {
    position = @position_of(@commits.get(who.name) else -1)
    Exchange { request: "POSITION {who.name}", reply: "OK {position}" }
  })

  consumers = @commits.map((name, index) => "{name} {@position_of(index)}").sorted()
  positions + [
    Exchange { request: "CONSUMERS", reply: listing(consumers) },
    Exchange { request: "BLOCKER", reply: "OK {@passed}{blocker}" },
    Exchange { request: "PRODUCERS", reply: listing(producers) },
    Exchange { request: "HORIZON", reply: "OK {@horizon} {@base()}" },
    @read("start", 999),
    @read(@base(), 999),
    @read_from(@horizon, 999),
    @read_from(max(@horizon - 1, 0), 999),
    @read_late(0, 999),
  ]
}

// ## From steps to requests

fn pick(events: [Event], choice: u8) -> Event? {
  if events.is_empty() { none } else { events[choice % events.size] }
}

fn Model.sent_by(self, who: Who) -> Int { @sources.get(who.name)?.sent else 0 }

fn Model.next_event(self, who: Who, time: TimeChoice) -> Event {
  Event { time: @times[time], name: who.name, number: @sent_by(who) + 1 }
}

fn Model.position_at(self, place: Place) -> Text? {
  event = try match place {
    :start => return "start"
    :base => return @base()
    :published(choice) => pick(@published, choice)
    :stored(choice) => pick(@stored(), choice)
    :made_up(who, time) => some(Event { time: @times[time], name: who.name, number: 1 })
  }

  event.position()
}

fn Model.send_step(edit self, event: Event) -> Exchange {
  Exchange { request: event.request(), reply: @send(event) }
}

fn Model.watermark_step(edit self, name: Str, sent: Int, time: Int) -> Exchange {
  Exchange { request: "WATERMARK {name} {sent} {time}", reply: @watermark(name, sent, time) }
}

// Returns none if the step picks from a list that's still empty.
fn Model.take_step(edit self, step: Step) -> Exchange? {
  match step {
    :send(who, time, payload) => @send_step(Event { ..@next_event(who, time), payload })
    :skip_a_number(who, time) =>
      @send_step(Event { ..@next_event(who, time), number: @sent_by(who) + 2 })
    :retry(choice) => @send_step(try pick(@stored(), choice))
    :reuse_for_time(choice, time) =>
      @send_step(Event { ..try pick(@stored(), choice), time: @times[time] })
    :reuse_for_payload(choice, payload) =>
      @send_step(Event { ..try pick(@stored(), choice), payload })
    :watermark(who, time) => @watermark_step(who.name, @sent_by(who), @times[time])
    :miscounted_watermark(who, time, sent) => @watermark_step(who.name, sent, @times[time])
    :sign_off(who) => @watermark_step(who.name, @sent_by(who), top)
    :join(who) => {
      source = @sources.get_or_insert(who.name, Source {})
      Exchange { request: "JOIN {who.name}", reply: "OK {source.line()}" }
    }
    :idle(who) => Exchange { request: "IDLE {who.name}", reply: @set_active(who.name, false) }
    :resume(who) => Exchange { request: "RESUME {who.name}", reply: @set_active(who.name, true) }
    :commit(who, place) => {
      position = try @position_at(place)
      Exchange { request: "COMMIT {who.name} {position}", reply: @commit(who.name, position) }
    }
    :forget(who) => {
      @commits.swap_remove(who.name)
      Exchange { request: "FORGET {who.name}", reply: "OK" }
    }
    :trim(choice) => {
      time = choice.map(index => @times[index]) else top
      Exchange { request: "TRIM {time}", reply: @trim(time) }
    }
    :read(place, count) => @read(try @position_at(place), count)
    :read_from(choice, count) => @read_from(choice.map(index => @times[index]) else top, count)
    :read_late(after, count) => @read_late(after, count)
  }
}

// Whether a full disk may refuse the step.
fn Model.needs_room(self, step: Step) -> Bool {
  match step {
    :send(_, _, _) | :skip_a_number(_, _) | :retry(_) => true
    :reuse_for_time(_, _) | :reuse_for_payload(_, _) => true
    :join(who) => not @sources.has(who.name)
    :commit(who, _) => not @commits.has(who.name)
    else => false
  }
}

// Returns the exchanges of each batch, which end with an inspection. From the batch `full_from` on,
// the disk is full, so they leave out the steps that need room.
pub fn Story.exchanges(self, full_from: Int? = none) -> List<List<Exchange>> {
  times = @times.flat_map(time => [Int(time), max(time - 1, 0)]) + [0]
  var model = Model { times: times.sorted() }, batches = List<List<Exchange>>()
  opening: List<Step> = [:join(:b), :join(:a)]
  ending: List<Step> = [:resume(:a), :idle(:b), :idle(:c), :watermark(:a, 12)]
  for i, steps in [opening] + @batches + [ending] {
    is_full = full_from is some(first) and i >= first
    var batch = List<Exchange>()
    for step in steps {
      if step is :sign_off(_) and not @has_sign_offs { continue }
      if is_full and model.needs_room(step) { continue }
      batch.push(model.take_step(step) else continue)
      model.publish()
    }

    batches.push(batch + model.inspection())
  }

  batches
}

// The model knows nothing of sweeps, so no reply may depend on them.
fn check(story: Story, rows_per_sweep: SweepSize) {
  var state = State.new()
  for batch in story.exchanges() {
    replies = send_batch(edit state, batch.map(exchange => exchange.request))
    expect replies == batch.map(exchange => exchange.reply).join("\n")
    state.sweep(rows_per_sweep * weight_of(""))
  }
}

test "the server agrees with the model after every step" (
  times: [MessageTime; 6],
  has_sign_offs: Bool,
  steps: List<Step>,
  rows_per_sweep: SweepSize,
) {
  check(Story { times, has_sign_offs, batches: steps.map(step => [step]) }, rows_per_sweep)
}

test "the server agrees with the model when commands come in batches" (
  story: Story,
  rows_per_sweep: SweepSize,
) {
  check(story, rows_per_sweep)
}

test "the server agrees with the model once the only active producer has signed off" (
  story: Story,
  rows_per_sweep: SweepSize,
) {
  opening: List<Step> = [:idle(:a), :sign_off(:b)]
  check(Story { ..story, has_sign_offs: true, batches: [opening] + story.batches }, rows_per_sweep)
}

// Few stories get as far as a commit by themselves, so these begin with a timeline and a consumer.
pub fn Story.with_a_consumer(self, times: [TimeChoice; 6], committed: u8) -> Story {
  sends = List.filled_by(6, i => Step.send(if i % 2 == 0 { :a } else { :b }, times[i], "x"))
  rest: List<Step> = [:watermark(:a, 9), :watermark(:b, 9), :commit(:c, :published(committed))]
  ending: List<Step> = [:trim(none), :forget(:c), :trim(none), :retry(committed)]
  Story { ..self, batches: [sends + rest] + @batches + ending.map(step => [step]) }
}

// Few stories move that consumer on by themselves, so these end each batch by trying to.
pub fn Story.with_commits(self, choices: [u8; 3]) -> Story {
  batches = List.filled_by(@batches.size, i => {
    @batches[i] + [Step.commit(:c, :published(choices[i % choices.size]))]
  })

  Story { ..self, batches }
}

test "the server agrees with the model when there's a timeline to trim" (
  story: Story,
  times: [TimeChoice; 6],
  committed: u8,
  rows_per_sweep: SweepSize,
) {
  check(story.with_a_consumer(times, committed), rows_per_sweep)
}

// Whenever `b` arrives, it commits the base. The stories' trims have to leave it all that follows.
test "the server agrees with the model when a new consumer commits the base" (
  story: Story,
  times: [TimeChoice; 6],
  committed: u8,
  arrival: u8,
  rows_per_sweep: SweepSize,
) {
  var batches = story.with_a_consumer(times, committed).batches
  batches.insert(arrival % batches.size, [:forget(:b), :commit(:b, :base)])
  check(Story { ..story, batches }, rows_per_sweep)
}
