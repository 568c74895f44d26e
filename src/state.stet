// The stored data, and the rules that every change to it has to follow.
part ledger, pages, trimming

import server/saved_state
import server/store
import ./message { Message, MessageTime, Name, Payload, Position, Time }
import ./place { Place, ReadFrom }
import ./producer { Destination, Producer, Status }
import ./rejection { Rejection }

const max_producers = 100_000
const max_consumers = 100_000

data Entry { payload: Payload }

// Late messages are numbered from 1, in the order that they arrived.
data LateEntry { number: Int, payload: Payload }
data LateIndexes { number: store.Index<Int> }

LateIndexes is store.Indexes<Position, LateEntry> {
  fn add_keys(edit self, _position: Position, entry: LateEntry) { @number.add_unique(entry.number) }
}

pub data ProducerIndexes { active: store.Index<(Time, Name)> }

pub ProducerIndexes is store.Indexes<Name, Producer> {
  fn add_keys(edit self, name: Name, row: Producer) {
    if row.status is :active { @active.add((row.watermark, name)) }
  }
}

pub type Producers = store.Table<Name, Producer, store.InMemory, ProducerIndexes>

pub data Consumer { committed: Place }

pub type State {
  pub readonly producers: Producers = store.Table(max_rows: max_producers),
  pub readonly consumers: store.Table<Name, Consumer> = store.Table(max_rows: max_consumers),

  // The log's messages that are earlier than the frontier are the timeline, and the rest are the
  // buffer. So publishing moves one number, however large the backlog is.
  pub readonly frontier: Time = 0,
  log: store.Table<Position, Entry, store.OnDisk> = store.Table(),
  late: store.Table<Position, LateEntry, store.OnDisk, LateIndexes> = store.Table(),

  // The timeline's messages that are earlier than the horizon are deleted, and the base is the last
  // of them, or the start if there are none.
  pub readonly horizon: Time = 0,
  pub readonly base: Place = Place.start(),
  // Whether the log still has rows from before the horizon.
  pub readonly needs_sweep: Bool = false,
}

pub State is store.Tables

pub const database = saved_state.Database<State>.new()

pub fn State.new() -> State { State {} }

pub State is saved_state.Stored {
  // This runs after every change, and nothing is saved if a rule is broken.
  fn rules(before: State, after: State, edit tx: saved_state.Tx) {
    kept_frontier_advances =
      tx.keeps_rule("the frontier never goes back", after.frontier >= before.frontier)
    proved require kept_frontier_advances

    horizon_advances =
      after.horizon == before.horizon or before.horizon < after.horizon <= after.frontier
    kept_horizon_advances =
      tx.keeps_rule("the horizon never goes back, or past the frontier", horizon_advances)
    proved require kept_horizon_advances

    timeline_is_fixed = after.log.all_changes(
      before.log,
      (position, old_entry, new_entry) => match old_entry {
        none => position.time >= before.frontier
        some(_) => new_entry is none and position.time < after.horizon
      },
    )
    kept_timeline_is_fixed = tx.keeps_rule(
      "the log only gains messages that weren't published, and loses those before the horizon",
      timeline_is_fixed,
    )
    proved require kept_timeline_is_fixed

    late_is_late = after.late.all_changes(
      before.late,
      (position, old_entry, _) => old_entry is none and position.time < after.frontier,
    )
    kept_late_is_late =
      tx.keeps_rule("the late queue only gains messages, at times that are published", late_is_late)
    proved require kept_late_is_late

    producers_advance = after.producers.all_changes(before.producers, (_, old_row, new_row) => {
      current = new_row else return false
      previous = old_row else return true
      current.received >= previous.received and current.watermark >= previous.watermark
    })

    kept_producers_advance = tx.keeps_rule(
      "a producer is never forgotten, and its count and watermark never go down",
      producers_advance,
    )
    proved require kept_producers_advance

    commits_advance = after.consumers.all_changes(before.consumers, (_, old_row, new_row) => {
      consumer = new_row else return true  // It has been forgotten.
      if old_row is some(previous) and consumer.committed.is_earlier_than(previous.committed) {
        return false
      }

      after.is_place(consumer.committed)
    })

    kept_commits_advance = tx.keeps_rule(
      "a commit only moves forward, to a published message or the base",
      commits_advance,
    )
    proved require kept_commits_advance

    // Only the tests that break a rule on purpose skip the proof, as package.stet makes sure.
    if not tx.skips_proof {
      proved require if before.is_valid() { after.is_valid() }
    }
  }
}

// What `rules` asks of a change, said of every row. Each command claims it, and it carries over
// from one command to the next, so it holds of a whole batch.
pub spec fn State.follows(self, before: State) -> Bool {
  log_only_grew = every position: Position {
    identical(@log.row(position), before.log.row(position))
      or (before.log.row(position) is none and position.time >= before.frontier)
  }

  late_only_grew = every position: Position {
    identical(@late.row(position), before.late.row(position))
      or (before.late.row(position) is none and position.time < @frontier)
  }

  producers_advanced = every name: Name {
    if before.producers.row(name) is some(previous) {
      @producers.row(name) is some(current)
        and current.received >= previous.received
        and current.watermark >= previous.watermark
    }
  }

  commits_advanced = every name: Name {
    identical(@consumers.row(name), before.consumers.row(name))
      or (@consumers.row(name) is some(consumer)
        and @has_place(consumer.committed)
        and if before.consumers.row(name) is some(previous) {
          not consumer.committed.is_earlier_than(previous.committed)
        })
  }

  @frontier >= before.frontier
    and @horizon == before.horizon
    and @base == before.base
    and log_only_grew
    and late_only_grew
    and producers_advanced
    and commits_advanced
}

// ## Producers

pub fn State.producer(self, name: Name) -> Producer {
  @producers.get(name) else fail Rejection.unknown
}

// Adds an active producer. One that has already joined stays as it is.
pub fn State.join(edit self, name: Name) -> Producer {
  if @producers.get(name) is some(known) { return known }
  if @producers.size() >= @producers.max_rows { fail Rejection.quota }
  @producers.insert(name, Producer {})
  Producer {}
}

// Records a promise about the producer's messages after its first `sent`. Those have to be stored
// already, or the promise could shut out one that is still to be retried.
pub fn State.promise(edit self, name: Name, sent: Int, watermark: Time) -> Producer {
  claim if succeeds { @has_advanced_from(old @frontier) } else { identical(self, old self) }
  claim @follows(old self)

  known = @producer(name)
  if sent > known.received { fail Rejection.gap }
  updated = Producer { ..known, watermark: max(known.watermark, watermark) }
  @producers.put(name, updated)
  @publish()
  updated
}

pub fn State.set_status(edit self, name: Name, status: Status) -> Producer {
  claim if succeeds { @has_advanced_from(old @frontier) } else { identical(self, old self) }
  claim @follows(old self)

  updated = Producer { ..@producer(name), status }
  @producers.put(name, updated)
  @publish()
  updated
}

spec fn State.all_active_have_passed(self, time: Int) -> Bool {
  every name: Name {
    if @producers.row(name) is some(row) and row.status is :active { row.watermark >= time }
  }
}

spec fn State.has_active_producer(self) -> Bool {
  any name: Name { @producers.row(name) is some(row) and row.status is :active }
}

// The frontier has stayed at `previous`, or has gone on to a time that every active producer has
// passed. It doesn't move if there are none.
pub spec fn State.has_waited_for_all(self, previous: Int) -> Bool {
  @frontier == previous
    or (@frontier > previous and @has_active_producer() and @all_active_have_passed(@frontier))
}

// The frontier has stayed at `previous`, or has gone to a time that a producer named: an active
// one's watermark, unless it has signed off, or the time just past a message on the timeline.
pub spec fn State.has_stopped_at_a_named_time(self, previous: Int) -> Bool {
  is_promised = @frontier < Int.max_value() and any name: Name {
    @producers.row(name) is some(row) and row.status is :active and row.watermark == @frontier
  }

  is_just_past_a_message = any position: Position {
    @log.row(position) is not none and position.time + 1 == @frontier
  }

  @frontier == previous or is_promised or is_just_past_a_message
}

// Nothing that every active producer has passed is still waiting to be published. Once they've all
// signed off, that's every message, but not every time.
spec fn State.is_up_to_date(self) -> Bool {
  if not @has_active_producer() { return true }
  have_all_signed_off = @all_active_have_passed(Int.max_value())
  if not have_all_signed_off { return not @all_active_have_passed(@frontier + 1) }
  every position: Position {
    if @log.row(position) is not none { position.time < @frontier }
  }
}

// The frontier has gone from `previous` as far as the active producers allow, and no further.
spec fn State.has_advanced_from(self, previous: Int) -> Bool {
  @has_waited_for_all(previous) and @has_stopped_at_a_named_time(previous) and @is_up_to_date()
}

// Returns the active producer with the lowest watermark, and of several, the first by name.
pub fn State.blocker(self) -> (Name, Producer)? {
  claim if result is some((name, slowest)) {
    @producers.row(name) == some(slowest)
      and slowest.status is :active
      and @all_active_have_passed(slowest.watermark)
  } else {
    not @has_active_producer()
  }

  claim if result is some((name, slowest)) {
    every other: Name {
      if @producers.row(other) is some(row)
          and row.status is :active
          and row.watermark == slowest.watermark {
        name <= other
      }
    }
  }

  @producers.all_by(it => it.active).limit(1).to_list().first()
}

// A producer that has just joined or resumed may be behind the frontier, which then stands still.
fn State.publish(edit self) {
  claim @has_advanced_from(old @frontier)

  (_, slowest) = @blocker() else return
  if not slowest.has_signed_off() {
    @frontier = max(@frontier, slowest.watermark)
  } else if @last_in_log() is some(last) {
    // They've all signed off. The times after this message stay open to one that joins or resumes.
    @frontier = max(@frontier, last.time + 1)
  }
}

fn State.last_in_log(self) -> Position? {
  claim if result is some(last) { @log.row(last) is not none }
  claim every position: Position {
    if @log.row(position) is not none { result is some(last) and position.time <= last.time }
  }

  @log.all().reversed().limit(1).keys().first()
}

// ## Messages

spec fn State.has_used_sequence(self, position: Position) -> Bool {
  @producers.row(position.producer) is some(sender) and position.sequence <= sender.received
}

pub spec fn State.has_put_in(self, destination: Destination, message: Message) -> Bool {
  match destination {
    :timeline => @log.row(message.position)?.payload == message.payload
    :late => @late.row(message.position)?.payload == message.payload
  }
}

// Stores a producer's next message. Sending a stored message again changes nothing.
pub fn State.receive(edit self, message: Message) -> Destination {
  // A message that's confirmed is stored where the reply says.
  claim if succeeds { @has_put_in(result, message) }

  // A producer's next message is taken if it keeps the promise, or is an idle producer's late one.
  // It's late exactly if its time has been published.
  claim if (old self).producers.row(message.position.producer) is some(known)
      and message.position.sequence == known.received + 1 {
    is_late = message.position.time < old @frontier
    is_welcome = message.position.time >= known.watermark or (known.status is :idle and is_late)
    if is_welcome { succeeds and (result is :late) == is_late } else { fails }
  }

  // Its sequence number is then used up, and a used number never stores anything.
  claim if succeeds { @has_used_sequence(message.position) }
  claim if fails or (old self).has_used_sequence(message.position) { identical(self, old self) }
  claim @follows(old self)
  claim if (old self).is_valid() { @is_valid() }
  claim @has_waited_for_all(old @frontier) and @has_stopped_at_a_named_time(old @frontier)

  // A retry gets its first reply, however far the timeline has moved, until it's deleted.
  claim if (old self).is_valid()
      and (old self).has_put_in(:timeline, message)
      and message.position.time >= old @horizon {
    succeeds and result is :timeline
  }

  claim if (old self).is_valid() and (old self).has_put_in(:late, message) {
    succeeds and result is :late
  }

  // Nothing enters the log behind the horizon, so no retry brings a deleted message back.
  claim if (old self).is_valid() and message.position.time < old @horizon {
    identical(@log, old @log) and if succeeds { result is :late }
  }

  Message { position, payload } = message
  sender = @producer(position.producer)
  if position.sequence <= sender.received { return @confirm_again(message) }
  if position.sequence > sender.received + 1 { fail Rejection.gap }

  destination = sender.destination(position.time, @frontier) else fail Rejection.promise
  match destination {
    :timeline => @log.insert(position, Entry { payload })
    :late => @late.insert(position, LateEntry { number: @late.size() + 1, payload })
  }

  @producers.put(position.producer, Producer { ..sender, received: position.sequence })

  // An active sender still holds its own message back, but nobody may be holding an idle one's.
  if destination is :timeline and sender.status is :idle { @publish() }
  destination
}

// Returns where exactly this message was stored. Its sequence number has been used.
fn State.confirm_again(self, message: Message) -> Destination {
  Message { position, payload } = message
  is_trimmed = position.time < @horizon
  if not is_trimmed and @log.get(position)?.payload == payload { return :timeline }
  match @late.get(position) {
    some(entry) if entry.payload == payload => :late
    none if is_trimmed => fail Rejection.trimmed
    else => fail Rejection.conflict
  }
}

// A consumer's place is a published message that hasn't been deleted, or the base.
fn State.is_place(self, place: Place) -> Bool {
  if place == @base { return true }
  place.value is some(position) and @horizon <= position.time < @frontier and @log.has(position)
}

fn State.check_place(self, place: Place) {
  if @is_place(place) { return }
  if place.value is some(position) and position.time >= @horizon { fail Rejection.unpublished }
  fail Rejection.trimmed
}

// ## Consumers

// Whether that's the consumer's committed position now.
spec fn State.has_committed(self, name: Name, place: Place) -> Bool {
  @consumers.row(name) is some(consumer) and consumer.committed == place
}

// A commit is of a published message or the base. It doesn't go back, and a new consumer's needs
// room.
pub spec fn State.may_commit(self, name: Name, place: Place) -> Bool {
  @has_place(place) and match @consumers.row(name) {
    some(consumer) => match consumer.committed.value {
      some(previous) => place.value is some(position) and previous <= position
      none => true
    }
    none => @consumers.count_in(:all) < @consumers.max_rows
  }
}

// Where the consumer should read on from, which is the start if it has never committed.
pub fn State.committed(self, name: Name) -> Place {
  claim if @consumers.row(name) is none { result.is_start() } else { @has_committed(name, result) }

  @consumers.get(name)?.committed else Place.start()
}

pub fn State.commit(edit self, name: Name, place: Place) {
  @check_place(place)
  match @consumers.get(name) {
    some(known) => if place.is_earlier_than(known.committed) { fail Rejection.backward }
    none => if @consumers.size() >= @consumers.max_rows { fail Rejection.quota }
  }

  @consumers.put(name, Consumer { committed: place })
}

pub fn State.forget(edit self, name: Name) { @consumers.remove(name) }
