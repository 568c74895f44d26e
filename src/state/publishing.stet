// Records what the producers have promised, and moves the frontier as far as that allows.
part of state

// ## Producers

pub fn State.producer(self, name: Name) -> Producer {
  @producers.get(name) else fail Rejection.unknown
}

// Adds an active producer. One that has already joined stays as it is.
pub fn State.join(edit self, name: Name) -> Producer {
  if @producers.get(name) is some(known) { return known }
  if @producers.size() >= @producers.max_rows { fail Rejection.quota }
  @producers.insert(name, Producer {})
  Producer {}
}

// Records a promise about the producer's messages after its first `sent`. Those have to be stored
// already, or the promise could shut out one that is still to be retried.
pub fn State.promise(edit self, name: Name, sent: Int, watermark: Time) -> Producer {
  claim if succeeds { @has_advanced_from(old @frontier) } else { identical(self, old self) }
  claim @has_only_grown_from(old self)

  known = @producer(name)
  if sent > known.received { fail Rejection.gap }
  updated = Producer { ..known, watermark: max(known.watermark, watermark) }
  @producers.put(name, updated)
  @publish()
  updated
}

pub fn State.set_status(edit self, name: Name, status: Status) -> Producer {
  claim if succeeds { @has_advanced_from(old @frontier) } else { identical(self, old self) }
  claim @has_only_grown_from(old self)

  updated = Producer { ..@producer(name), status }
  @producers.put(name, updated)
  @publish()
  updated
}

// ## The frontier

spec fn State.all_active_have_passed(self, time: Int) -> Bool {
  every name: Name {
    if @producers.row(name) is some(row) and row.status is :active { row.watermark >= time }
  }
}

spec fn State.has_active_producer(self) -> Bool {
  any name: Name { @producers.row(name) is some(row) and row.status is :active }
}

// The frontier has stayed at `previous`, or has gone on to a time that every active producer has
// passed. It doesn't move if there are none.
pub spec fn State.has_waited_for_all(self, previous: Int) -> Bool {
  @frontier == previous
    or (@frontier > previous and @has_active_producer() and @all_active_have_passed(@frontier))
}

// The frontier has stayed at `previous`, or has gone to a time that a producer named: an active
// one's watermark, unless it has signed off, or the time just past a message on the timeline.
pub spec fn State.has_stopped_at_a_named_time(self, previous: Int) -> Bool {
  is_promised = @frontier < Int.max_value() and any name: Name {
    @producers.row(name) is some(row) and row.status is :active and row.watermark == @frontier
  }

  is_just_past_a_message = any position: Position {
    @log.row(position) is not none and position.time + 1 == @frontier
  }

  @frontier == previous or is_promised or is_just_past_a_message
}

// Nothing that every active producer has passed is still waiting to be published. Once they've all
// signed off, that's every message, but not every time.
spec fn State.is_up_to_date(self) -> Bool {
  if not @has_active_producer() { return true }
  have_all_signed_off = @all_active_have_passed(Int.max_value())
  if not have_all_signed_off { return not @all_active_have_passed(@frontier + 1) }
  every position: Position {
    if @log.row(position) is not none { position.time < @frontier }
  }
}

// The frontier has gone from `previous` as far as the active producers allow, and no further.
spec fn State.has_advanced_from(self, previous: Int) -> Bool {
  @has_waited_for_all(previous) and @has_stopped_at_a_named_time(previous) and @is_up_to_date()
}

// Returns the active producer with the lowest watermark, and of several, the first by name.
pub fn State.blocker(self) -> (Name, Producer)? {
  claim if result is some((name, slowest)) {
    @producers.row(name) == some(slowest)
      and slowest.status is :active
      and @all_active_have_passed(slowest.watermark)
  } else {
    not @has_active_producer()
  }

  claim if result is some((name, slowest)) {
    every other: Name {
      if @producers.row(other) is some(row)
          and row.status is :active
          and row.watermark == slowest.watermark {
        name <= other
      }
    }
  }

  @producers.all_by(it => it.active).limit(1).to_list().first()
}

// A producer that has just joined or resumed may be behind the frontier, which then stands still.
fn State.publish(edit self) {
  claim @has_advanced_from(old @frontier)

  (_, slowest) = @blocker() else return
  if not slowest.has_signed_off() {
    @frontier = max(@frontier, slowest.watermark)
  } else if @last_in_log() is some(last) {
    // They've all signed off. The times after this message stay open to one that joins or resumes.
    @frontier = max(@frontier, last.time + 1)
  }
}

// Returns none if the log is empty.
fn State.last_in_log(self) -> Position? {
  claim if result is some(last) { @log.row(last) is not none }
  claim every position: Position {
    if @log.row(position) is not none { result is some(last) and position.time <= last.time }
  }

  @log.all().reversed().limit(1).keys().first()
}
