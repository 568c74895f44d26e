// Deletes the start of the timeline. A trim only moves the horizon, so it takes effect at once,
// however many messages it deletes. Their rows stay in the log until they're swept, and no reply
// depends on them.
part of state

spec fn State.all_have_committed(self, position: Position) -> Bool {
  every name: Name {
    if @consumers.row(name) is some(consumer) {
      consumer.committed.value is some(committed) and position <= committed
    }
  }
}

// `name` has the earliest committed position, and of several, it's the first by name.
spec fn State.is_slowest(self, name: Name) -> Bool {
  Consumer { committed } = @consumers.row(name) else return false
  (if committed.value is some(position) { @all_have_committed(position) }) and every other: Name {
    if @has_committed(other, committed) { name <= other }
  }
}

// Moves the horizon as close to `time` as the frontier and the consumers allow. If a consumer keeps
// it short, returns that consumer.
pub fn State.trim(edit self, time: Time) -> Name? {
  claim identical(self, State {
    ..old self,
    horizon: @horizon,
    base: @base,
    needs_sweep: @needs_sweep,
  })

  claim if (old self).is_valid() { @is_valid() }

  // The horizon goes as far as it's asked to and no further, unless a consumer is named.
  claim if result is none { @horizon == max(old @horizon, min(time, @frontier)) }

  // That's the slowest consumer, and the horizon has come up to a message that it still needs.
  claim if result is some(name) {
    @is_slowest(name) and old @horizon <= @horizon < min(time, @frontier) and any needed: Position {
      @log.row(needed) is not none
        and @consumers.row(name) is some(slowest)
        and comes_after(needed, slowest.committed)
        and needed.time <= @horizon
    }
  }

  // No consumer ever loses a message, and nor is one lost that's too recent or still buffered.
  claim if (old self).is_valid() {
    every position: Position {
      if @log.row(position) is not none and old @horizon <= position.time < @horizon {
        (old self).has_published(position)
          and position.time < time
          and @all_have_committed(position)
      }
    }
  }

  // While a consumer is at the start, no message is deleted at all.
  claim if any name: Name { @has_committed(name, Place.start()) } {
    @base == old @base and every position: Position {
      if (old self).has_published(position) { @has_published(position) }
    }
  }

  // The base is the last message to have been deleted.
  claim @base == old @base or (@base.value is some(last) and (old self).has_published(last))

  goal = min(time, @frontier)
  if goal <= @horizon { return none }
  (name, committed) = @slowest_consumer() else {
    @delete_before(goal)
    return none
  }

  @delete_before(min(goal, @next_in_log(committed)?.time else goal))

  // A proof can't follow the store's search among tied messages, so the claims rest on this.
  if committed.value is some(position) and @base.value is some(last) and last > position {
    panic("a trim passed a consumer")
  }

  if @horizon < goal { name } else { none }
}

fn State.delete_before(edit self, time: Time) {
  if time <= @horizon { return }
  if @last_kept_before(time) is some(last) {
    @base = Place(last)
    @needs_sweep = true
  }

  @horizon = time
}

// Returns the last message that's earlier than `time`, or none if no such message is still kept.
fn State.last_kept_before(self, time: Time) -> Position? {
  claim if result is some(last) { @log.row(last) is not none and @horizon <= last.time < time }
  claim if @base_ends_what_is_deleted() {
    every position: Position {
      if @log.row(position) is not none and @horizon <= position.time < time {
        result is some(last) and position <= last
      }
    }
  }

  end = MessageTime.of(time).map(at => Position.first_at(at))
  if @base.value is some(base) {
    proof the_store_goes_by_time_first(base)
  }

  if end is some(first) {
    proof the_store_goes_by_time_first(first)
  }

  last = try @log.all().after(@base.value).before(end).reversed().limit(1).keys().first()
  if not @horizon <= last.time < time { panic("the log gave a row from outside its range") }
  last
}

// Returns the consumer with the earliest committed position, and of several, the first by name. An
// index would find it sooner, but every commit would pay for that.
fn State.slowest_consumer(self) -> (Name, Place)? {
  claim match result {
    some((name, committed)) => @has_committed(name, committed) and @is_slowest(name)
    none => every name: Name { @consumers.row(name) is none }
  }

  var slowest: (Name, Place)? = none
  for row in @consumers.all() {
    // It's the slowest of the rows so far, which come before the rest by name.
    invariant if slowest is some((name, earliest)) { @has_committed(name, earliest) }
    invariant every other: Name {
      if _rest.rows_left().get(other) is not none {
        if slowest is some((name, _)) { name < other }
      } else if @consumers.row(other) is some(consumer) {
        slowest is some((name, earliest))
          and not consumer.committed.is_earlier_than(earliest)
          and (earliest != consumer.committed or name <= other)
      }
    }

    committed = row.value().committed
    if slowest is some((_, earliest)) and not committed.is_earlier_than(earliest) { continue }
    slowest = (row.key(), committed)
  }

  slowest
}

// Returns the first message after `place`, if the log has one.
fn State.next_in_log(self, place: Place) -> Position? {
  claim if result is some(next) { @log.row(next) is not none and comes_after(next, place) }
  claim if place.is_start() {
    every position: Position {
      if @log.row(position) is not none { result is some(first) and first.time <= position.time }
    }
  }

  @log.all().after(place.value).limit(1).keys().first()
}

// How much work it is to sweep a message. Its row costs about as much as a kilobyte of payload.
pub fn weight_of(payload: Payload) -> Int { 1_024 + payload.size }

// Removes the rows of the first deleted messages, until their weights add up to `weight`.
pub fn State.sweep(edit self, weight: Int) {
  // It takes only rows from before the horizon, and changes nothing else that a reply could show.
  claim identical(self, State { ..old self, log: @log, needs_sweep: @needs_sweep })
  claim every position: Position {
    identical(@log.row(position), (old self).log.row(position))
      or (@log.row(position) is none and position.time < @horizon)
  }

  claim if (old self).is_valid() { @is_valid() }

  var positions = List<Position>(), swept = 0, has_more = false
  for row in @log.all() {
    // No row has been passed over.
    invariant not has_more
    invariant every position in positions { position.time < @horizon }
    invariant every position: Position {
      if @log.row(position) is not none {
        positions.has(position) or _rest.rows_left().get(position) is not none
      }
    }

    if row.key().time >= @horizon { break }
    has_more = swept >= weight
    if has_more { break }
    swept += weight_of(row.value().payload)
    positions.push(row.key())
  }

  for done, position in positions {
    invariant every i in 0..done { @log.row(positions[i]) is none }

    @log.remove(position)
  }

  @needs_sweep = has_more
}
