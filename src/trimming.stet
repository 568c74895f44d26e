// Deletes the start of the timeline. A trim only moves the horizon, so it takes effect at once,
// however many messages it deletes. Their rows stay in the log until they're swept, and no reply
// depends on them.
part of state

// Moves the horizon as close to `time` as the frontier and the consumers allow. If a consumer keeps
// it short, returns that consumer.
pub fn State.trim(edit self, time: Time) -> Name? {
  goal = min(time, @frontier)
  if goal <= @horizon { return none }

  if @slowest_consumer() is some((name, committed))
      and @next_in_log(committed) is some(needed)
      and needed.time < goal {
    @delete_before(needed.time)
    return name
  }

  @delete_before(goal)
  none
}

fn State.delete_before(edit self, time: Time) {
  if time <= @horizon { return }
  if @last_kept_before(time) is some(last) {
    @base = last
    @needs_sweep = true
  }

  @horizon = time
}

// Returns the last message that's earlier than `time`, unless it has been deleted already.
fn State.last_kept_before(self, time: Time) -> Position? {
  end = MessageTime.of(time).map(at => Position.first_at(at))
  @log.all().after(@base).before(end).reversed().limit(1).keys().first()
}

// Returns the consumer with the earliest committed position, and of several, the first by name. An
// index would find it sooner, but every commit would pay for that.
fn State.slowest_consumer(self) -> (Name, Position)? {
  var slowest: (Name, Position)? = none
  for row in @consumers.all() {
    committed = row.value().committed
    if slowest is some((_, earliest)) and earliest <= committed { continue }
    slowest = (row.key(), committed)
  }

  slowest
}

fn State.next_in_log(self, position: Position) -> Position? {
  @log.all().after(position).limit(1).keys().first()
}

// How much work it is to sweep a message. Its row costs about as much as a kilobyte of payload.
pub fn weight_of(payload: Payload) -> Int { 1_024 + payload.size }

// Removes the rows of the first deleted messages, until their weights add up to `weight`.
pub fn State.sweep(edit self, weight: Int) {
  var positions = List<Position>(), swept = 0, has_more = false
  for row in @log.all() {
    if row.key().time >= @horizon { break }
    has_more = swept >= weight
    if has_more { break }
    swept += weight_of(row.value().payload)
    positions.push(row.key())
  }

  for position in positions { @log.remove(position) }

  @needs_sweep = has_more
}
