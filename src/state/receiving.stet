// Stores each message once, in the log or the late queue, and recognizes its retries.
part of state

spec fn State.has_used_sequence(self, position: Position) -> Bool {
  @producers.row(position.producer) is some(sender) and position.sequence <= sender.received
}

pub spec fn State.has_put_in(self, destination: Destination, message: Message) -> Bool {
  match destination {
    :timeline => @log.row(message.position)?.payload == message.payload
    :late => @late.row(message.position)?.payload == message.payload
  }
}

// Stores a producer's next message. Sending a stored message again changes nothing.
pub fn State.receive(edit self, message: Message) -> Destination {
  // A message that's confirmed is stored where the reply says.
  claim if succeeds { @has_put_in(result, message) }

  // A producer's next message is taken if it keeps the promise, or is an idle producer's late one.
  // It's late exactly if its time has been published.
  claim if (old self).producers.row(message.position.producer) is some(known)
      and message.position.sequence == known.received + 1 {
    is_late = message.position.time < old @frontier
    is_welcome = message.position.time >= known.watermark or (known.status is :idle and is_late)
    if is_welcome { succeeds and (result is :late) == is_late } else { fails }
  }

  // Its sequence number is then used up, and a used number never stores anything.
  claim if succeeds { @has_used_sequence(message.position) }
  claim if fails or (old self).has_used_sequence(message.position) { identical(self, old self) }
  claim @has_only_grown_from(old self)
  claim if (old self).is_valid() { @is_valid() }
  claim @has_waited_for_all(old @frontier) and @has_stopped_at_a_named_time(old @frontier)

  // A retry gets its first reply, however far the timeline has moved, until it's deleted.
  claim if (old self).is_valid()
      and (old self).has_put_in(:timeline, message)
      and message.position.time >= old @horizon {
    succeeds and result is :timeline
  }

  claim if (old self).is_valid() and (old self).has_put_in(:late, message) {
    succeeds and result is :late
  }

  // Nothing enters the log behind the horizon, so no retry brings a deleted message back.
  claim if (old self).is_valid() and message.position.time < old @horizon {
    identical(@log, old @log) and if succeeds { result is :late }
  }

  Message { position, payload } = message
  sender = @producer(position.producer)
  if position.sequence <= sender.received { return @confirm_again(message) }
  if position.sequence > sender.received + 1 { fail Rejection.gap }

  destination = sender.destination(position.time, @frontier) else fail Rejection.promise
  match destination {
    :timeline => @log.insert(position, Entry { payload })
    :late => @late.insert(position, LateEntry { number: @late.size() + 1, payload })
  }

  @producers.put(position.producer, Producer { ..sender, received: position.sequence })

  // An active sender still holds its own message back, but nobody may be holding an idle one's.
  if destination is :timeline and sender.status is :idle { @publish() }
  destination
}

// Returns where exactly this message was stored. Its sequence number has been used.
fn State.confirm_again(self, message: Message) -> Destination {
  Message { position, payload } = message
  is_trimmed = position.time < @horizon
  if not is_trimmed and @log.get(position)?.payload == payload { return :timeline }
  match @late.get(position) {
    some(entry) if entry.payload == payload => :late
    none if is_trimmed => fail Rejection.trimmed
    else => fail Rejection.conflict
  }
}
