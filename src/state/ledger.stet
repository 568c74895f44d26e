// How the producers, the consumers and the stored messages agree, in every state that the server
// can reach. `State.rules` proves that each change keeps this true, so nothing tests it at run
// time.
part of state

pub spec fn State.is_valid(self) -> Bool {
  @keeps_each_message_once()
    and @late_is_numbered()
    and @is_up_to_date()
    and @base_ends_what_is_deleted()
    and @consumers_have_places()
}

pub proof fn a_new_state_is_valid() { claim State.new().is_valid() }

spec fn State.has_stored(self, position: Position) -> Bool {
  @log.row(position) is not none or @late.row(position) is not none
}

spec fn State.has_message(self, name: Name, sequence: Int) -> Bool {
  any position: Position {
    position.producer == name and position.sequence == sequence and @has_stored(position)
  }
}

// Each used sequence number has one message, in just one of the log and the late queue, and there
// are no other messages. A deleted message leaves no trace of its number, so after the first, it's
// `State.rules` that keeps the rest from going missing.
spec fn State.keeps_each_message_once(self) -> Bool {
  none_is_missing = every name: Name {
    every sequence: Int {
      if @producers.row(name) is some(sender) and 1 <= sequence <= sender.received {
        @has_message(name, sequence)
      }
    }
  }

  none_is_repeated = every a: Position {
    every b: Position {
      if @has_stored(a)
          and @has_stored(b)
          and a.producer == b.producer
          and a.sequence == b.sequence {
        a == b
      }
    }
  }

  none_is_in_both = every position: Position {
    @log.row(position) is none or @late.row(position) is none
  }

  all_are_counted = every position: Position {
    if @has_stored(position) { @has_used_sequence(position) }
  }

  (none_is_missing or not @base.is_start())
    and none_is_repeated
    and none_is_in_both
    and all_are_counted
}

// Each late message has a number of its own, from 1 to the size of the queue.
spec fn State.late_is_numbered(self) -> Bool {
  all_are_in_range = every position: Position {
    if @late.row(position) is some(entry) { 1 <= entry.number <= @late.count_in(:all) }
  }

  all_differ = every a: Position {
    every b: Position {
      if @late.row(a) is some(first)
          and @late.row(b) is some(second)
          and first.number == second.number {
        a == b
      }
    }
  }

  all_are_in_range and all_differ
}

// Only published times are trimmed. Any row that's left from them is no later than the base, and is
// due to be swept.
spec fn State.base_ends_what_is_deleted(self) -> Bool {
  leftovers_are_known = every position: Position {
    if @log.row(position) is not none and position.time < @horizon {
      @needs_sweep and @base.value is some(last) and position <= last
    }
  }

  @horizon <= @frontier
    and leftovers_are_known
    and if @base.value is some(last) { last.time < @horizon }
}

spec fn State.consumers_have_places(self) -> Bool {
  every name: Name {
    if @consumers.row(name) is some(consumer) { @has_place(consumer.committed) }
  }
}
