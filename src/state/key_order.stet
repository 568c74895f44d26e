// Shows that the store orders the log's saved keys as positions are ordered. The claims about
// reading and trimming depend on that, since both search the log.
part of state

// Whether `position` comes later than `place`, as the store compares its saved keys.
spec fn comes_after(position: Position, place: Place) -> Bool {
  last = place.value else return true
  bound: store.Prefix<Position> = last
  not (bound.follows(position) or bound.covers(position))
}

// The prover can't compare names in the middle of a saved key, so that one case is left to tests.
pub proof fn the_store_compares_positions_as_we_do(position: Position, last: Position) {
  claim if position.time < last.time { not comes_after(position, Place(last)) }
  claim if position.time > last.time { comes_after(position, Place(last)) }
  claim if position.time == last.time and position.producer == last.producer {
    comes_after(position, Place(last)) == (position.sequence > last.sequence)
  }

  bound: store.Prefix<Position> = last
  prove bound.covers(position) == (position == last)
  if position.time == last.time and position.producer == last.producer {
    prove bound.follows(position) == (position.sequence < last.sequence)
  }
}

// A trim uses this to find the last message that it deletes.
proof fn the_store_goes_by_time_first(last: Position) {
  claim every position: Position {
    bound: store.Prefix<Position> = last
    (if position.time < last.time { bound.follows(position) })
      and if position.time > last.time { comes_after(position, Place(last)) }
  } by {
    the_store_compares_positions_as_we_do(position, last)
  }
}

// No name is less than "-", which settles a tie that the prover couldn't otherwise compare.
proof fn nothing_at_a_time_precedes_its_first(position: Position) {
  claim {
    bound: store.Prefix<Position> = Position.first_at(position.time)
    not bound.follows(position)
  }

  first = Position.first_at(position.time)
  prove position.producer.bytes[0] >= '-'
  prove first.producer <= position.producer
  prove first <= position
}

// A read from a time uses this to find its first message.
proof fn the_store_finds_where_a_time_begins(time: MessageTime) {
  claim every position: Position {
    bound: store.Prefix<Position> = Position.first_at(time)
    bound.follows(position) == (position.time < time)
  } by {
    the_store_compares_positions_as_we_do(position, Position.first_at(time))
    nothing_at_a_time_precedes_its_first(position)
  }
}
