// Keeps the place that each consumer has committed. One that has committed the start has a row like
// any other, and so holds trims back.
part of state

// Whether that's the consumer's committed position now.
spec fn State.has_committed(self, name: Name, place: Place) -> Bool {
  @consumers.row(name) is some(consumer) and consumer.committed == place
}

// A commit is of a published message or the base. It doesn't go back, and a new consumer's needs
// room.
pub spec fn State.may_commit(self, name: Name, place: Place) -> Bool {
  @has_place(place) and match @consumers.row(name) {
    some(consumer) => match consumer.committed.value {
      some(previous) => place.value is some(position) and previous <= position
      none => true
    }
    none => @consumers.count_in(:all) < @consumers.max_rows
  }
}

// Where the consumer should read on from, which is the start if it has never committed.
pub fn State.committed(self, name: Name) -> Place {
  claim if @consumers.row(name) is none { result.is_start() } else { @has_committed(name, result) }

  @consumers.get(name)?.committed else Place.start()
}

pub fn State.commit(edit self, name: Name, place: Place) {
  @check_place(place)
  match @consumers.get(name) {
    some(known) => if place.is_earlier_than(known.committed) { fail Rejection.backward }
    none => if @consumers.size() >= @consumers.max_rows { fail Rejection.quota }
  }

  @consumers.put(name, Consumer { committed: place })
}

pub fn State.forget(edit self, name: Name) { @consumers.remove(name) }
