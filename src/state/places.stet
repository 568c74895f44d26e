// Which places the timeline has now, and so what a consumer may commit and where a read may begin.
part of state

// Whether the timeline has a message at `position`, which hasn't been deleted.
spec fn State.has_published(self, position: Position) -> Bool {
  @horizon <= position.time < @frontier and @log.row(position) is not none
}

// The timeline's places are the base and the published messages after it.
spec fn State.has_place(self, place: Place) -> Bool {
  place == @base or (place.value is some(position) and @has_published(position))
}

// This is the code for `has_place`, and is kept apart so that one slip can't change both.
fn State.is_place(self, place: Place) -> Bool {
  if place == @base { return true }
  place.value is some(position) and @horizon <= position.time < @frontier and @log.has(position)
}

fn State.check_place(self, place: Place) {
  if @is_place(place) { return }
  if place.value is some(position) and position.time >= @horizon { fail Rejection.unpublished }
  fail Rejection.trimmed
}

// ## Where a read may begin

// A read may begin after any of the timeline's places, and no other. One from a time is refused
// only if a deleted message had that time or a later one.
pub spec fn State.may_read_from(self, from: ReadFrom) -> Bool {
  match from {
    :after(place) => @has_place(place)
    :at(time) => not (@base.value is some(deleted) and deleted.time >= time)
  }
}

pub proof fn a_consumer_can_always_read_on(state: State, name: Name, place: Place) {
  claim if state.is_valid() and state.has_committed(name, place) {
    state.may_read_from(:after(place))
  }
}

pub proof fn no_read_crosses_a_deleted_message(state: State, from: ReadFrom) {
  claim if state.is_valid() and state.may_read_from(from) and state.base.value is some(deleted) {
    match from {
      :after(place) => place.value is some(last) and deleted <= last
      :at(time) => deleted.time < time
    }
  }
}

fn State.check_read_from(self, from: ReadFrom) {
  match from {
    :after(place) => @check_place(place)
    :at(time) => if @base.value is some(deleted) and time <= deleted.time { fail Rejection.trimmed }
  }
}
