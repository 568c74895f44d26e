// Which places the timeline has now, for a consumer to commit or read on from.
part of state

// Whether the timeline has a message at `position`, which hasn't been deleted.
spec fn State.has_published(self, position: Position) -> Bool {
  @horizon <= position.time < @frontier and @log.row(position) is not none
}

spec fn State.has_place(self, place: Place) -> Bool {
  place == @base or (place.value is some(position) and @has_published(position))
}

// A consumer's place is a published message that hasn't been deleted, or the base.
fn State.is_place(self, place: Place) -> Bool {
  if place == @base { return true }
  place.value is some(position) and @horizon <= position.time < @frontier and @log.has(position)
}

fn State.check_place(self, place: Place) {
  if @is_place(place) { return }
  if place.value is some(position) and position.time >= @horizon { fail Rejection.unpublished }
  fail Rejection.trimmed
}
