// Places in the timeline, which are what a consumer commits and reads on from.
import ./message { Position, Time }

// Either a message's position, which is its `value`, or the start, which comes before every
// message. Data folders have it saved as an optional position, so it can't become a variant.
pub type Place = distinct Position?

pub fn Place.start() -> Place { Place(none) }

pub fn Place.is_start(self) -> Bool { @value is none }

pub fn Place.is_earlier_than(self, other: Place) -> Bool {
  later = other.value else return false
  position = @value else return true
  position < later
}

pub proof fn the_start_comes_before_every_message(position: Position) {
  claim Place.start().is_start() and not Place(position).is_start()
  claim Place.start().is_earlier_than(Place(position))
  claim not Place(position).is_earlier_than(Place.start())
}

pub fn Place.text(self) -> Text { @value?.text() else "start" }

pub fn Place.parse(word: Str) -> Place? {
  if word == "start" { Place.start() } else { Place(try Position.parse(word)) }
}

// Where a read begins: just after a place, or with the first message at a time or later.
pub type ReadFrom = after(Place) | at(Time)
