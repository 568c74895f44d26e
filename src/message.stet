// The values that clients send. Each one's range is part of its type, so it's checked once, where
// it's read from a request or from the disk.

const max_name_size = 64
pub const max_payload_size = 64 << 10

// The name of a producer or a consumer.
pub type Name = Text where is_name(it)

fn is_name(text: Str) -> Bool {
  1 <= text.size <= max_name_size
    and text.bytes.all(byte => byte is 'a'..='z' | 'A'..='Z' | '0'..='9' | '-' | '_' | '.')
}

// The producers agree on the unit. The server only compares times, and never with its own clock.
pub type Time = Int where 0 <= it

// No watermark could pass a message at the very last time, so it would never be published.
pub type MessageTime = Int where 0 <= it < Int.max_value()

// Each producer numbers its messages 1, 2, 3 and so on.
pub type Sequence = Int where 1 <= it

// A payload ends a line of a reply, so a line break in one could pass for another message.
pub type Payload = Text where it.size <= max_payload_size and not it.has('\n') and not it.has('\r')

// Identifies a message, and says where it goes in the timeline. Positions are compared field by
// field, so the order of these fields is the rule that breaks ties.
pub data Position { time: MessageTime, producer: Name, sequence: Sequence }

pub Position is Ordered

pub proof fn positions_go_by_time_then_name_then_sequence(a: Position, b: Position) {
  claim if a.time < b.time { a < b }
  claim if a.time == b.time and a.producer < b.producer { a < b }
  claim if a.time == b.time and a.producer == b.producer { (a < b) == (a.sequence < b.sequence) }
}

// The earliest position that a message could have at that time. No name comes before "-", since a
// name can't be empty and that's the lowest byte that `is_name` allows.
pub fn Position.first_at(time: MessageTime) -> Position {
  Position { time, producer: "-", sequence: 1 }
}

pub fn Position.text(self) -> Text { "{@time}:{@producer}:{@sequence}" }

pub fn Position.parse(text: Str) -> Position? {
  [time, producer, sequence] = text.split(':').list() else return none
  Position.from_words(time, producer, sequence)
}

pub fn Position.from_words(time: Str, producer: Str, sequence: Str) -> Position? {
  Position {
    time: try MessageTime.of(try time.parse_digits(10)),
    producer: try Name.of(producer),
    sequence: try Sequence.of(try sequence.parse_digits(10)),
  }
}

pub data Message { position: Position, payload: Payload }

pub fn Message.text(self) -> Text { "{@position.text()} {@payload}" }
