// The values that clients send. Each one's range is part of its type, so it's checked once, where
// it's read from a request or from the disk.

const max_name_size = 64

// The name of a producer or a consumer.
pub type Name = Text where is_name(it)

fn is_name(text: Str) -> Bool {
  1 <= text.size <= max_name_size
    and text.bytes.all(byte => byte is 'a'..='z' | 'A'..='Z' | '0'..='9' | '-' | '_' | '.')
}

// The producers agree on the unit. The server only compares times, and never with its own clock.
pub type Time = Int where 0 <= it
