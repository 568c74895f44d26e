// Parses a line into a request. README.md describes the protocol.
import ./message { Message, Name, Payload, Position, Time }
import ./place { Place, ReadFrom }
import ./producer { Status }
import ./rejection { Rejection }

// This leaves room for the words that come before a payload.
pub const max_line_size = message.max_payload_size + 256

const max_wait = 60s

pub type Request =
  | command(Command)
  | trim(Time)
  | forget(consumer: Name)
  | query(Query)
  | waiting_read(from: ReadFrom, count: Count, timeout: Duration)

pub type Command =
  | join(producer: Name)
  | send(Message)
  | watermark(producer: Name, sent: Int, time: Time)
  | set_status(producer: Name, status: Status)
  | commit(consumer: Name, place: Place)

pub type Query =
  | blocker
  | horizon
  | producers(after: Name?)
  | timeline(from: ReadFrom, count: Count)
  | late(after: Int, count: Count)
  | position(consumer: Name)
  | consumers(after: Name?)

pub type Count = Int where 1 <= it

pub fn parse(line: [u8]) -> Request {
  text = line.utf8() else fail Rejection.syntax
  if text.strip_prefix("SEND ") is some(arguments) {
    return :command(:send(parse_message(arguments)))
  }

  match text.split(' ').list()[..] {
    ["JOIN", name] => :command(:join(parse_name(name)))
    ["WATERMARK", name, sent, time] =>
      :command(:watermark(parse_name(name), parse_number(sent), parse_time(time)))
    ["IDLE", name] => :command(:set_status(parse_name(name), :idle))
    ["RESUME", name] => :command(:set_status(parse_name(name), :active))
    ["COMMIT", name, place] => :command(:commit(parse_name(name), parse_place(place)))
    ["TRIM", time] => :trim(parse_time(time))
    ["HORIZON"] => :query(:horizon)
    ["FORGET", name] => :forget(parse_name(name))
    ["POSITION", name] => :query(:position(parse_name(name)))
    ["CONSUMERS"] => :query(:consumers(none))
    ["CONSUMERS", after] => :query(:consumers(parse_name(after)))
    ["BLOCKER"] => :query(:blocker)
    ["PRODUCERS"] => :query(:producers(none))
    ["PRODUCERS", after] => :query(:producers(parse_name(after)))
    ["READ", from, count] => :query(:timeline(parse_read_from(from), parse_count(count)))
    ["READ", from, count, timeout] =>
      :waiting_read(parse_read_from(from), parse_count(count), parse_timeout(timeout))
    ["LATE", after, count] => :query(:late(parse_number(after), parse_count(count)))
    else => fail Rejection.syntax
  }
}

// The payload is all that follows the third space, and may have spaces of its own.
fn parse_message(arguments: Str) -> Message {
  (name, after_name) = first_word(arguments)
  (sequence, after_sequence) = first_word(after_name)
  (time, payload) = first_word(after_sequence)
  Message {
    position: Position.from_words(time, name, sequence) else fail Rejection.invalid,
    payload: Payload.of(payload) else fail Rejection.invalid,
  }
}

fn first_word(text: Str) -> (Str, Str) {
  (word, rest) = text.cut(' ')
  (word, rest else fail Rejection.syntax)
}

fn parse_read_from(word: Str) -> ReadFrom {
  if word.strip_prefix("@") is some(time) { return :at(parse_time(time)) }
  :after(parse_place(word))
}

fn parse_place(word: Str) -> Place { Place.parse(word) else fail Rejection.invalid }

fn parse_name(word: Str) -> Name { Name.of(word) else fail Rejection.invalid }

fn parse_time(word: Str) -> Time { Time.of(parse_number(word)) else fail Rejection.invalid }

fn parse_count(word: Str) -> Count { Count.of(parse_number(word)) else fail Rejection.invalid }

fn parse_timeout(word: Str) -> Duration {
  timeout = Duration.from_ms(parse_number(word))
  if timeout > max_wait { fail Rejection.invalid }
  timeout
}

fn parse_number(word: Str) -> Int { word.parse_digits(10) else fail Rejection.invalid }
