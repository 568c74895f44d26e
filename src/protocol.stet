// Parses a line into a request. README.md describes the protocol.
import ./message { Name }
import ./rejection { Rejection }

pub type Command = | join(producer: Name)

pub fn parse(line: [u8]) -> Command {
  text = line.utf8() else fail Rejection.syntax
  match text.split(' ').list()[..] {
    ["JOIN", name] => :join(parse_name(name))
    else => fail Rejection.syntax
  }
}

fn parse_name(word: Str) -> Name { Name.of(word) else fail Rejection.invalid }
