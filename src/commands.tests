import ./protocol
import ./queries

fn respond(edit state: State, line: Str) -> Text {
  match protocol.parse(line) {
    :command(command) => run(edit state, command)
    :query(query) => queries.run(state, query)
  }
}

fn send(edit state: State, line: Str) -> Text {
  respond(edit state, line) catch reason { "ERR {reason.name}" }
}

fn state_after(lines: [Str]) -> State {
  var state = State.new()
  for line in lines { expect send(edit state, line).starts_with("OK") }

  state
}

test "a producer's messages are numbered without gaps, and their times may come in any order" {
  var state = state_after(["JOIN web"])
  expect send(edit state, "SEND db 1 10 x") == "ERR unknown"
  expect send(edit state, "SEND web 2 10 x") == "ERR gap"
  expect send(edit state, "SEND web 1 10 x") == "OK timeline"
  expect send(edit state, "SEND web 2 5 y") == "OK timeline"
  expect send(edit state, "JOIN web") == "OK active 2 0"
}

test "a retry is confirmed again, but a different message can't reuse its number" {
  var state = state_after(["JOIN web", "SEND web 1 10 x"])
  expect send(edit state, "SEND web 1 10 x") == "OK timeline"
  expect send(edit state, "SEND web 1 10 y") == "ERR conflict"
  expect send(edit state, "SEND web 1 11 x") == "ERR conflict"
  expect send(edit state, "JOIN web") == "OK active 1 0"
}

test "the slowest producer holds the timeline back, and a tie names the first by name" {
  var state = State.new()
  expect send(edit state, "BLOCKER") == "OK 0"

  state = state_after(["JOIN web", "JOIN db"])
  expect send(edit state, "BLOCKER") == "OK 0 db 0"
  expect send(edit state, "WATERMARK db 0 50") == "OK active 0 50"
  expect send(edit state, "BLOCKER") == "OK 0 web 0"
  expect send(edit state, "WATERMARK web 0 20") == "OK active 0 20"
  expect send(edit state, "BLOCKER") == "OK 20 web 20"
  expect send(edit state, "WATERMARK web 0 90") == "OK active 0 90"
  expect send(edit state, "BLOCKER") == "OK 50 db 50"
}

test "a promise can't be broken or taken back" {
  var state = state_after(["JOIN web", "JOIN db", "SEND web 1 5 x", "WATERMARK web 1 20"])
  expect send(edit state, "WATERMARK web 1 10") == "OK active 1 20"
  expect send(edit state, "SEND web 2 19 y") == "ERR promise"
  expect send(edit state, "SEND web 2 20 y") == "OK timeline"
  expect send(edit state, "SEND web 1 5 x") == "OK timeline"
}

test "a watermark can't overtake a message that was sent before it" {
  var state = state_after(["JOIN web"])
  expect send(edit state, "WATERMARK db 0 20") == "ERR unknown"
  expect send(edit state, "WATERMARK web 1 20") == "ERR gap"
  expect send(edit state, "SEND web 1 5 x") == "OK timeline"
  expect send(edit state, "WATERMARK web 1 20") == "OK active 1 20"
}

test "producers are listed by name, 1,000 at a time" {
  var state = State.new()
  for name in 1_000..=2_000 { _ = send(edit state, "JOIN {name}") }

  expect send(edit state, "PRODUCERS").starts_with("OK 1000\n1000 active 0 0\n")
  expect send(edit state, "PRODUCERS 1999") == "OK 1\n2000 active 0 0"
}
