import ./protocol

fn send(edit state: State, line: Str) -> Text {
  run(edit state, protocol.parse(line)) catch reason { "ERR {reason.name}" }
}

fn state_after(lines: [Str]) -> State {
  var state = State.new()
  for line in lines { expect send(edit state, line).starts_with("OK") }

  state
}

test "a producer's messages are numbered without gaps, and their times may come in any order" {
  var state = state_after(["JOIN web"])
  expect send(edit state, "SEND db 1 10 x") == "ERR unknown"
  expect send(edit state, "SEND web 2 10 x") == "ERR gap"
  expect send(edit state, "SEND web 1 10 x") == "OK timeline"
  expect send(edit state, "SEND web 2 5 y") == "OK timeline"
  expect send(edit state, "JOIN web") == "OK active 2 0"
}

test "a retry is confirmed again, but a different message can't reuse its number" {
  var state = state_after(["JOIN web", "SEND web 1 10 x"])
  expect send(edit state, "SEND web 1 10 x") == "OK timeline"
  expect send(edit state, "SEND web 1 10 y") == "ERR conflict"
  expect send(edit state, "SEND web 1 11 x") == "ERR conflict"
  expect send(edit state, "JOIN web") == "OK active 1 0"
}
