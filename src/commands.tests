import ./protocol
import ./queries

fn respond(edit state: State, line: Str) -> Text {
  match protocol.parse(line) {
    :command(command) => run(edit state, command)
    :query(query) => queries.run(state, query)
  }
}

fn send(edit state: State, line: Str) -> Text {
  respond(edit state, line) catch reason { "ERR {reason.name}" }
}

fn state_after(lines: [Str]) -> State {
  var state = State.new()
  for line in lines { expect send(edit state, line).starts_with("OK") }

  state
}

test "a producer's messages are numbered without gaps, and their times may come in any order" {
  var state = state_after(["JOIN web"])
  expect send(edit state, "SEND db 1 10 x") == "ERR unknown"
  expect send(edit state, "SEND web 2 10 x") == "ERR gap"
  expect send(edit state, "SEND web 1 10 x") == "OK timeline"
  expect send(edit state, "SEND web 2 5 y") == "OK timeline"
  expect send(edit state, "JOIN web") == "OK active 2 0"
}

test "a retry is confirmed again, but a different message can't reuse its number" {
  var state = state_after(["JOIN web", "SEND web 1 10 x"])
  expect send(edit state, "SEND web 1 10 x") == "OK timeline"
  expect send(edit state, "SEND web 1 10 y") == "ERR conflict"
  expect send(edit state, "SEND web 1 11 x") == "ERR conflict"
  expect send(edit state, "JOIN web") == "OK active 1 0"
}

test "the slowest producer holds the timeline back, and a tie names the first by name" {
  var state = State.new()
  expect send(edit state, "BLOCKER") == "OK 0"

  state = state_after(["JOIN web", "JOIN db"])
  expect send(edit state, "BLOCKER") == "OK 0 db 0"
  expect send(edit state, "WATERMARK db 0 50") == "OK active 0 50"
  expect send(edit state, "BLOCKER") == "OK 0 web 0"
  expect send(edit state, "WATERMARK web 0 20") == "OK active 0 20"
  expect send(edit state, "BLOCKER") == "OK 20 web 20"
  expect send(edit state, "WATERMARK web 0 90") == "OK active 0 90"
  expect send(edit state, "BLOCKER") == "OK 50 db 50"
}

test "a promise can't be broken or taken back" {
  var state = state_after(["JOIN web", "JOIN db", "SEND web 1 5 x", "WATERMARK web 1 20"])
  expect send(edit state, "WATERMARK web 1 10") == "OK active 1 20"
  expect send(edit state, "SEND web 2 19 y") == "ERR promise"
  expect send(edit state, "SEND web 2 20 y") == "OK timeline"
  expect send(edit state, "SEND web 1 5 x") == "OK timeline"
}

test "a watermark can't overtake a message that was sent before it" {
  var state = state_after(["JOIN web"])
  expect send(edit state, "WATERMARK db 0 20") == "ERR unknown"
  expect send(edit state, "WATERMARK web 1 20") == "ERR gap"
  expect send(edit state, "SEND web 1 5 x") == "OK timeline"
  expect send(edit state, "WATERMARK web 1 20") == "OK active 1 20"
}

test "producers are listed by name, 1,000 at a time" {
  var state = State.new()
  for name in 1_000..=2_000 { _ = send(edit state, "JOIN {name}") }

  expect send(edit state, "PRODUCERS").starts_with("OK 1000\n1000 active 0 0\n")
  expect send(edit state, "PRODUCERS 1999") == "OK 1\n2000 active 0 0"
}

// Here db is idle with a watermark of 10, and web has taken the timeline to 50.
fn state_with_idle_db() -> State {
  state_after(["JOIN web", "JOIN db", "WATERMARK db 0 10", "WATERMARK web 0 50", "IDLE db"])
}

test "an idle producer holds nothing back, and only RESUME makes it active" {
  var state = state_with_idle_db()
  expect send(edit state, "BLOCKER") == "OK 50 web 50"
  expect send(edit state, "JOIN db") == "OK idle 0 10"
  expect send(edit state, "WATERMARK db 0 20") == "OK idle 0 20"
  expect send(edit state, "RESUME db") == "OK active 0 20"
  expect send(edit state, "IDLE nobody") == "ERR unknown"
}

test "an idle producer's message is late exactly if its time has been published" {
  var state = state_with_idle_db()
  expect send(edit state, "SEND db 1 49 x") == "OK late"
  expect send(edit state, "SEND db 2 50 x") == "OK timeline"
  expect send(edit state, "SEND db 3 9 even before its own watermark") == "OK late"
}

test "a retry gets its first answer, though the timeline has moved on" {
  var state = state_with_idle_db()
  for _ in 0..2 {
    expect send(edit state, "SEND db 1 49 x") == "OK late"
    expect send(edit state, "SEND db 2 50 x") == "OK timeline"
    expect send(edit state, "WATERMARK web 0 90") == "OK active 0 90"
  }

  expect send(edit state, "SEND db 1 49 y") == "ERR conflict"
}

test "a producer that joins or resumes behind the frontier stops it, but doesn't move it back" {
  var state = state_with_idle_db()
  (command, name, watermark) = each(("RESUME", "db", 10), ("JOIN", "new", 0))
  expect send(edit state, "{command} {name}") == "OK active 0 {watermark}"
  expect send(edit state, "WATERMARK web 0 90") == "OK active 0 90"
  expect send(edit state, "BLOCKER") == "OK 50 {name} {watermark}"
  expect send(edit state, "SEND {name} 1 30 x") == "OK late"
  expect send(edit state, "WATERMARK {name} 1 70") == "OK active 1 70"
  expect send(edit state, "BLOCKER") == "OK 70 {name} 70"
}

test "the timeline stands still while every producer is idle" {
  var state = state_with_idle_db()
  expect send(edit state, "IDLE web") == "OK idle 0 50"
  expect send(edit state, "WATERMARK web 0 90") == "OK idle 0 90"
  expect send(edit state, "BLOCKER") == "OK 50"
  expect send(edit state, "SEND web 1 60 x") == "ERR promise"
  expect send(edit state, "RESUME web") == "OK active 0 90"
  expect send(edit state, "BLOCKER") == "OK 90 web 90"
}
