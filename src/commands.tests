import ./helpers { send, top }

fn state_after(lines: [Str]) -> State {
  var state = State.new()
  for line in lines { expect send(edit state, line).starts_with("OK") }

  state
}

test "a producer's messages are numbered without gaps, and their times may come in any order" {
  var state = state_after(["JOIN web"])
  expect send(edit state, "SEND db 1 10 x") == "ERR unknown"
  expect send(edit state, "SEND web 2 10 x") == "ERR gap"
  expect send(edit state, "SEND web 1 10 x") == "OK timeline"
  expect send(edit state, "SEND web 2 5 y") == "OK timeline"
  expect send(edit state, "JOIN web") == "OK active 2 0"
}

test "a retry is confirmed again, but a different message can't reuse its number" {
  var state = state_after(["JOIN web", "SEND web 1 10 x"])
  expect send(edit state, "SEND web 1 10 x") == "OK timeline"
  expect send(edit state, "SEND web 1 10 y") == "ERR conflict"
  expect send(edit state, "SEND web 1 11 x") == "ERR conflict"
  expect send(edit state, "JOIN web") == "OK active 1 0"
}

test "the slowest producer holds the timeline back, and a tie names the first by name" {
  var state = State.new()
  expect send(edit state, "BLOCKER") == "OK 0"

  state = state_after(["JOIN web", "JOIN db"])
  expect send(edit state, "BLOCKER") == "OK 0 db 0"
  expect send(edit state, "WATERMARK db 0 50") == "OK active 0 50"
  expect send(edit state, "BLOCKER") == "OK 0 web 0"
  expect send(edit state, "WATERMARK web 0 20") == "OK active 0 20"
  expect send(edit state, "BLOCKER") == "OK 20 web 20"
  expect send(edit state, "WATERMARK web 0 90") == "OK active 0 90"
  expect send(edit state, "BLOCKER") == "OK 50 db 50"
}

test "a promise can't be broken or taken back" {
  var state = state_after(["JOIN web", "JOIN db", "SEND web 1 5 x", "WATERMARK web 1 20"])
  expect send(edit state, "WATERMARK web 1 10") == "OK active 1 20"
  expect send(edit state, "SEND web 2 19 y") == "ERR promise"
  expect send(edit state, "SEND web 2 20 y") == "OK timeline"
  expect send(edit state, "SEND web 1 5 x") == "OK timeline"
}

test "a watermark can't overtake a message that was sent before it" {
  var state = state_after(["JOIN web"])
  expect send(edit state, "WATERMARK db 0 20") == "ERR unknown"
  expect send(edit state, "WATERMARK web 1 20") == "ERR gap"
  expect send(edit state, "SEND web 1 5 x") == "OK timeline"
  expect send(edit state, "WATERMARK web 1 20") == "OK active 1 20"
}

test "producers are listed by name, 1,000 at a time" {
  var state = State.new()
  for name in 1_000..=2_000 { _ = send(edit state, "JOIN {name}") }

  expect send(edit state, "PRODUCERS").starts_with("OK 1000\n1000 active 0 0\n")
  expect send(edit state, "PRODUCERS 1999") == "OK 1\n2000 active 0 0"
}

// Here db is idle with a watermark of 10, and web has taken the timeline to 50.
fn state_with_idle_db() -> State {
  state_after(["JOIN web", "JOIN db", "WATERMARK db 0 10", "WATERMARK web 0 50", "IDLE db"])
}

test "an idle producer holds nothing back, and only RESUME makes it active" {
  var state = state_with_idle_db()
  expect send(edit state, "BLOCKER") == "OK 50 web 50"
  expect send(edit state, "JOIN db") == "OK idle 0 10"
  expect send(edit state, "WATERMARK db 0 20") == "OK idle 0 20"
  expect send(edit state, "RESUME db") == "OK active 0 20"
  expect send(edit state, "IDLE nobody") == "ERR unknown"
}

test "an idle producer's message is late exactly if its time has been published" {
  var state = state_with_idle_db()
  expect send(edit state, "SEND db 1 49 x") == "OK late"
  expect send(edit state, "SEND db 2 50 x") == "OK timeline"
  expect send(edit state, "SEND db 3 9 even before its own watermark") == "OK late"
}

test "a retry gets its first answer, though the timeline has moved on" {
  var state = state_with_idle_db()
  for _ in 0..2 {
    expect send(edit state, "SEND db 1 49 x") == "OK late"
    expect send(edit state, "SEND db 2 50 x") == "OK timeline"
    expect send(edit state, "WATERMARK web 0 90") == "OK active 0 90"
  }

  expect send(edit state, "SEND db 1 49 y") == "ERR conflict"
}

test "a producer that joins or resumes behind the frontier stops it, but doesn't move it back" {
  var state = state_with_idle_db()
  (command, name, watermark) = each(("RESUME", "db", 10), ("JOIN", "new", 0))
  expect send(edit state, "{command} {name}") == "OK active 0 {watermark}"
  expect send(edit state, "WATERMARK web 0 90") == "OK active 0 90"
  expect send(edit state, "BLOCKER") == "OK 50 {name} {watermark}"
  expect send(edit state, "SEND {name} 1 30 x") == "OK late"
  expect send(edit state, "WATERMARK {name} 1 70") == "OK active 1 70"
  expect send(edit state, "BLOCKER") == "OK 70 {name} 70"
}

test "the timeline stands still while every producer is idle" {
  var state = state_with_idle_db()
  expect send(edit state, "IDLE web") == "OK idle 0 50"
  expect send(edit state, "WATERMARK web 0 90") == "OK idle 0 90"
  expect send(edit state, "BLOCKER") == "OK 50"
  expect send(edit state, "SEND web 1 60 x") == "ERR promise"
  expect send(edit state, "RESUME web") == "OK active 0 90"
  expect send(edit state, "BLOCKER") == "OK 90 web 90"
}

test "the timeline has the messages that are earlier than every watermark" {
  var state = state_after([
    "JOIN web",
    "JOIN db",
    "SEND web 1 30 c",
    "SEND web 2 10 a",
    "WATERMARK web 2 99",
    "SEND db 1 20 b",
  ])
  expect send(edit state, "READ start 9") == "OK 0"
  expect send(edit state, "WATERMARK db 1 30") == "OK active 1 30"
  expect send(edit state, "READ start 9") == "OK 2\n10:web:2 a\n20:db:1 b"
  expect send(edit state, "READ start 1") == "OK 1\n10:web:2 a"
  expect send(edit state, "READ 10:web:2 9") == "OK 1\n20:db:1 b"
  expect send(edit state, "READ 20:db:1 9") == "OK 0"
  expect send(edit state, "READ 30:web:1 9") == "ERR unpublished"
  expect send(edit state, "READ 15:web:1 9") == "ERR unpublished"
}

test "ties go by the bytes of the producer's name and then by sequence, whoever sends first" {
  var state = State.new()
  names = each(["a", "a-1", "B"], ["B", "a-1", "a"], ["a-1", "a", "B"])
  for name in names {
    for line in ["JOIN {name}", "SEND {name} 1 7 z", "SEND {name} 2 7 y"] {
      expect send(edit state, line).starts_with("OK")
    }
  }

  for name in names {
    expect send(edit state, "WATERMARK {name} 2 8") == "OK active 2 8"
  }

  expect send(edit state, "READ start 9")
    == "OK 6\n7:B:1 z\n7:B:2 y\n7:a:1 z\n7:a:2 y\n7:a-1:1 z\n7:a-1:2 y"
}

// The proof of paging stops at how the store compares names, so this tries those that are alike.
test "a consumer reads on from any message in a tie, and holds it all, whatever the names" {
  letters = ["-", ".", "0", "Z", "_", "a", "z"]
  pairs = letters.flat_map(first => letters.map(second => "{first}{second}"))
  names = (letters.map(letter => "{letter}") + pairs + ["a".repeat(63), "a".repeat(64)]).sorted()
  var state = State.new()
  for name in reverse names {
    for line in ["JOIN {name}", "SEND {name} 1 7 x", "SEND {name} 2 7 x"] {
      expect send(edit state, line).starts_with("OK")
    }
  }

  for name in names { _ = send(edit state, "WATERMARK {name} 2 8") }

  var position = "start"
  for next in names.flat_map(name => ["7:{name}:1", "7:{name}:2"]) {
    if position != "start" { expect send(edit state, "TRIM 8") == "OK 7 audit" }
    expect send(edit state, "READ {position} 1") == "OK 1\n{next} x"
    position = next
    expect send(edit state, "COMMIT audit {position}") == "OK"
  }

  expect send(edit state, "READ {position} 1") == "OK 0"
  expect send(edit state, "TRIM 8") == "OK 8"
  expect send(edit state, "HORIZON") == "OK 8 {position}"
  expect send(edit state, "READ {position} 1") == "OK 0"
}

test "the earliest and the latest times can both be published" {
  var state = state_after([
    "JOIN a",
    "SEND a 1 9223372036854775806 last",
    "SEND a 2 0 first",
    "WATERMARK a 2 9223372036854775807",
  ])
  expect send(edit state, "READ start 9223372036854775807")
    == "OK 2\n0:a:2 first\n9223372036854775806:a:1 last"
  expect send(edit state, "READ @{top - 1} 9") == "OK 1\n{top - 1}:a:1 last"
  expect send(edit state, "READ @{top} 9") == "OK 0"
}

test "signing off with an empty timeline leaves every time open to a new producer" {
  var state = state_after(["JOIN a", "WATERMARK a 0 {top}"])
  expect send(edit state, "BLOCKER") == "OK 0 a {top}"
  expect send(edit state, "JOIN b") == "OK active 0 0"
  expect send(edit state, "SEND b 1 0 x") == "OK timeline"
  expect send(edit state, "READ start 10") == "OK 0"
  expect send(edit state, "WATERMARK b 1 {top}") == "OK active 1 {top}"
  expect send(edit state, "READ start 10") == "OK 1\n0:b:1 x"
  expect send(edit state, "BLOCKER") == "OK 1 a {top}"
}

test "a producer that signs off while it's idle publishes the buffer only when it resumes" {
  var state =
    state_after(["JOIN a", "JOIN b", "SEND a 1 40 x", "IDLE a", "IDLE b", "WATERMARK b 0 {top}"])
  expect send(edit state, "BLOCKER") == "OK 0"
  expect send(edit state, "RESUME b") == "OK active 0 {top}"
  expect send(edit state, "BLOCKER") == "OK 41 b {top}"
}

test "every watermark but the highest is trusted, however far ahead it is" {
  var state = state_after(["JOIN a", "WATERMARK a 0 {top - 1}"])
  expect send(edit state, "BLOCKER") == "OK {top - 1} a {top - 1}"
  expect send(edit state, "SEND a 1 {top - 1} x") == "OK timeline"
  expect send(edit state, "WATERMARK a 1 {top}") == "OK active 1 {top}"
  expect send(edit state, "BLOCKER") == "OK {top} a {top}"
  expect send(edit state, "READ start 10") == "OK 1\n{top - 1}:a:1 x"
}

test "once all have signed off, a message's time is trusted too, however far ahead it is" {
  var state =
    state_after(["JOIN b", "SEND b 1 1800000000000000000 x", "WATERMARK b 1 {top}", "JOIN c"])
  expect send(edit state, "SEND c 1 1800000000000 y") == "OK late"
  expect send(edit state, "BLOCKER") == "OK 1800000000000000001 c 0"
}

test "late messages are listed as they arrived, and stay out of the timeline" {
  var state = state_with_idle_db()
  for line in ["SEND db 1 40 x", "SEND db 2 20 y"] { expect send(edit state, line) == "OK late" }

  expect send(edit state, "LATE 0 9") == "OK 2\n1 40:db:1 x\n2 20:db:2 y"
  expect send(edit state, "LATE 0 1") == "OK 1\n1 40:db:1 x"
  expect send(edit state, "LATE 1 9") == "OK 1\n2 20:db:2 y"
  expect send(edit state, "READ start 9") == "OK 0"
}

test "a page of large messages ends early, and the next one has the rest" {
  var state = state_after(["JOIN a"])
  payload = "x".repeat(65_536)
  for number in 1..=5 { _ = send(edit state, "SEND a {number} 1 {payload}") }
  _ = send(edit state, "WATERMARK a 5 2")

  expect send(edit state, "READ start 9").starts_with("OK 4\n")
  expect send(edit state, "READ @1 9") == send(edit state, "READ start 9")
  expect send(edit state, "READ 1:a:4 9") == "OK 1\n1:a:5 {payload}"

  _ = send(edit state, "IDLE a")
  for number in 6..=10 { _ = send(edit state, "SEND a {number} 1 {payload}") }

  expect send(edit state, "LATE 0 9").starts_with("OK 4\n")
  expect send(edit state, "LATE 4 9") == "OK 1\n5 1:a:10 {payload}"
}

test "a page ends at 1,000 lines, and the next one has the rest" {
  var state = state_after(["JOIN a", "JOIN b", "IDLE b"])
  for number in 1..=1_001 { _ = send(edit state, "SEND a {number} 1 x") }
  _ = send(edit state, "WATERMARK a 1001 2")
  for number in 1..=1_001 { _ = send(edit state, "SEND b {number} 1 y") }

  timeline = List.filled_by(1_000, i => "1:a:{i + 1} x").join("\n")
  expect send(edit state, "READ start 1001") == "OK 1000\n{timeline}"
  expect send(edit state, "READ @1 1001") == "OK 1000\n{timeline}"
  expect send(edit state, "READ 1:a:1000 1001") == "OK 1\n1:a:1001 x"

  late = List.filled_by(1_000, i => "{i + 1} 1:b:{i + 1} y").join("\n")
  expect send(edit state, "LATE 0 1001") == "OK 1000\n{late}"
  expect send(edit state, "LATE 1000 1001") == "OK 1\n1001 1:b:1001 y"
}

test "each consumer commits its own position, which is published and only moves forward" {
  var state = state_with_idle_db()
  for line in ["SEND db 1 40 w", "SEND db 2 50 x", "SEND db 3 50 y", "SEND db 4 60 z"] {
    expect send(edit state, line).starts_with("OK")
  }

  expect send(edit state, "WATERMARK web 0 60") == "OK active 0 60"
  expect send(edit state, "POSITION audit") == "OK start"
  for position in ["40:db:1", "60:db:4", "50:web:1"] {
    expect send(edit state, "COMMIT audit {position}") == "ERR unpublished"
  }

  expect send(edit state, "COMMIT audit 50:db:3") == "OK"
  expect send(edit state, "COMMIT audit 50:db:3") == "OK"
  expect send(edit state, "COMMIT audit 50:db:2") == "ERR backward"
  expect send(edit state, "COMMIT billing 50:db:2") == "OK"
  expect send(edit state, "POSITION audit") == "OK 50:db:3"
  expect send(edit state, "POSITION billing") == "OK 50:db:2"
}

test "consumers are listed by name, 1,000 at a time" {
  var state = state_after(["JOIN a", "SEND a 1 10 x", "WATERMARK a 1 20"])
  expect send(edit state, "CONSUMERS") == "OK 0"
  for name in reverse 1_000..2_001 { _ = send(edit state, "COMMIT {name} 10:a:1") }

  expect send(edit state, "CONSUMERS").starts_with("OK 1000\n1000 10:a:1\n1001 10:a:1\n")
  expect send(edit state, "CONSUMERS 1999") == "OK 1\n2000 10:a:1"
  expect send(edit state, "CONSUMERS 2000") == "OK 0"
  expect send(edit state, "CONSUMERS a:b") == "ERR invalid"
}

test "a trim keeps every message at the horizon's own time, and deletes every one just before it" {
  name = each("-", "z".repeat(64))
  time = each(1, top - 1)
  var state = state_after([
    "JOIN {name}",
    "SEND {name} 1 {time} kept",
    "SEND {name} 2 {time - 1} deleted",
    "WATERMARK {name} 2 {top}",
  ])
  expect send(edit state, "TRIM {time}") == "OK {time}"
  expect send(edit state, "HORIZON") == "OK {time} {time - 1}:{name}:2"
  expect send(edit state, "READ {time - 1}:{name}:2 9") == "OK 1\n{time}:{name}:1 kept"

  expect send(edit state, "TRIM {top}") == "OK {time + 1}"
  expect send(edit state, "HORIZON") == "OK {time + 1} {time}:{name}:1"
  expect send(edit state, "READ {time}:{name}:1 9") == "OK 0"
}

test "of several consumers at the earliest position, a trim names the first by name" {
  var state = state_after(["JOIN a", "SEND a 1 7 x", "SEND a 2 7 y", "SEND a 3 8 z"])
  _ = send(edit state, "WATERMARK a 3 9")
  for line in ["COMMIT d 7:a:1", "COMMIT a 7:a:2", "COMMIT c 7:a:1"] { _ = send(edit state, line) }

  expect send(edit state, "TRIM 9") == "OK 7 c"
  expect send(edit state, "HORIZON") == "OK 7 start"
}
