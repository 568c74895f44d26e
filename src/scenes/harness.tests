// What the scenes share. A scene is a test that runs the real main on a simulated network, disk and
// clock, and talks to it on connections that have names and stay open.
import server/scenarios { write_bytes, write_bytes_until }
import ../main

pub fn with_server(scene: fn()) {
  scenarios.run(main.main, settings: ["--listen", "127.0.0.1:8090"], scene)
}

// Returns the replies to the lines, or "" if none came.
pub fn send(connection: Str, lines: Str) -> Text {
  write_bytes(connection, "{lines}\n", 10s).bytes().utf8_lossy().trim_end()
}

// Returns what arrives within a tenth of a second.
pub fn receive(connection: Str) -> Text { write_bytes(connection, "", 100ms).bytes().utf8_lossy() }

pub fn is_closed(connection: Str) -> Bool { write_bytes(connection, "", 100ms).is_closed() }

// Sends the requests in one write, and expects exactly the replies that they're paired with. Those
// have to come together, unless they `may_pause`, as they do while the store frees its reserve.
pub fn check_exchanges(
  connection: Str,
  exchanges: [(Text, Text)],
  line_end: Str = "\n",
  may_pause: Bool = false,
) {
  requests = exchanges.map(((request, _)) => "{request}{line_end}").join("")
  expected = exchanges.map(((_, reply)) => "{reply}\n").join("")
  replies = if may_pause {
    write_bytes_until(connection, requests, 10s, got => got.bytes().size >= expected.size)
  } else {
    write_bytes(connection, requests, 10s)
  }

  expect replies.bytes().utf8_lossy() == expected
}

// Publishes messages at the times 10 and 20, and takes the frontier to 30.
pub fn publish_two() {
  upload = "JOIN a\nSEND a 1 10 first payload\nSEND a 2 20 second payload\nWATERMARK a 2 30"
  expect send("setup", upload).ends_with("OK active 2 30")
}

// Publishes 10:a:1 p, 20:a:2 q, 20:b:1 r and 30:a:3 s, and takes the frontier to 50. That leaves
// 60:b:2 t in the buffer.
pub fn publish_with_a_tie() {
  upload = [
    "JOIN a\nJOIN b",
    "SEND b 1 20 r\nSEND a 1 10 p\nSEND a 2 20 q\nSEND a 3 30 s\nSEND b 2 60 t",
    "WATERMARK a 3 50\nWATERMARK b 2 50",
  ]
  expect send("setup", upload.join("\n")).count("OK") == 9
}
