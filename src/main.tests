// These tests run the real main on a simulated network, disk and clock.
import server/scenarios { checkpoint, power_loss, send_sigterm, start, write_bytes }

with scenarios

fn with_server(scenario: fn()) {
  scenarios.run(main, settings: ["--listen", "127.0.0.1:8090"], scenario)
}

// Sends lines on the named connection, which stays open. Returns the replies, or "" if none came.
fn send(connection: Str, lines: Str) -> Text {
  write_bytes(connection, "{lines}\n", 10s).bytes().utf8_lossy().trim_end()
}

test "after a power failure, JOIN tells a producer where it left off" {
  with_server(() => {
    expect send("before", "JOIN web") == "OK active 0 0"
    expect send("before", "JOIN w:b") == "ERR invalid"
    expect send("before", "SEND web 1 10 login") == "OK timeline"

    power_loss()
    start([])
    expect send("after", "JOIN web") == "OK active 1 0"
    expect send("after", "SEND web 1 10 login") == "OK timeline"
    expect send("after", "SEND web 1 10 logout") == "ERR conflict"
  })
}

test "a line that isn't a command closes the connection" {
  with_server(() => {
    reply = write_bytes("stranger", "HELLO\nJOIN web\n", 1s)
    expect reply.bytes() == "ERR syntax\n"
    expect reply.is_closed()
  })
}

test "a shutdown doesn't wait for a silent client" {
  with_server(() => {
    expect send("a", "JOIN web") == "OK active 0 0"
    since = checkpoint()
    send_sigterm()
    expect since.exit_codes() == [0]
    elapsed_ms = checkpoint().at - since.at
    expect elapsed_ms < 1000
  })
}
