// README.md's example, how the server stops, and what it has when it starts again. These tests are
// scenes, as scenes/harness.tests explains, and that folder has a file for each other subject.
import tasks
import server/scenarios { checkpoint, power_loss, send_sigterm, start }
import ./scenes/harness { check_exchanges, send, with_server }

with scenarios

test "two producers' messages are merged, as in README.md's example" {
  with_server(() => {
    check_exchanges("client", [
      ("JOIN web", "OK active 0 0"),
      ("JOIN db", "OK active 0 0"),
      ("SEND web 1 100 ann logs in", "OK timeline"),
      ("WATERMARK web 1 200", "OK active 1 200"),
      ("BLOCKER", "OK 0 db 0"),
      ("SEND db 1 90 ann is added", "OK timeline"),
      ("WATERMARK db 1 150", "OK active 1 150"),
      ("READ start 10", "OK 2\n90:db:1 ann is added\n100:web:1 ann logs in"),
    ])
  })
}

test "a shutdown doesn't wait for a silent client" {
  with_server(() => {
    expect send("a", "JOIN web") == "OK active 0 0"
    since = checkpoint()
    send_sigterm()
    expect since.exit_codes() == [0]
    elapsed_ms = checkpoint().at - since.at
    expect elapsed_ms < 1000
  })
}

test "after a power failure, JOIN tells a producer where it left off" {
  with_server(() => {
    expect send("before", "JOIN web") == "OK active 0 0"
    expect send("before", "JOIN w:b") == "ERR invalid"
    expect send("before", "SEND web 1 10 login") == "OK timeline"

    power_loss()
    start([])
    expect send("after", "JOIN web") == "OK active 1 0"
    expect send("after", "SEND web 1 10 login") == "OK timeline"
    expect send("after", "SEND web 1 10 logout") == "ERR conflict"
  })
}

// This runs many times, with a crash, a power loss, a full disk or a failed sync at each write.
test "whatever fails, what was confirmed or read is kept, and a retry stores nothing twice" {
  with_server(() => {
    expect send("setup", "JOIN db\nJOIN web") == "OK active 0 0\nOK active 0 0"
    upload = "SEND web 1 20 y\nSEND web 2 10 x\nWATERMARK web 2 30\nIDLE db"
    follow_up = "SEND db 1 15 z\nCOMMIT audit 10:web:2"
    confirmation = "OK timeline\nOK timeline\nOK active 2 30\nOK idle"
    (timeline, late) = ("OK 2\n10:web:2 x\n20:web:1 y", "OK 1\n1 15:db:1 z")

    (was_published, last_replies) = simulate(() => {
      (reply, seen) = tasks.all(() => send("web", upload), () => send("audit", "READ start 9 1000"))
      is_published = reply.starts_with(confirmation) or seen == timeline
      (is_published, if is_published { send("db", follow_up) } else { "" })
    })

    if was_published { expect send("check", "READ start 9") == timeline }
    if last_replies.starts_with("OK late") { expect send("check", "LATE 0 9") == late }
    if last_replies.ends_with("\nOK") { expect send("check", "POSITION audit") == "OK 10:web:2" }

    expect send("retry", upload).starts_with(confirmation)
    expect send("retry", follow_up) == "OK late\nOK"
    power_loss()
    start([])
    expect send("replay", "READ start 9") == timeline
    expect send("replay", "LATE 0 9") == late
    expect send("replay", "POSITION audit") == "OK 10:web:2"
    expect send("replay", "BLOCKER") == "OK 30 web 30"
  })
}
