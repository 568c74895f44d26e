// What's published and what's late, when producers sign off or act at the same time.
import tasks
import server/scenarios { kill, start }
import ../helpers { top }
import ./harness { receive, send, with_server }

with scenarios

// ## Signing off

test "the timeline goes on after an outage, though the only other producer had signed off" {
  with_server(() => {
    expect send("import", "JOIN import\nJOIN web") == "OK active 0 0\nOK active 0 0"
    expect send("import", "SEND import 1 100 old") == "OK timeline"
    expect send("import", "WATERMARK import 1 {top}") == "OK active 1 {top}"
    expect send("web", "SEND web 1 120 login") == "OK timeline"
    expect send("web", "WATERMARK web 1 110") == "OK active 1 110"
    expect send("web", "BLOCKER") == "OK 110 web 110"
    expect send("operator", "IDLE web") == "OK idle 1 110"
    expect send("operator", "READ start 10") == "OK 2\n100:import:1 old\n120:web:1 login"
    expect send("operator", "BLOCKER") == "OK 121 import {top}"

    kill()
    start([])
    expect send("after", "BLOCKER") == "OK 121 import {top}"
    expect send("after", "RESUME web") == "OK active 1 110"
    expect send("after", "SEND web 2 500 logout") == "OK timeline"
    expect send("after", "READ 120:web:1 10") == "OK 0"
    expect send("after", "WATERMARK web 2 600") == "OK active 2 600"
    expect send("after", "READ 120:web:1 10") == "OK 1\n500:web:2 logout"
    expect send("after", "BLOCKER") == "OK 600 web 600"

    // With nobody to wait for, each message is published before the batch's next one is judged.
    expect send("after", "IDLE web\nBLOCKER") == "OK idle 2 600\nOK 600 import {top}"
    expect send("audit", "READ 500:web:2 10 60000") == ""
    batch = "SEND web 3 700 x\nSEND web 4 700 y\nSEND web 3 700 x\nSEND import 2 800 z"
    expect send("after", batch) == "OK timeline\nOK late\nOK timeline\nERR promise"
    expect receive("audit") == "OK 1\n700:web:3 x\n"
    expect send("after", "BLOCKER") == "OK 701 import {top}"
  })
}

test "when all have signed off, one of two messages that race for a time is published at once" {
  with_server(() => {
    setup = "JOIN import\nWATERMARK import 0 {top}\nJOIN a\nJOIN b\nIDLE a\nIDLE b\nBLOCKER"
    expect send("operator", setup).ends_with("OK 0 import {top}")
    names = ["a", "b"]
    replies = simulate(only: [], () => tasks.map(names, name => send(name, "SEND {name} 1 7 x")))
    expect replies.sorted() == ["OK late", "OK timeline"]

    (first, second) = if replies[0] == "OK timeline" { ("a", "b") } else { ("b", "a") }
    expect send("audit", "READ start 9") == "OK 1\n7:{first}:1 x"
    expect send("audit", "LATE 0 9") == "OK 1\n1 7:{second}:1 x"
    expect send("audit", "BLOCKER") == "OK 8 import {top}"
  })
}

// ## Races

test "producers that send at once get the same timeline in every order" {
  with_server(() => {
    names = ["c", "a", "b"]
    for name in names { expect send(name, "JOIN {name}") == "OK active 0 0" }

    _ = simulate(
      only: [],
      () => tasks.map(names, name => send(name, "SEND {name} 1 7 x\nWATERMARK {name} 1 8")),
    )
    expect send("audit", "READ start 9") == "OK 3\n7:a:1 x\n7:b:1 x\n7:c:1 x"
  })
}

test "a message that races its producer's IDLE is either published or late, as its reply says" {
  with_server(() => {
    expect send("web", "JOIN db\nJOIN web\nSEND web 1 20 y\nWATERMARK web 1 30").ends_with("1 30")
    (reply, seen) = simulate(
      only: [],
      () => tasks.all(
        () => send("db", "SEND db 1 10 x"),
        () => send("operator", "IDLE db\nREAD start 9"),
      ),
    )

    (timeline, late) = (send("audit", "READ start 9"), send("audit", "LATE 0 9"))
    expect seen.ends_with(timeline)
    if reply == "OK late" {
      expect timeline == "OK 1\n20:web:1 y" and late == "OK 1\n1 10:db:1 x"
    } else {
      expect reply == "OK timeline"
      expect timeline == "OK 2\n10:db:1 x\n20:web:1 y" and late == "OK 0"
    }
  })
}

test "when two connections use one sequence number at once, only one message is confirmed" {
  with_server(() => {
    expect send("web", "JOIN web") == "OK active 0 0"
    replies = simulate(only: [], () => tasks.map_index(2, i => send("web-{i}", "SEND web 1 {i} x")))
    expect replies.sorted() == ["ERR conflict", "OK timeline"]
  })
}
