// What a full disk refuses, what still works on one, and how the server recovers.
//
// Choose how to fill the disk by what the test is about:
// - `fill_from_outside` is the quickest, and leaves the timeline as it is.
// - `upload_until_refused` stops at the first refusal, while the store may still find more room.
// - `upload_until_nothing_fits` takes that room too, so only the store's reserve is left.
// - `set_disk_fault(:full)` fails every write, even one that uses the reserve or freed space.
import codec
import random
import tasks
import server/scenarios {
  becomes_true, close, kill, main_host, set_disk_fault, start, wait, write_bytes,
}
import ../helpers { top }
import ../model { Story, TimeChoice }
import ./harness { check_exchanges, publish_two, send, with_server }
import ./stories { Restart, check_batches }

with scenarios

// ## Filling the disk

fn set_free_space(bytes: Size) {
  main_host().edit_disk(disk => { disk.free_bytes = bytes })
}

// Has another program take all the free space at once.
fn fill_from_outside() {
  wait(5s)  // The store sets its reserve aside.
  set_free_space(0)
}

// A payload of 60,000 bytes that doesn't compress well.
fn noise(seed: Int) -> Text {
  var rng = random.new(seed)
  codec.hex(List.filled_by(30_000, _ => u8(rng.below(256))))
}

// Sends a's message of that number, which is also its time. Returns false if there's no room.
fn upload_noise(number: Int) -> Bool {
  reply = send("a", "SEND a {number} {number} {noise(number)}")
  if reply == "OK timeline" { return true }
  expect reply == "ERR unavailable"
  close("a")
  false
}

// Has `a` upload from number `first` on, and publish each message. Returns the first number that
// isn't confirmed.
fn upload_until_refused(first: Int) -> Int {
  var number = first
  loop {
    reply = send(
      "filler {first}",
      "SEND a {number} {number} {noise(number)}\nWATERMARK a {number} {number + 1}",
    )
    if not reply.starts_with("OK timeline\nOK") {
      expect reply == "ERR unavailable"
      return number
    }

    number += 1
  }
}

// Has `a` upload from number `first` on, with a watermark after every 20th message. It retries
// until nothing has been accepted for a minute, so it takes whatever room the store frees. Returns
// its count and its watermark.
fn upload_until_nothing_fits(first: Int = 1) -> (Int, Int) {
  var received = first - 1, watermark = 0, last_accepted = Clock.monotonic()
  while Clock.monotonic() - last_accepted < 1m {
    if not upload_noise(received + 1) {
      wait(2s)
      continue
    }

    received += 1
    last_accepted = Clock.monotonic()
    if received % 20 == 0 {
      watermark = received + 1
      expect send("a", "WATERMARK a {received} {watermark}").ends_with(" {received} {watermark}")
    }
  }

  (received, watermark)
}

// ## What a full disk takes, and what it refuses

// The disk fills after the first two batches, which make the timeline, or up to three later.
test "a full disk changes no reply to the requests that need no room" (
  story: Story,
  times: [TimeChoice; 6],
  committed: u8,
  restarts: [Restart?; 3],
  commits: [u8; 3],
  later: u8,
) {
  full_from = 2 + later % 4
  batches = story.with_commits(commits).with_a_consumer(times, committed).exchanges(full_from)
  check_batches(batches, restarts, before_batch: i => if i == full_from { fill_from_outside() })
}

test "a request that needs no room works as the disk fills, beside a SEND that doesn't fit" {
  with_server(() => {
    publish_two()
    expect send("audit", "COMMIT audit 10:a:1") == "OK"
    fill_from_outside()
    (request, expected) = each(
      ("TRIM 30", "OK 20 audit"),
      ("FORGET audit", "OK"),
      ("COMMIT audit 20:a:2", "OK"),
      ("COMMIT audit 20:a:2\nWATERMARK a 2 40", "OK\nOK active 2 40"),
      ("IDLE a", "OK idle 2 30"),
      ("WATERMARK a 2 40", "OK active 2 40"),
      ("JOIN a\nIDLE a\nRESUME a", "OK active 2 30\nOK idle 2 30\nOK active 2 30"),
    )
    replies = simulate(
      only: [],
      () => tasks.all(
        () => send("web", "SEND a 3 40 {"x".repeat(60_000)}"),
        () => send("operator", request),
      ),
    )
    expect replies == ("ERR unavailable", expected)
  })
}

// Sends a request for each name, all in one write.
fn check_for_all(names: [Text], request: fn(Str) -> Text, reply: Str) {
  check_exchanges("operator", names.map(name => (request(name), "{reply}")), may_pause: true)
}

// Some of these make a row or an index larger, and the store takes only so much of that at once.
test "a full disk takes a long pipeline of the requests that need no room" {
  with_server(() => {
    size = each(3, 64)
    names = List.filled_by(700, i => i.zero_pad(size))
    check_for_all(names, name => "JOIN {name}", "OK active 0 0")
    check_for_all(names, name => "IDLE {name}", "OK idle 0 0")
    publish_two()
    longest = "z".repeat(64)
    _ = send("setup", "JOIN {longest}\nSEND {longest} 1 30 x\nIDLE {longest}\nWATERMARK a 2 31")
    first = each("start", "10:a:1")
    check_for_all(names, name => "COMMIT {name} {first}", "OK")

    fill_from_outside()
    check_for_all(names, name => "COMMIT {name} 30:{longest}:1", "OK")
    check_for_all(names, name => "RESUME {name}", "OK active 0 0")
    check_for_all(names, name => "WATERMARK {name} 0 {top}", "OK active 0 {top}")
    check_for_all(names, name => "JOIN {name}", "OK active 0 {top}")
    check_for_all(names, name => "IDLE {name}", "OK idle 0 {top}")
    expect send("web", "SEND a 3 40 x") == "ERR unavailable"
    expect send("operator", "TRIM 31") == "OK 31"
  })
}

test "the requests that need room can't use up the reserve, even behind one that needs none" {
  with_server(() => {
    publish_two()
    fill_from_outside()
    expect send("operator", "IDLE a") == "OK idle 2 30"
    request = each(
      "SEND a 3 40 x",
      "SEND a 3 5 late",
      "JOIN b",
      "COMMIT audit 10:a:1",
      "COMMIT audit start",
    )
    expect send("client", "{each("", "RESUME a\n")}{request}") == "ERR unavailable"
  })
}

// ## Recovering

test "TRIM and FORGET work on a disk that's too full for SEND, and the server recovers" {
  with_server(() => {
    expect send("setup", "JOIN a\nSEND a 1 1 x\nWATERMARK a 1 2\nCOMMIT audit 1:a:1")
      .ends_with("\nOK")
    set_free_space(20 << 20)
    next = upload_until_refused(2)
    expect send("operator", "TRIM {top}") == "OK 2 audit"
    expect send("operator", "FORGET audit") == "OK"
    expect send("operator", "TRIM {next / 3}") == "OK {next / 3}"

    wait(1m)
    expect upload_until_refused(next) > next + 10
  })
}

test "a silent producer's IDLE publishes a backlog that fills the disk, and the server recovers" {
  with_server(() => {
    expect send("setup", "JOIN a\nJOIN b") == "OK active 0 0\nOK active 0 0"
    set_free_space(20 << 20)
    (received, watermark) = upload_until_nothing_fits()
    expect send("operator", "BLOCKER") == "OK 0 b 0"
    expect send("operator", "IDLE b") == "OK idle 0 0"

    kill()
    start([])
    check_exchanges("after", [
      ("BLOCKER", "OK {watermark} a {watermark}"),
      ("READ start 1", "OK 1\n1:a:1 {noise(1)}"),
      ("TRIM {top}", "OK {watermark}"),
    ])
    expect becomes_true(1m, () => upload_noise(received + 1))
  })
}

test "after 20,000 watermarks on a full disk, a producer that comes back publishes the backlog" {
  set_time_limit(120s)
  with_server(() => {
    expect send("setup", "JOIN a\nJOIN b") == "OK active 0 0\nOK active 0 0"
    set_free_space(20 << 20)
    (received, _) = upload_until_nothing_fits()
    for time in received + 1..=received + 20_000 {
      expect send("a", "WATERMARK a {received} {time}") == "OK active {received} {time}"
    }

    check_exchanges("b", [
      ("JOIN b", "OK active 0 0"),
      ("WATERMARK b 0 {received + 1}", "OK active 0 {received + 1}"),
    ])
    for number in 1..=received {
      expect send("audit", "READ @{number} 1") == "OK 1\n{number}:a:{number} {noise(number)}"
    }

    expect send("operator", "TRIM {top}") == "OK {received + 1}"
  })
}

test "RESUME publishes the backlog that an idle producer has filled the disk with" {
  with_server(() => {
    expect send("setup", "JOIN a\nIDLE a") == "OK active 0 0\nOK idle 0 0"
    set_free_space(20 << 20)
    (received, watermark) = upload_until_nothing_fits()
    check_exchanges("operator", [
      ("BLOCKER", "OK 0"),
      ("RESUME a", "OK active {received} {watermark}"),
      ("TRIM {top}", "OK {watermark}"),
    ])
  })
}

test "a slow consumer can commit on a full disk, and so let a trim go on" {
  with_server(() => {
    setup = "JOIN a\nSEND a 1 1 x\nWATERMARK a 1 2\nCOMMIT audit 1:a:1\nTRIM {top}"
    expect send("setup", setup).ends_with("\nOK\nOK 2")
    set_free_space(20 << 20)
    _ = upload_until_nothing_fits(first: 2)
    check_exchanges("audit", [
      ("TRIM {top}", "OK 2 audit"),
      ("COMMIT audit 100:a:100", "OK"),
      ("TRIM {top}", "OK 101 audit"),
      ("READ 100:a:100 1", "OK 1\n101:a:101 {noise(101)}"),
    ])
  })
}

// ## When even the reserve is refused

test "nothing is published by a watermark that couldn't be saved" {
  with_server(() => {
    expect send("web", "JOIN web\nSEND web 1 10 x").ends_with("OK timeline")
    set_disk_fault(:full)
    reply = write_bytes("web", "WATERMARK web 1 20\n", 10s)
    expect reply.bytes() == "ERR unavailable\n"
    expect reply.is_closed()
    expect send("audit", "READ start 9") == "OK 0"

    set_disk_fault(:ok)
    expect send("web-again", "WATERMARK web 1 20") == "OK active 1 20"
    expect send("audit", "READ start 9") == "OK 1\n10:web:1 x"
  })
}

test "TRIM and FORGET wait a moment for the store to free its reserve, but not for ever" {
  with_server(() => {
    publish_two()
    expect send("audit", "COMMIT audit 10:a:1") == "OK"
    (request, expected) = each(("TRIM 30", "OK 20 audit"), ("FORGET audit", "OK"))
    set_disk_fault(:full)
    expect send("operator", request) == "ERR unavailable"

    (reply, _) = tasks.all(
      () => send("operator-again", request),
      () => {
        wait(1500ms)
        set_disk_fault(:ok)
      },
    )
    expect reply == expected
  })
}
