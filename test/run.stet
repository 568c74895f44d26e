// Tries the built server with real sockets and a real disk. Producers upload a backlog at once,
// with the largest names and payloads. It's all published by one IDLE, and replayed after a kill,
// along with a late queue of the idle producer's messages. One client sends as much as it may
// before it reads a reply. The producers sign off, which publishes a backlog from the disk. Last,
// the most consumers that there can be are forgotten, and it's all trimmed just before a kill.
import codec
import exec
import io
import net
import settings
import tasks
import server/listener

const producer_count = 8
const messages_each = 10_000
const batch_size = 500
const consumer_count = 100_000
const noise_count = 1_000
const top = 9_223_372_036_854_775_807

fn name_of(producer: Int) -> Text { producer.zero_pad(64) }

// Each producer sends its latest time first, and every time is a tie between all of them.
fn sequence_at(time: Int) -> Int { messages_each - time }

fn payload_at(time: Int) -> Text {
  if time % 200 == 0 { "x".repeat(64 << 10) } else { "event at {time}" }
}

fn with_client(port: net.Port, work: fn(edit listener.Connection) fails listener.EndReason) {
  socket = net.connect("127.0.0.1", port)
  var client = listener.wrap_outgoing(socket.id(), 60s)
  work(edit client)
}

fn next_line(edit client: listener.Connection) -> Text { client.read_line(1 << 20).utf8_lossy() }

fn check_line(edit client: listener.Connection, expected: Str) {
  line = next_line(edit client)
  if line != expected {
    panic("got {line.first_bytes(200)}, not {expected.first_bytes(200)}")
  }
}

fn check_reply(edit client: listener.Connection, request: Str, expected: Str) {
  client.send("{request}\n")
  check_line(edit client, expected)
}

fn send_all(edit client: listener.Connection, name: Str, expected: Str) {
  var batch = ""
  for time in reverse 0..messages_each {
    batch.add("SEND {name} {sequence_at(time)} {time} {payload_at(time)}\n")
    if time % batch_size == 0 {
      client.send(replace(edit batch, ""))
      for _ in 0..batch_size { check_line(edit client, expected) }
    }
  }
}

fn upload(edit client: listener.Connection, name: Str) {
  check_reply(edit client, "JOIN {name}", "OK active 0 0")
  send_all(edit client, name, "OK timeline")
  promise = "{messages_each} {messages_each}"
  check_reply(edit client, "WATERMARK {name} {promise}", "OK active {promise}")
}

// Asks for a page, and returns how many lines follow.
fn begin_page(edit client: listener.Connection, request: Str) -> Int {
  client.send("{request}\n")
  read_page_size(edit client)
}

fn read_page_size(edit client: listener.Connection) -> Int {
  lines = next_line(edit client).trim_prefix("OK ").to_int() else panic("no page")
  if not 1 <= lines <= 1_000 { panic("a page has {lines} lines") }
  lines
}

fn check_timeline(edit client: listener.Connection) {
  var position = "start", left_in_page = 0
  for time in 0..messages_each {
    for producer in 0..producer_count {
      if left_in_page == 0 {
        left_in_page = begin_page(edit client, "READ {position} 5000")
      }

      position = "{time}:{name_of(producer)}:{sequence_at(time)}"
      check_line(edit client, "{position} {payload_at(time)}")
      left_in_page -= 1
    }
  }

  check_reply(edit client, "READ {position} 1", "OK 0")
}

// Each time begins with the first producer's message, wherever it is in the timeline.
fn check_reads_from_times(edit client: listener.Connection) {
  for time in 0..messages_each by 25 {
    check_reply(edit client, "READ @{time} 1", "OK 1")
    check_line(edit client, "{time}:{name_of(0)}:{sequence_at(time)} {payload_at(time)}")
  }

  check_reply(edit client, "READ @{messages_each} {top}", "OK 0")
}

fn check_late_queue(edit client: listener.Connection) {
  var left_in_page = 0
  for time in reverse 0..messages_each {
    number = sequence_at(time)
    if left_in_page == 0 {
      left_in_page = begin_page(edit client, "LATE {number - 1} 5000")
    }

    check_line(edit client, "{number} {time}:slow:{number} {payload_at(time)}")
    left_in_page -= 1
  }

  check_reply(edit client, "LATE {messages_each} 1", "OK 0")
}

// The pages fill the system's buffers, so the server has to take in the retries while it can't
// send.
fn send_before_reading(edit client: listener.Connection) {
  pages = 100
  reads = "LATE 0 1000\n".repeat(pages)
  retry = "SEND slow {sequence_at(0)} 0 {payload_at(0)}\n"
  retries = ((64 << 20) - reads.size) / retry.size
  client.send(reads + retry.repeat(retries))

  for _ in 0..pages {
    for _ in 0..read_page_size(edit client) { _ = next_line(edit client) }
  }

  for _ in 0..retries { check_line(edit client, "OK late") }
}

// Uploads more of the idle producer's messages, all on time. Its late ones were round 0.
fn send_as_slow(edit client: listener.Connection, round: Int, time_at: fn(Int) -> Int) {
  lines = List.filled_by(messages_each, i => {
    "SEND slow {round * messages_each + i + 1} {time_at(i)} {payload_at(i)}\n"
  })

  check_all(edit client, lines, "OK timeline")
}

fn sign_off_all(edit client: listener.Connection) {
  for producer in 0..producer_count {
    promise = "{messages_each} {top}"
    check_reply(edit client, "WATERMARK {name_of(producer)} {promise}", "OK active {promise}")
  }
}

fn check_signed_off_at(edit client: listener.Connection, frontier: Int) {
  check_reply(edit client, "BLOCKER", "OK {frontier} {name_of(0)} {top}")
}

fn check_all(edit client: listener.Connection, lines: [Text], expected: Str) {
  client.send(lines.join(""))
  for _ in lines { check_line(edit client, expected) }
}

// Publishes the largest payloads, which the store can't compress by more than half.
fn send_noise(edit client: listener.Connection) {
  for number in 3 * messages_each + 1..=3 * messages_each + noise_count {
    payload = codec.hex(Random.bytes(32 << 10))
    check_reply(edit client, "SEND slow {number} {number} {payload}", "OK timeline")
  }
}

fn trim_all(edit client: listener.Connection, frontier: Int) {
  first = "0:{name_of(0)}:{sequence_at(0)}"
  names = List.filled_by(consumer_count, name_of)
  check_all(edit client, names.map(name => "COMMIT {name} start\n"), "OK")
  check_reply(edit client, "COMMIT extra start", "ERR quota")
  check_reply(edit client, "TRIM {top}", "OK 0 {names[0]}")

  check_all(edit client, names.map(name => "COMMIT {name} {first}\n"), "OK")
  check_reply(edit client, "COMMIT extra {first}", "ERR quota")
  check_reply(edit client, "CONSUMERS", "OK 1000")
  for name in names.first_items(1_000) { check_line(edit client, "{name} {first}") }

  check_reply(edit client, "TRIM {top}", "OK 0 {names[0]}")
  check_all(edit client, names.map(name => "FORGET {name}\n"), "OK")
  check_reply(edit client, "TRIM {top}", "OK {frontier}")
}

// This leaves out the space that the store holds in reserve.
fn stored_bytes() -> Int {
  files = io.walk("data", _ => true).filter(entry => not entry.name.ends_with("room"))
  files.sum(entry => entry.stat.size)
}

fn wait_for_folder_to_shrink(limit: Int) {
  for _ in 0..60 {
    // A file may be removed as the folder is walked.
    if (stored_bytes() catch _ { limit }) < limit { return }
    _ = tasks.sleep(1s)
  }

  panic("the trimmed space didn't come back")
}

fn start_server(port: net.Port) -> exec.Child {
  program = Env.get("PROGRAM") else panic("PROGRAM isn't set")
  command = exec.any_program(program, ["--listen", "127.0.0.1:{port}"])
  :started(server) = exec.start(command, exec.Start { output: :pipe, error: :inherit })
    else panic("the server didn't start")
  if Exec.stream(server, :output)?.next() is none { panic("the server didn't start") }
  server
}

fn main() {
  port = settings.port("PORT") else panic("PORT isn't set")
  server = start_server(port)
  with_client(port, client => check_reply(edit client, "JOIN slow", "OK active 0 0"))
  _ = tasks.map_index(producer_count, producer => {
    with_client(port, client => upload(edit client, name_of(producer)))
  })

  with_client(port, client => {
    check_reply(edit client, "BLOCKER", "OK 0 slow 0")
    check_reply(edit client, "READ start 1", "OK 0")
    check_reply(edit client, "IDLE slow", "OK idle 0 0")
    send_all(edit client, "slow", "OK late")
    check_timeline(edit client)
    check_late_queue(edit client)
    send_before_reading(edit client)
    send_as_slow(edit client, 1, i => 2 * messages_each - 1 - i)
  })

  if exec.stop(server, :kill, 10s) is not :killed(_) { panic("the server wasn't killed") }
  restarted = start_server(port)
  with_client(port, client => {
    check_timeline(edit client)
    check_reads_from_times(edit client)
    check_late_queue(edit client)
    sign_off_all(edit client)
    check_signed_off_at(edit client, 2 * messages_each)
    send_as_slow(edit client, 2, i => 2 * messages_each + i)
    check_signed_off_at(edit client, 3 * messages_each)
    send_noise(edit client)
  })

  last = 3 * messages_each + noise_count
  with_client(port, client => trim_all(edit client, last + 1))
  if exec.stop(restarted, :kill, 10s) is not :killed(_) { panic("the server wasn't killed") }
  trimmed = start_server(port)
  wait_for_folder_to_shrink(noise_count * (16 << 10))
  with_client(port, client => {
    check_reply(edit client, "HORIZON", "OK {last + 1} {last}:slow:{last}")
    check_reply(edit client, "READ start 1", "ERR trimmed")
    check_reply(edit client, "READ @{last} 1", "ERR trimmed")
    check_reply(edit client, "READ @{last + 1} 1", "OK 0")
    check_late_queue(edit client)
  })

  if exec.stop(trimmed, :term, 30s) is not :exited(0) { panic("the server didn't stop cleanly") }
}
