// Takes the built server through a timeline's whole life, with real sockets, a real disk, and the
// largest names and payloads. `main` lists the stages, and each needs those before it.
import codec
import io
import tasks
import ./harness {
  Client, check_line, check_pipeline, check_reply, kill_and_restart, next_line, start_server,
  stop_cleanly, with_client,
}

const producer_count = 8  // These are the fast ones, and there's one more that's named "slow".
const consumer_count = 100_000
const top = 9_223_372_036_854_775_807

fn main() {
  var server = start_server()
  upload_a_backlog_from_all_at_once()
  with_client(client => {
    publish_the_backlog_with_one_idle(edit client)
    upload(edit client, "slow", backlog, "OK late")
    check_timeline(edit client)
    check_late_queue(edit client)
    send_the_most_allowed_before_reading(edit client)
    upload(edit client, "slow", buffered, "OK timeline")
  })

  server = kill_and_restart(server)
  with_client(client => {
    check_timeline(edit client)
    check_reads_from_times(edit client)
    check_late_queue(edit client)
    publish_the_buffer_by_signing_off(edit client)
    publish_with_nobody_to_wait_for(edit client)
  })

  with_client(client => {
    hold_a_trim_back_with_the_most_consumers(edit client)
    forget_the_consumers_and_trim_it_all(edit client)
  })

  server = kill_and_restart(server)
  wait_for_the_space_to_come_back()
  with_client(client => {
    check_that_the_timeline_is_gone(edit client)
    check_late_queue(edit client)
  })

  stop_cleanly(server)
}

// ## The messages

// A producer's messages for each time from `start` up to `end`, sent `batch_size` at a time. Each
// round begins where the last one ended, so its sequence numbers follow `start` too.
data Round { start: Int, end: Int, batch_size: Int, is_latest_first: Bool = false }

// Every producer sends this, so each time is a tie. The slow one's are all late.
const backlog = Round { start: 0, end: 10_000, batch_size: 500, is_latest_first: true }

// The slow producer alone sends the rest. This one waits in the buffer until the others sign off.
const buffered = Round {
  start: backlog.end,
  end: 20_000,
  batch_size: 10_000,
  is_latest_first: true,
}

// These are published as they arrive. The last takes so much disk that a trim has to free some.
const live = Round { start: buffered.end, end: 30_000, batch_size: 10_000 }
const noise = Round { start: live.end, end: 31_000, batch_size: 1 }

fn Round.size(self) -> Int { @end - @start }

fn Round.sequence_at(self, time: Int) -> Int {
  if @is_latest_first { @start + @end - time } else { time + 1 }
}

fn Round.times_as_sent(self) -> List<Int> {
  List.filled_by(@size(), i => if @is_latest_first { @end - 1 - i } else { @start + i })
}

fn Round.position_at(self, time: Int, producer: Str) -> Text {
  "{time}:{producer}:{@sequence_at(time)}"
}

fn Round.request_at(self, time: Int, producer: Str) -> Text {
  "SEND {producer} {@sequence_at(time)} {time} {payload_at(time)}"
}

// The store can't compress the noise by more than half.
fn payload_at(time: Int) -> Text {
  if time >= noise.start { return codec.hex(Random.bytes(32 << 10)) }
  if time % 200 == 0 { "x".repeat(64 << 10) } else { "event at {time}" }
}

fn producer_name(number: Int) -> Text { number.zero_pad(64) }

fn consumer_names() -> List<Text> { List.filled_by(consumer_count, i => i.zero_pad(64)) }

fn upload(edit client: Client, producer: Str, round: Round, expected: Str) {
  for times in round.times_as_sent().chunks(round.batch_size) {
    check_pipeline(edit client, times.map(time => round.request_at(time, producer)), expected)
  }
}

// ## Publishing

// The slow producer only joins, and so holds it all back.
fn upload_a_backlog_from_all_at_once() {
  with_client(client => check_reply(edit client, "JOIN slow", "OK active 0 0"))
  _ = tasks.map_index(producer_count, producer => with_client(client => {
    name = producer_name(producer)
    check_reply(edit client, "JOIN {name}", "OK active 0 0")
    upload(edit client, name, backlog, "OK timeline")
    promise_after_the_backlog(edit client, name, backlog.end)
  }))
}

fn promise_after_the_backlog(edit client: Client, producer: Str, watermark: Int) {
  promise = "{backlog.size()} {watermark}"
  check_reply(edit client, "WATERMARK {producer} {promise}", "OK active {promise}")
}

fn publish_the_backlog_with_one_idle(edit client: Client) {
  check_reply(edit client, "BLOCKER", "OK 0 slow 0")
  check_reply(edit client, "READ start 1", "OK 0")
  check_reply(edit client, "IDLE slow", "OK idle 0 0")
}

fn publish_the_buffer_by_signing_off(edit client: Client) {
  for producer in 0..producer_count {
    promise_after_the_backlog(edit client, producer_name(producer), top)
  }

  check_reply(edit client, "BLOCKER", "OK {buffered.end} {producer_name(0)} {top}")
}

fn publish_with_nobody_to_wait_for(edit client: Client) {
  upload(edit client, "slow", live, "OK timeline")
  check_reply(edit client, "BLOCKER", "OK {live.end} {producer_name(0)} {top}")
  upload(edit client, "slow", noise, "OK timeline")
}

// ## Reading

// Asks for a page, and returns how many lines follow.
fn begin_page(edit client: Client, request: Str) -> Int {
  client.send("{request}\n")
  read_page_size(edit client)
}

fn read_page_size(edit client: Client) -> Int {
  lines = next_line(edit client).trim_prefix("OK ").to_int() else panic("no page")
  if not 1 <= lines <= 1_000 { panic("a page has {lines} lines") }
  lines
}

// It has the fast producers' backlogs, and nothing else yet.
fn check_timeline(edit client: Client) {
  var position = "start", left_in_page = 0
  for time in backlog.start..backlog.end {
    for producer in 0..producer_count {
      if left_in_page == 0 {
        left_in_page = begin_page(edit client, "READ {position} 5000")
      }

      position = backlog.position_at(time, producer_name(producer))
      check_line(edit client, "{position} {payload_at(time)}")
      left_in_page -= 1
    }
  }

  check_reply(edit client, "READ {position} 1", "OK 0")
}

// Each time begins with the first producer's message, wherever it is in the timeline.
fn check_reads_from_times(edit client: Client) {
  for time in backlog.start..backlog.end by 25 {
    check_reply(edit client, "READ @{time} 1", "OK 1")
    check_line(edit client, "{backlog.position_at(time, producer_name(0))} {payload_at(time)}")
  }

  check_reply(edit client, "READ @{backlog.end} {top}", "OK 0")
}

// It has the slow producer's backlog, in the order that it was sent.
fn check_late_queue(edit client: Client) {
  var left_in_page = 0
  for read_so_far, time in backlog.times_as_sent() {
    if left_in_page == 0 {
      left_in_page = begin_page(edit client, "LATE {read_so_far} 5000")
    }

    position = backlog.position_at(time, "slow")
    check_line(edit client, "{read_so_far + 1} {position} {payload_at(time)}")
    left_in_page -= 1
  }

  check_reply(edit client, "LATE {backlog.size()} 1", "OK 0")
}

// The pages fill the system's buffers, so the server has to take in the retries while it can't
// send.
fn send_the_most_allowed_before_reading(edit client: Client) {
  pages = 100
  reads = "LATE 0 1000\n".repeat(pages)
  retry = "{backlog.request_at(0, "slow")}\n"
  retries = ((64 << 20) - reads.size) / retry.size
  client.send(reads + retry.repeat(retries))

  for _ in 0..pages {
    for _ in 0..read_page_size(edit client) { _ = next_line(edit client) }
  }

  for _ in 0..retries { check_line(edit client, "OK late") }
}

// ## Trimming

// They all commit the start, and then the first message, which is tied with others at time 0.
fn hold_a_trim_back_with_the_most_consumers(edit client: Client) {
  names = consumer_names()
  for place in ["start", backlog.position_at(0, producer_name(0))] {
    check_pipeline(edit client, names.map(name => "COMMIT {name} {place}"), "OK")
    check_reply(edit client, "COMMIT extra {place}", "ERR quota")
    check_reply(edit client, "CONSUMERS", "OK 1000")
    for name in names.first_items(1_000) { check_line(edit client, "{name} {place}") }

    check_reply(edit client, "TRIM {top}", "OK 0 {names[0]}")
  }
}

fn forget_the_consumers_and_trim_it_all(edit client: Client) {
  check_pipeline(edit client, consumer_names().map(name => "FORGET {name}"), "OK")
  check_reply(edit client, "TRIM {top}", "OK {noise.end}")
}

// This leaves out the space that the store holds in reserve.
fn stored_bytes() -> Int {
  files = io.walk("data", _ => true).filter(entry => not entry.name.ends_with("room"))
  files.sum(entry => entry.stat.size)
}

fn wait_for_the_space_to_come_back() {
  limit = noise.size() * (16 << 10)  // This is half of the least that the noise could take.
  for _ in 0..60 {
    // A file may be removed as the folder is walked.
    if (stored_bytes() catch _ { limit }) < limit { return }
    _ = tasks.sleep(1s)
  }

  panic("the trimmed space didn't come back")
}

fn check_that_the_timeline_is_gone(edit client: Client) {
  last = noise.end - 1
  check_reply(edit client, "HORIZON", "OK {noise.end} {noise.position_at(last, "slow")}")
  check_reply(edit client, "READ start 1", "ERR trimmed")
  check_reply(edit client, "READ @{last} 1", "ERR trimmed")
  check_reply(edit client, "READ @{noise.end} 1", "OK 0")
}
