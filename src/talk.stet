// Handles one connection. A write gets its reply only once it's safely on disk, and a read sees
// only what's on disk.
import backoff
import error
import net
import server/listener
import server/rules
import server/store
import ./commands
import ./message { Name, Start, Time }
import ./protocol { Command, Query, Request }
import ./queries
import ./rejection { Rejection }
import ./retention
import ./state { database }
import ./sweeper

const max_batch_commands = 1_000
const max_batch_bytes = 1 << 20
const max_read_ahead = 64 << 20
const shutdown_check_interval = 1s

pub const options: listener.Options = listener.Options {
  idle_timeout: 5m,
  request_read_timeout: 30s,
  shutdown_timeout: 4s,
  files_per_connection: 0,

  // This is enough for the largest page, if its client is slow to read. It leaves out the requests
  // that are read ahead, since the listener takes those in only while memory is plentiful.
  memory_per_connection: 512 << 10,
}

pub fn handle_connection(edit connection: listener.Connection) {
  // The listener reports a client's close to just one wait, and more reads may be queued behind it.
  var has_peer_closed = false
  loop {
    connection.mark_idle()  // A shutdown doesn't wait for a connection that is between requests.
    line = connection.read_line(protocol.max_line_size)
    reply = respond(edit connection, line, edit has_peer_closed) catch e {
      match e {
        // The client may be speaking another protocol, so its later lines mustn't run as commands.
        Rejection(:syntax) => return send_reply(edit connection, "ERR syntax")
        Rejection(reason) => reason.reply()
        listener.EndReason(reason) => fail reason
        error.Error(failure) => {
          Log.line("the store failed: {failure}")
          return send_reply(edit connection, "ERR unavailable")
        }
      }
    }

    send_reply(edit connection, reply)
  }
}

// A client may still be writing requests, and not read until it's done. So this has to go on taking
// them in, or each side would wait for the other.
fn send_reply(edit connection: listener.Connection, reply: Str) {
  connection.send_while_reading("{reply}\n", max_read_ahead)
}

fn respond(edit connection: listener.Connection, line: [u8], edit has_peer_closed: Bool) -> Text {
  match protocol.parse(line) {
    :command(command) => {
      batch = read_batch(edit connection, command, as_command)
      if commands.needs_room(database.state(), batch) {
        sweeper.keep_pace_with(batch, () => save(batch, may_use_reserve: false))
      } else {
        save_even_if_full(batch)
      }
    }
    :trim(time) => retry_while_full(() => trim(time))
    :forget(name) => {
      names = read_batch(edit connection, name, as_forgotten_name)
      retry_while_full(() => forget(names))
    }
    :query(query) => answer(query)
    :waiting_read(start, count, timeout) => {
      wait_for_message(edit connection, start, timeout, edit has_peer_closed)
      answer(:timeline(start, count))
    }
  }
}

fn save(batch: [Command], may_use_reserve: Bool) -> Text {
  database.change(rules.no_caller(), (state, tx) => {
    if may_use_reserve { tx.allow_when_full() }
    commands.run_all(edit state, batch)
  })
}

// On a full disk, the store lets one change add only a few KB, which a dozen RESUMEs can exceed. So
// a batch that's refused is saved in halves, down to a single command if need be.
fn save_even_if_full(batch: [Command]) -> Text {
  if batch.size <= 1 {
    return retry_while_full(() => save(batch, may_use_reserve: true))
  }

  save(batch, may_use_reserve: true) catch e {
    if not is_refused_as_full(e) { fail e }
    half = batch.size / 2

    // allow(may-not-terminate): each half is shorter, so 1,000 commands go ten calls deep.
    "{save_even_if_full(batch[..half])}\n{save_even_if_full(batch[half..])}"
  }
}

fn trim(time: Time) -> Text {
  database.change(rules.no_caller(), (state, tx) => {
    tx.allow_when_full()
    retention.trim(edit state, time)
  })
}

fn forget(names: [Name]) -> Text {
  database.change(rules.no_caller(), (state, tx) => {
    tx.allow_when_full()
    retention.forget_all(edit state, names)
  })
}

// Just after the disk fills, the store may refuse even a removal until it has freed its reserve.
// These attempts span a few seconds.
fn retry_while_full(attempt: fn() -> Text fails error.Error) -> Text {
  backoff.retry(attempt, is_refused_as_full, max_attempts: 7)
}

fn is_refused_as_full(failure: error.Error) -> Bool {
  failure.status == 507 and failure.had_no_effect()
}

fn answer(query: Query) -> Text {
  store.read_state(database.state(), state => queries.run(state, query))
}

// Waits until a read from `start` would show a message. It gives up early if the client hangs up or
// the server is stopping.
fn wait_for_message(
  edit connection: listener.Connection,
  start: Start,
  timeout: Duration,
  edit has_peer_closed: Bool,
) {
  deadline = Clock.monotonic() + timeout
  while Clock.monotonic() < deadline and not has_peer_closed and not listener.is_draining() {
    (frontier, has_message) = store.read_state(
      database.state(),
      state => (state.frontier, not state.read_timeline(start, 1).is_empty()),
    )
    if has_message { return }

    news = database.watch(state => state.frontier > frontier)
    pause = min(deadline - Clock.monotonic(), shutdown_check_interval)
    has_peer_closed = connection.wait_for(news.key, pause, () => news.is_due()) is :peer_closed
  }
}

fn as_command(take request: Request) -> Command? {
  if request is :command(command) { command } else { none }
}

fn as_forgotten_name(take request: Request) -> Name? {
  if request is :forget(name) { name } else { none }
}

// Adds the requests of the same kind that have already arrived behind `first`, so that they share
// one write to the disk. It never waits, and leaves any other kind of line unread.
fn read_batch<T: Owned>(
  edit connection: listener.Connection,
  take first: T,
  as_same_kind: fn(take Request) -> T?,
) -> List<T> {
  var batch: List<T> = [first], size = 0
  while batch.size < max_batch_commands and size < max_batch_bytes {
    end = connection.buffered().find('\n') else break
    if end > protocol.max_line_size { break }
    line = connection.buffered()[..end]
    request = protocol.parse(line.strip_suffix("\r") else line) catch _ { break }
    batch.push(as_same_kind(request) else break)
    connection.skip(end + 1)
    size += end + 1
  }

  batch
}

// The listener calls this whenever a connection ends, unless handle_connection returned normally.
pub fn send_goodbye(socket: net.Conn, reason: listener.EndReason) {
  match reason {
    :full => _ = Net.write(socket, "ERR unavailable\n")
    :too_long => _ = Net.write(socket, "ERR too_long\n")
    :draining | :idle | :stopped(_) | :closed | :aborted => {}
  }
}
