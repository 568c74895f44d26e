// Handles one connection. A write gets its reply only once it's safely on disk, and a read sees
// only what's on disk.
import error
import net
import server/listener
import server/store
import ./message { Name }
import ./place { ReadFrom }
import ./protocol { Command, Query, Request }
import ./queries
import ./rejection { Rejection }
import ./saving
import ./state { database }

const max_batch_commands = 1_000
const max_batch_bytes = 1 << 20
const max_read_ahead = 64 << 20
const shutdown_check_interval = 1s

pub const options: listener.Options = listener.Options {
  idle_timeout: 5m,
  request_read_timeout: 30s,
  shutdown_timeout: 4s,
  files_per_connection: 0,

  // This is enough for the largest page, if its client is slow to read. It leaves out the requests
  // that are read ahead, since the listener takes those in only while memory is plentiful.
  memory_per_connection: 512 << 10,
}

pub fn handle_connection(edit connection: listener.Connection) {
  // The listener reports a client's close to just one wait, and more reads may be queued behind it.
  var has_peer_closed = false
  loop {
    connection.mark_idle()  // A shutdown doesn't wait for a connection that is between requests.
    line = connection.read_line(protocol.max_line_size)
    reply = respond(edit connection, line, edit has_peer_closed) catch e {
      match e {
        // The client may be speaking another protocol, so its later lines mustn't run as commands.
        Rejection(:syntax) => return send_reply(edit connection, "ERR syntax")
        Rejection(reason) => reason.reply()
        listener.EndReason(reason) => fail reason
        error.Error(failure) => {
          Log.line("the store failed: {failure}")
          return send_reply(edit connection, "ERR unavailable")
        }
      }
    }

    send_reply(edit connection, reply)
  }
}

// A client may still be writing requests, and not read until it's done. So this has to go on taking
// them in, or each side would wait for the other.
fn send_reply(edit connection: listener.Connection, reply: Str) {
  connection.send_while_reading("{reply}\n", max_read_ahead)
}

fn respond(edit connection: listener.Connection, line: [u8], edit has_peer_closed: Bool) -> Text {
  match protocol.parse(line) {
    :command(command) => saving.run_commands(read_batch(edit connection, command, as_command))
    :trim(time) => saving.trim(time)
    :forget(name) => saving.forget(read_batch(edit connection, name, as_forgotten_name))
    :query(query) => answer(query)
    :waiting_read(from, count, timeout) => {
      wait_for_message(edit connection, from, timeout, edit has_peer_closed)
      answer(:timeline(from, count))
    }
  }
}

fn answer(query: Query) -> Text {
  store.read_state(database.state(), state => queries.run(state, query))
}

// Waits until the read would show a message. It gives up early if the client hangs up or the server
// is stopping.
fn wait_for_message(
  edit connection: listener.Connection,
  from: ReadFrom,
  timeout: Duration,
  edit has_peer_closed: Bool,
) {
  deadline = Clock.monotonic() + timeout
  while Clock.monotonic() < deadline and not has_peer_closed and not listener.is_draining() {
    (frontier, has_message) = store.read_state(
      database.state(),
      state => (state.frontier, not state.read_timeline(from, 1).is_empty()),
    )
    if has_message { return }

    news = database.watch(state => state.frontier > frontier)
    pause = min(deadline - Clock.monotonic(), shutdown_check_interval)
    has_peer_closed = connection.wait_for(news.key, pause, () => news.is_due()) is :peer_closed
  }
}

fn as_command(take request: Request) -> Command? {
  if request is :command(command) { command } else { none }
}

fn as_forgotten_name(take request: Request) -> Name? {
  if request is :forget(name) { name } else { none }
}

// Adds the requests of the same kind that have already arrived behind `first`, so that they share
// one write to the disk. It never waits, and leaves any other kind of line unread.
fn read_batch<T: Owned>(
  edit connection: listener.Connection,
  take first: T,
  as_same_kind: fn(take Request) -> T?,
) -> List<T> {
  var batch: List<T> = [first], size = 0
  while batch.size < max_batch_commands and size < max_batch_bytes {
    end = connection.buffered().find('\n') else break
    if end > protocol.max_line_size { break }
    line = connection.buffered()[..end]
    request = protocol.parse(line.strip_suffix("\r") else line) catch _ { break }
    batch.push(as_same_kind(request) else break)
    connection.skip(end + 1)
    size += end + 1
  }

  batch
}

// The listener calls this whenever a connection ends, unless handle_connection returned normally.
pub fn send_goodbye(socket: net.Conn, reason: listener.EndReason) {
  match reason {
    :full => _ = Net.write(socket, "ERR unavailable\n")
    :too_long => _ = Net.write(socket, "ERR too_long\n")
    :draining | :idle | :stopped(_) | :closed | :aborted => {}
  }
}
