// Makes every write to the store, and decides what becomes of each when the disk is full.
//
// The store holds part of the disk in reserve. Only a change that adds rows is kept out of it, so
// on a full disk the backlog can still be published, committed and trimmed, which makes room.
import backoff
import error
import tasks
import server/rules
import ./commands
import ./message { Name, Time }
import ./protocol { Command }
import ./retention
import ./state { State, database, weight_of }

// The store reports its failures as HTTP statuses, and this one is Insufficient Storage.
const disk_full_status = 507

// A batch of commands is `additions` if any of them may add a row, and otherwise `updates`.
type Change =
  | additions([Command])
  | updates([Command])
  | trim(Time)
  | forget([Name])
  | sweep(weight: Int)

// ## The ways to write
// Each returns once its change is on disk. The result has a line of reply for each request.

pub fn run_commands(batch: [Command]) -> Text {
  save(if may_add_a_row(database.state(), batch) { :additions(batch) } else { :updates(batch) })
}

pub fn trim(time: Time) -> Text { save(:trim(time)) }
pub fn forget(names: [Name]) -> Text { save(:forget(names)) }
pub fn sweep(weight: Int) { _ = save(:sweep(weight)) }

// ## What a full disk does to each change

fn may_add_a_row(state: State, batch: [Command]) -> Bool {
  batch.any(command => match command {
    :send(_) => true
    :join(name) => not state.producers.has(name)
    :commit(name, _) => not state.consumers.has(name)
    :watermark(_, _, _) | :set_status(_, _) => false
  })
}

table may_use_reserve(change: Change) -> Bool {
  :additions(_)                                      => false
  :updates(_) or :trim(_) or :forget(_) or :sweep(_) => true
}

fn save(change: Change) -> Text {
  match change {
    :additions(batch) => write_and_sweep(batch)  // A full disk refuses it, and it isn't retried.
    :updates(batch) => write_in_pieces(batch)
    :trim(_) | :forget(_) => write_with_retries(change)
    :sweep(_) => write(change)  // No client waits for it, and the sweeper tries again by itself.
  }
}

// Just after the disk fills, the store may refuse even a change that can use the reserve, until it
// has freed that space. These attempts span a few seconds.
fn write_with_retries(change: Change) -> Text {
  backoff.retry(() => write(change), is_refused_as_full, max_attempts: 7)
}

// On a full disk, the store lets one change add only a few KB, which a dozen RESUMEs can exceed. So
// a batch that's refused is saved in halves, down to a single command, which is then retried.
fn write_in_pieces(updates: [Command]) -> Text {
  if updates.size <= 1 { return write_with_retries(:updates(updates)) }

  write(:updates(updates)) catch e {
    if not is_refused_as_full(e) { fail e }
    half = updates.size / 2

    // allow(may-not-terminate): each half is shorter, so 1,000 commands go ten calls deep.
    "{write_in_pieces(updates[..half])}\n{write_in_pieces(updates[half..])}"
  }
}

fn is_refused_as_full(failure: error.Error) -> Bool {
  failure.status == disk_full_status and failure.had_no_effect()
}

// ## Writing

// While a trim's rows are waiting, a writer sweeps as much as it may add. The sweeper gets no more
// turns than one connection does, so alone it would fall behind hundreds of them.
fn write_and_sweep(additions: [Command]) -> Text {
  weight = if database.state().needs_sweep { additions.sum(weight_added_by) } else { 0 }
  if weight == 0 { return write(:additions(additions)) }

  (reply, _) = tasks.all(
    () => write(:additions(additions)),
    () => {
      _ = write(:sweep(weight)) catch _ {}  // The sweeper tries again, and logs what goes wrong.
    },
  )

  reply
}

fn weight_added_by(command: Command) -> Int {
  if command is :send(sent) { weight_of(sent.payload) } else { 0 }
}

// This is the store's only writer, as main.stet claims. It takes a Change and not a closure, so
// that no caller can make any other edit.
fn write(change: Change) -> Text {
  database.change(rules.no_caller(), (state, tx) => {
    if may_use_reserve(change) { tx.allow_when_full() }
    match change {
      :additions(batch) | :updates(batch) => commands.run_all(edit state, batch)
      :trim(time) => retention.trim(edit state, time)
      :forget(names) => retention.forget_all(edit state, names)
      :sweep(weight) => {
        state.sweep(weight)
        ""
      }
    }
  })
}
