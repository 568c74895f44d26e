// Removes the deleted messages' rows a few at a time, so that the store can give their space back.
import error
import tasks
import server/rules
import ./message { Position }
import ./protocol { Command }
import ./state { database, weight_of }

const check_interval = 1s

// Other writers wait for each change, and this much takes a few hundredths of a second.
const weight_per_change = 4 << 20

// Runs in the background.
pub fn run() {
  // This isn't saved, so each start finishes whatever the last run left.
  var reclaimed_through: Position? = none
  while tasks.sleep(check_interval) is :woke {
    base = copy database.state().base
    if base == reclaimed_through { continue }
    reclaim() catch e {
      if not tasks.is_canceled() { Log.line("couldn't free the trimmed space yet: {e}") }
      continue
    }

    reclaimed_through = base
  }
}

fn reclaim() {
  while database.state().needs_sweep { sweep(weight_per_change) }

  // Left alone, the store keeps removed rows for hours unless they're most of it, even on a full
  // disk.
  database.erase_removed_data()
}

// Runs `save`, and meanwhile sweeps as much as the batch may add. The background task gets no more
// turns than one connection does, so alone it would fall behind hundreds of them.
pub fn keep_pace_with(batch: [Command], save: concurrent fn() -> Text fails error.Error) -> Text {
  if not database.state().needs_sweep { return save() }
  weight = batch.sum(command => if command is :send(sent) { weight_of(sent.payload) } else { 0 })
  if weight == 0 { return save() }

  (reply, _) = tasks.all(save, () => {
    sweep(weight) catch _ {}  // The background task tries again, and logs what goes wrong.
  })

  reply
}

fn sweep(weight: Int) {
  database.change(rules.no_caller(), (state, tx) => {
    tx.allow_when_full()
    state.sweep(weight)
  })
}
