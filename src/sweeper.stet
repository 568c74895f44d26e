// Removes the deleted messages' rows a few at a time, so that the store can give their space back.
import tasks
import server/rules
import ./message { Position }
import ./state { database }

const check_interval = 1s
const rows_per_change = 5_000

// Runs in the background.
pub fn run() {
  // This isn't saved, so each start finishes whatever the last run left.
  var reclaimed_through: Position? = none
  while tasks.sleep(check_interval) is :woke {
    base = copy database.state().base
    if base == reclaimed_through { continue }
    reclaim() catch e {
      if not tasks.is_canceled() { Log.line("couldn't free the trimmed space yet: {e}") }
      continue
    }

    reclaimed_through = base
  }
}

fn reclaim() {
  while database.state().needs_sweep { sweep(rows_per_change) }

  // Left alone, the store keeps removed rows for hours unless they're most of it, even on a full
  // disk.
  database.erase_removed_data()
}

pub fn sweep(count: Int) {
  database.change(rules.no_caller(), (state, tx) => {
    tx.allow_when_full()
    state.sweep(count)
  })
}
