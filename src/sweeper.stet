// Removes the deleted messages' rows a few at a time, so that the store can give their space back.
import tasks
import ./place { Place }
import ./saving
import ./state { database }

const check_interval = 1s

// Other writers wait for each change, and this much takes a few hundredths of a second.
const weight_per_change = 4 << 20

// Runs in the background.
pub fn run() {
  // This isn't saved, so each start finishes whatever the last run left.
  var reclaimed_through = Place.start()
  while tasks.sleep(check_interval) is :woke {
    base = copy database.state().base
    if base == reclaimed_through { continue }
    reclaim() catch e {
      if not tasks.is_canceled() { Log.line("couldn't free the trimmed space yet: {e}") }
      continue
    }

    reclaimed_through = base
  }
}

fn reclaim() {
  while database.state().needs_sweep { saving.sweep(weight_per_change) }

  // Left alone, the store keeps removed rows for hours unless they're most of it, even on a full
  // disk.
  database.erase_removed_data()
}
