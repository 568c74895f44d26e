import system { FakeDisk }
import server/saved_state
import server/saved_state_disk
import ./commands
import ./helpers { send }
import ./protocol

with Fs, Disk, FileInfo, FileControl = FakeDisk.new()

fn save(line: Str) -> Text {
  database.change(rules.no_caller(), (state, _) => send(edit state, line))
}

fn save_and_sweep(lines: [Str]) -> Text {
  batch = lines.filter_map(line => {
    if protocol.parse(line) is :command(command) { command } else { none }
  })

  keep_pace_with(batch, () => {
    database.change(rules.no_caller(), (state, _) => commands.run_all(edit state, batch))
  })
}

test "with no help from the background, a writer sweeps as much as it adds" {
  with saved_state.Store = saved_state_disk.open_in(database, "data") {
    for line in ["JOIN a", "SEND a 1 1 x", "SEND a 2 2 x", "SEND a 3 3 x", "WATERMARK a 3 9"] {
      expect save(line).starts_with("OK")
    }

    expect save("TRIM 9") == "OK 9"
    expect save_and_sweep(["SEND a 4 9 x", "SEND a 5 9 x"]) == "OK timeline\nOK timeline"
    expect save_and_sweep(["JOIN b"]) == "OK active 0 0"
    expect database.state().needs_sweep
    expect save_and_sweep(["SEND a 6 9 x"]) == "OK timeline"
    expect not database.state().needs_sweep
  }
}
