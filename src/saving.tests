import system { FakeDisk }
import server/saved_state
import server/saved_state_disk
import ./protocol

with Fs, Disk, FileInfo, FileControl = FakeDisk.new()

fn run_lines(lines: [Str]) -> Text {
  run_commands(lines.filter_map(line => {
    if protocol.parse(line) is :command(command) { command } else { none }
  }))
}

test "with no help from the background, a writer sweeps as much as it adds" {
  with saved_state.Store = saved_state_disk.open_in(database, "data") {
    for line in ["JOIN a", "SEND a 1 1 x", "SEND a 2 2 x", "SEND a 3 3 x", "WATERMARK a 3 9"] {
      expect run_lines([line]).starts_with("OK")
    }

    expect trim(9) == "OK 9"
    expect run_lines(["SEND a 4 9 x", "SEND a 5 9 x"]) == "OK timeline\nOK timeline"
    expect run_lines(["JOIN b"]) == "OK active 0 0"
    expect database.state().needs_sweep
    expect run_lines(["SEND a 6 9 x"]) == "OK timeline"
    expect not database.state().needs_sweep
  }
}
