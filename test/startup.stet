// Checks that the built server refuses to start where it could do harm, and with which exit code.
import exec
import io
import net
import ./harness { check_reply, port, server_command, start_server, stop_cleanly, with_client }

fn main() {
  check_a_missing_folder_is_refused()
  check_a_second_server_is_refused()
}

fn check_a_missing_folder_is_refused() {
  data_there = exec.Start { settings: [exec.EnvVar { name: "DATA_THERE", value: "1" }] }
  complaint = check_exit(port(), "missing", code: 2, options: data_there)
  if not complaint.contains("DATA_THERE") { panic("it didn't name DATA_THERE: {complaint}") }
  if io.exists("missing") { panic("it created the folder") }
}

fn check_a_second_server_is_refused() {
  first = start_server()
  _ = check_exit(port() + 1, "data", code: 3)
  _ = check_exit(port(), "other", code: 1)
  with_client(client => check_reply(edit client, "BLOCKER", "OK 0"))
  stop_cleanly(first)
}

// Runs a server that should exit by itself, and returns what it wrote to standard error.
fn check_exit(at: net.Port, folder: Str, code: Int, options: exec.Start = exec.Start {}) -> Text {
  command = server_command(["--listen", "127.0.0.1:{at}", "--data", "{folder}"])
  run = exec.run(command, options, timeout: 60s)
  complaint = run.error.utf8_lossy()
  if run.code() != code {
    panic("it exited with {run.code()}, not {code}: {complaint}")
  }

  complaint
}
