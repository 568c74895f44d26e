// What the scripts share: starting the built server, and checking its replies on a real socket.
import exec
import net
import settings
import server/listener

// ## The server

// The port that the test runner has set aside for this script.
pub fn port() -> net.Port { settings.port("PORT") else panic("PORT isn't set") }

pub fn server_command(arguments: [Text]) -> exec.Command {
  program = Env.get("PROGRAM") else panic("PROGRAM isn't set")
  exec.any_program(program, arguments)
}

// Returns once it's listening. Its data is in the folder "data".
pub fn start_server() -> exec.Child {
  command = server_command(["--listen", "127.0.0.1:{port()}"])
  :started(server) = exec.start(command, exec.Start { output: :pipe, error: :inherit })
    else panic("the server didn't start")
  if Exec.stream(server, :output)?.next() is none { panic("the server didn't start") }
  server
}

pub fn kill_and_restart(take server: exec.Child) -> exec.Child {
  if exec.stop(server, :kill, 10s) is not :killed(_) { panic("the server wasn't killed") }
  start_server()
}

pub fn stop_cleanly(take server: exec.Child) {
  if exec.stop(server, :term, 30s) is not :exited(0) { panic("the server didn't stop cleanly") }
}

// ## A client

pub type Client = listener.Connection

pub fn with_client(work: fn(edit Client) fails listener.EndReason) {
  socket = net.connect("127.0.0.1", port())
  var client = listener.wrap_outgoing(socket.id(), 60s)
  work(edit client)
}

pub fn next_line(edit client: Client) -> Text { client.read_line(1 << 20).utf8_lossy() }

pub fn check_line(edit client: Client, expected: Str) {
  line = next_line(edit client)
  if line != expected {
    panic("got {line.first_bytes(200)}, not {expected.first_bytes(200)}")
  }
}

pub fn check_reply(edit client: Client, request: Str, expected: Str) {
  client.send("{request}\n")
  check_line(edit client, expected)
}

// Sends all the requests before it reads a reply, and expects the same one to each.
pub fn check_pipeline(edit client: Client, requests: [Text], expected: Str) {
  client.send(requests.join("\n") + "\n")
  for _ in requests { check_line(edit client, expected) }
}
