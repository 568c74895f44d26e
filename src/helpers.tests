// Runs requests on a plain State, with no server and no disk.
import ./commands
import ./protocol
import ./queries
import ./retention
import ./state { State }

// The highest watermark, by which a producer signs off.
pub const top = 9_223_372_036_854_775_807

fn respond(edit state: State, line: Str) -> Text {
  match protocol.parse(line) {
    :command(command) => commands.run_all(edit state, [command])
    :trim(time) => retention.trim(edit state, time)
    :forget(name) => retention.forget_all(edit state, [name])
    :query(query) => queries.run(state, query)
    :waiting_read(_, _, _) => panic("only a running server can wait")
  }
}

pub fn send(edit state: State, line: Str) -> Text {
  respond(edit state, line) catch reason { reason.reply() }
}

// Like `send`, but consecutive commands run as one batch, as they do if a client pipelines them.
pub fn send_batch(edit state: State, lines: [Text]) -> Text {
  var replies = List<Text>(), batch = List<protocol.Command>()
  for line in lines {
    if protocol.parse(line) is :command(command) {
      batch.push(command)
      continue
    }

    if not batch.is_empty() {
      replies.push(commands.run_all(edit state, replace(edit batch, [])))
    }

    replies.push(send(edit state, line))
  }

  if not batch.is_empty() { replies.push(commands.run_all(edit state, batch)) }
  replies.join("\n")
}
