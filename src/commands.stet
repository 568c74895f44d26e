// The requests that write, and their replies.
import ./protocol { Command }
import ./state { State }

// Returns a line for each command. One that's rejected has edited nothing, so the rest still run.
pub fn run_all(edit state: State, batch: [Command]) -> Text {
  var replies = List<Text>()
  for command in batch {
    replies.push(run(edit state, command) catch reason { reason.reply() })
  }

  replies.join("\n")
}

fn run(edit state: State, command: Command) -> Text {
  match command {
    :join(name) => "OK {state.join(name).summary()}"
    :send(message) => "OK {state.receive(message).name}"
    :watermark(name, sent, time) => "OK {state.promise(name, sent, time).summary()}"
    :set_status(name, status) => "OK {state.set_status(name, status).summary()}"
    :commit(name, position) => {
      state.commit(name, position)
      "OK"
    }
  }
}
