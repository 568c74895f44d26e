// The requests that write, and their replies.
import ./protocol { Command }
import ./state { State }

// Returns a line for each command. One that's rejected has edited nothing, so the rest still run.
pub fn run_all(edit state: State, batch: [Command]) -> Text {
  claim state.follows(old state)

  var replies = List<Text>()
  for command in batch {
    // The store compares only the two ends of a batch, so the rules have to carry through it.
    invariant state.follows(old state)

    replies.push(run(edit state, command) catch reason { reason.reply() })
  }

  replies.join("\n")
}

fn run(edit state: State, command: Command) -> Text {
  claim if fails { identical(state, old state) }
  claim state.follows(old state)

  match command {
    :join(name) => "OK {state.join(name).summary()}"
    :send(message) => "OK {state.receive(message).name}"
    :watermark(name, sent, time) => "OK {state.promise(name, sent, time).summary()}"
    :set_status(name, status) => "OK {state.set_status(name, status).summary()}"
    :commit(name, position) => {
      state.commit(name, position)
      "OK"
    }
  }
}
