// The requests that write, and their replies.
import ./protocol { Command }
import ./state { State }

pub fn run(edit state: State, command: Command) -> Text {
  match command {
    :join(name) => "OK {state.join(name).summary()}"
    :send(message) => {
      state.receive(message)
      "OK timeline"
    }
    :watermark(name, sent, time) => "OK {state.promise(name, sent, time).summary()}"
  }
}
