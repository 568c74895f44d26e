// The requests that write, and their replies.
import ./protocol { Command }
import ./state { State }

pub fn run(edit state: State, command: Command) -> Text {
  match command {
    :join(name) => "OK {state.join(name).summary()}"
    :send(message) => "OK {state.receive(message).name}"
    :watermark(name, sent, time) => "OK {state.promise(name, sent, time).summary()}"
    :set_status(name, status) => "OK {state.set_status(name, status).summary()}"
    :commit(name, position) => {
      state.commit(name, position)
      "OK"
    }
  }
}
