// The requests that let data go, and their replies. They never share a change with a command, so
// they can be saved when there's no room for a SEND.
import ./message { Name, Time }
import ./state { State }

pub fn trim(edit state: State, time: Time) -> Text {
  consumer = state.trim(time) else return "OK {state.horizon}"
  "OK {state.horizon} {consumer}"
}

// Returns a line for each name.
pub fn forget_all(edit state: State, names: [Name]) -> Text {
  // Just those consumers are forgotten, and that deletes no message by itself.
  claim state.horizon == (old state).horizon and state.base == (old state).base
  claim every name: Name {
    state.consumers.row(name)
      == if names.has(name) { none } else { (old state).consumers.row(name) }
  }

  for name in names { state.forget(name) }

  names.map(_ => "OK").join("\n")
}
