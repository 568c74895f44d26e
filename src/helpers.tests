// Runs requests on a plain State, with no server and no disk.
import ./commands
import ./protocol
import ./queries
import ./state { State }

fn respond(edit state: State, line: Str) -> Text {
  match protocol.parse(line) {
    :command(command) => commands.run_all(edit state, [command])
    :query(query) => queries.run(state, query)
    :waiting_read(_, _, _) => panic("only a running server can wait")
  }
}

pub fn send(edit state: State, line: Str) -> Text {
  respond(edit state, line) catch reason { reason.reply() }
}
