// mergelog --listen HOST:PORT [--data DIR]
//
// Merges many producers' messages into one timeline. README.md describes the protocol.
import cli
import net
import system
import tasks
import server/listener
import server/saved_state
import server/saved_state_disk
import ./saving
import ./state { database }
import ./sweeper
import ./talk

// This is the only writer, so the claims on the four functions that it calls cover every write.
claim never uses saved_state.Database.change except [saving.write]
claim never uses saved_state.Database.write  // which is how an HTTP route would edit the store

data Options is cli.Cli {
  listen: net.Address,  // where clients connect
  data: cli.File?,      // the folder that holds the log (data by default)
}

fn serve(address: net.Address) {
  has_listened = listener.serve(
    address.host,
    address.port,
    talk.options,
    port => Console.line("listening on {address.line_with_port(port)}"),
    connection => talk.handle_connection(edit connection),
    talk.send_goodbye,
    background: sweeper.run,
  )
  if not has_listened { tasks.quit(1) }
}

fn main() {
  system.private_file_modes()  // so that this machine's other users can't read what it saves
  options = cli.read<Options>("mergelog")
  folder: Path = options.data?.path() else "data"
  with saved_state.Store = saved_state_disk.open_in(database, folder) {
    database.upkeep().run(() => serve(options.listen))
  }
}
