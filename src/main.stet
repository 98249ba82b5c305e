// timesheet --listen HOST:PORT [--data DIR]
//
// Turns a ship's port diary into counted loading time. README.md describes the dialogue.
import cli
import net
import system
import tasks
import server/listener
import server/saved_state
import ./state { State, database }
import ./talk

// Rule 7: There's no other way to a sheet than by `respond`, whose claims say which one it reaches.
claim never uses State.call except [talk.Session.respond]
claim never uses State.add except [talk.Session.respond]
claim never uses State.apply except [talk.Session.respond]
claim never uses State.delete except [talk.Session.respond]

data Options is cli.Cli {
  listen: net.Address,  // where agents connect
  data: cli.File?,      // the folder that holds the time sheets (data by default)
}

fn run_listener(address: net.Address) {
  has_listened = listener.serve(
    address.host,
    address.port,
    talk.options,
    port => Console.line("listening on {address.line_with_port(port)}"),
    connection => talk.handle_connection(edit connection),
    talk.send_goodbye,
  )
  if not has_listened { tasks.quit(1) }
}

fn main() {
  system.private_file_modes()  // so that this machine's other users can't read what it saves
  options = cli.read<Options>("timesheet")
  data: Path = options.data?.path() else "data"
  with saved_state.Store = database.open_in(data, saved_state.Options {}) {
    database.upkeep().run(() => run_listener(options.listen))
  }
}
