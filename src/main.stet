// airflow --port N [--data DIR] [--max-rounds N]
//
// A server where mine planners try changes to a ventilation network. README.md has the protocol.
import cli
import net
import system
import tasks
import server/listener
import server/saved_state
import ./planner
import ./state { database }
import ./talk

// Only a commit changes what's saved, so its claims are about every change.
claim never uses saved_state.Database.change except [planner.commit]

type Rounds = Int where it >= 1

data Options is cli.Cli {
  port: net.Port,               // where to listen, on this machine
  data: cli.File?,              // the folder that holds the committed network (data by default)
  max_rounds: Rounds = 10_000,  // how many rounds of corrections a calculation gets to settle
}

fn serve(options: Options) {
  has_listened = listener.serve(
    "127.0.0.1",
    options.port,
    talk.options,
    port => Console.line("listening on 127.0.0.1:{port}"),
    connection => talk.handle_connection(edit connection, options.max_rounds),
    talk.send_goodbye,
  )
  if not has_listened { tasks.quit(1) }
}

fn main() {
  system.private_file_modes()
  options = cli.read<Options>("airflow")
  folder: Path = options.data?.path() else "data"
  with saved_state.Store = database.open_in(folder) { database.upkeep().run(() => serve(options)) }
}
