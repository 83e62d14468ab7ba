// TOKENS=name:token,... forecasts --listen HOST:PORT [--data DIR]
//
// Assembles forecast timelines from overlapping model runs. README.md describes the protocol.
import cli
import net
import system
import tasks
import server/config
import server/listener
import server/rules
import server/saved_state
import ./line_holds { LineHolds, LineLedger }
import ./memory
import ./producing
import ./route_holds { RouteHolds, RouteLedger }
import ./seating { Seating, Seats }
import ./state { database }
import ./talk

data Options is cli.Cli {
  listen: net.Address,  // where producers and readers connect
  data: cli.File?,      // the folder that holds the runs (data by default)
}

fn main() { run(talk.options, memory.waypoints_in_share()) }

// The tests pass other limits, since a simulated machine has room for any crowd.
fn run(limits: listener.Options, max_waypoints: Size) {
  system.private_file_modes()  // so that this machine's other users can't read what it saves
  options = cli.read<Options>("forecasts")
  tokens = config.tokens_from_env("TOKENS")
  folder: Path = options.data?.path() else "data"
  with saved_state.Store = database.open_in(folder) {
    database.change(rules.no_caller(), (state, tx) => {
      tx.allow_when_full()  // A server that's full still has to start, so that runs can be dropped.
      state.restore_visible()
    })

    connections = limits.effective_max_connections()
    with Seating = Seats(connections),
        LineHolds = LineLedger {},
        RouteHolds = RouteLedger(max_waypoints) {
      database.upkeep().run(() => serve(options.listen, limits, tokens))
    }
  }
}

fn serve(address: net.Address, limits: listener.Options, tokens: config.Tokens) {
  // A client has no way to write that gets past the claims of `State.apply`.
  claim never uses saved_state.Store except [saved_state.Database.state, producing.save]

  has_listened = listener.serve(
    address.host,
    address.port,
    limits,
    port => Console.line("listening on {address.line_with_port(port)}"),
    connection => talk.handle_connection(edit connection, tokens),
    talk.send_goodbye,
  )
  if not has_listened { tasks.quit(1) }
}
