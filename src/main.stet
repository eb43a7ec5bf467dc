// Starts the depot's server, and runs it until it's told to stop.
must only panic explicitly

import cli
import io
import net
import serving
import tasks
import server/saved_state
import /share/terms { TurnMs }
import ./archive { Archive }
import ./books { Books }
import ./depot { Depot }
import ./gate { Gate }
import ./planner { GroupSize, Policy }
import ./state { database }
import ./station { Station }

// Each of the replies that a rule is about comes only from the functions that claim that rule.
claim never uses Udp.reply except [Gate.send, Gate.grant, Gate.confirm]
claim never uses Gate.grant except [Station.play]
claim never uses Station.play except [Station.run]
claim never uses Gate.confirm except [Station.admit, Station.deliver]

// Collects files from the trucks at a depot.
data Options is cli.Cli {
  listen: net.Address,          // where trucks call, as HOST:PORT
  data: cli.File,               // the folder for what's known of the bays, and what's owed
  files: cli.File,              // the folder for the trucks' files
  turn_ms: TurnMs = 100,        // how long a turn lasts
  max_group: GroupSize = 8,     // how many bays may share a turn
  retest_after: Duration = 1h,  // how long until a conflict is tested again
  last_call: Duration = 0s,     // how long before it leaves a truck gets every round that it can
}

// Returns false if the socket failed.
fn run_until_stopped(edit server: Station) -> Bool {
  // **The server goes on until it's told to stop, or its socket really fails.**
  claim result or Udp.receive returned :closed | :malformed
  claim not result or tasks.Tasks.canceled returned true

  tasks.cancel_when(
    () => {
      server.run() catch reason { reason is :told_to_stop }
    },
    () => { _ = Signal.wait_for_term() },
  )
}

// The exit code is 2 for a bad option, 3 if the data is in use, 4 if it's damaged, and 1 for any
// other failure.
pub fn main() -> u8 {
  // The rounds begin with the map and the ledger that were saved.
  claim before Station.new(_, yard, owed) {
    (any state.load_map returned map { identical(yard.map, map) })
      and any state.load_ledger returned loaded { identical(owed.ledger, loaded) }
  }

  options = cli.read<Options>("depot")
  _serving = serving.begin()
  with saved_state.Store = database.open_in(options.data.path()) {
    folder = options.files.path()
    io.make_folders(folder)
    policy = Policy { max_group: options.max_group, retest_after: options.retest_after }
    yard = Depot(policy, options.turn_ms, options.last_call, state.load_map())
    owed = Books(Archive { folder }, state.load_ledger())
    var server = Station(gate.open(options.listen), yard, owed)
    Console.line("listening on {options.listen}")
    was_told_to_stop = database.upkeep().run(() => run_until_stopped(edit server))
    if was_told_to_stop { 0 } else { io.report(1, "depot: the socket failed") }
  }
}
