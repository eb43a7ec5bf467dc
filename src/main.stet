// Starts the depot's server, and runs it until it's told to stop.
import cli
import io
import net
import serving
import tasks
import server/saved_state
import /share/wire { BayReport }
import ./gate { Closed, Gate }
import ./state { database }

// Collects files from the trucks at a depot.
data Options is cli.Cli {
  listen: net.Address,  // where trucks call, as HOST:PORT
  data: cli.File,       // the folder for what has been learned about the bays
}

fn serve(door: Gate) fails Closed {
  loop {
    call = door.receive(forever) else continue
    :ask_bay(after) = call.body else continue
    next = copy database.state().histories.all().to_list().first_where(((bay, _)) => bay > after)
    report = next.map(((bay, history)) => {
      BayReport { bay, alone: history.alone, in_company: history.in_company }
    })

    door.send(call.caller, :next_bay(after, report))
  }
}

// Returns false if the socket failed.
fn serve_until_stopped(door: Gate) -> Bool {
  tasks.cancel_when(
    () => {
      serve(door) catch Closed(_) {}
      tasks.is_canceled()
    },
    () => { _ = Signal.wait_for_term() },
  )
}

// The exit code is 2 for a bad option, 3 if the data is in use, 4 if it's damaged, and 1 for any
// other failure.
fn main() -> u8 {
  options = cli.read<Options>("depot")
  _serving = serving.begin()
  with saved_state.Store = database.open_in(options.data.path()) {
    door = gate.open(options.listen)
    Console.line("listening on {options.listen}")
    was_told_to_stop = database.upkeep().run(() => serve_until_stopped(door))
    if was_told_to_stop { 0 } else { io.report(1, "depot: the socket failed") }
  }
}
