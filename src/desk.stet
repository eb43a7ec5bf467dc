// Takes the calls that aren't part of a turn. It answers questions at once. Hellos and write-offs
// need the disk, so they wait here for the turn to end.
import /share/terms { Bay, Offer }
import /share/wire { Hello, pages_per_ask }
import ./depot { Depot }
import ./gate { Call, Caller, Gate }
import ./ledger { Ledger, WriteOff }
import ./report

pub data Arrival { caller: Caller, hello: Hello, at: MonotonicTime }

pub type Desk {
  pub readonly arrivals: Map<Bay, Arrival> = Map(),  // the latest for each bay
  write_offs: Map<WriteOff, Caller> = Map(),
}

pub fn Desk.new() -> Desk { Desk {} }

pub fn Desk.take_arrivals(edit self) -> Map<Bay, Arrival> { replace(edit @arrivals, Map()) }

pub fn Desk.take_write_offs(edit self) -> Map<WriteOff, Caller> { replace(edit @write_offs, Map()) }

pub fn Desk.handle(edit self, call: Call, gate: Gate, depot: Depot, ledger: Ledger) {
  // An offer is put down to the caller who made it.
  claim every bay, arrival in @arrivals {
    (old @arrivals).get(bay) == arrival
      or (arrival.caller == call.caller and call.body is :hello(hello) and arrival.hello == hello)
  }

  claim call.body is :hello(_) or identical(@arrivals, old @arrivals)

  match call.body {
    :hello(hello) => {
      @arrivals[hello.bay] = Arrival { caller: call.caller, hello, at: Clock.monotonic() }
    }
    :ask_bay(after) => gate.send(call.caller, :next_bay(after, report.next_bay(depot.map, after)))
    :ask_owed(after) => list_owed(call.caller, after, gate, depot, ledger)
    :ask_truck(truck) => {
      age = ledger.last_stored.get(truck).map(at => Clock.now() - at)
      gate.send(call.caller, :last_stored(truck, age))
    }
    :write_off(truck, name) => {
      // A turn can outlast the office's patience, so say that it's in hand.
      @write_offs[WriteOff { session: call.caller.session, truck, name }] = call.caller
      gate.send(call.caller, :waiting)
    }
    :chunk(_, _, _) | :answer(_, _) => {}
  }
}

fn list_owed(caller: Caller, take first_after: Offer?, gate: Gate, depot: Depot, ledger: Ledger) {
  var after = first_after
  for _ in 0..pages_per_ask {
    page = report.owed_page(ledger, depot, after, Clock.now())
    after = page.continues_after()
    gate.send(caller, :owed(page))
    if after is none { return }
  }
}
