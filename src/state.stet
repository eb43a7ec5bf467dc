// What the depot keeps across a restart.
import server/rules
import server/saved_state
import server/store
import /share/terms { Bay, Name, Offer, Outcome, max_bays }
import ./history { History }
import ./ledger { Debt, Ledger, WriteOff }
import ./links { Link }
import ./radio_map { Pair, RadioMap, pair }

pub type State {
  histories: store.Table<Bay, History> = store.Table(),
  links: store.Table<Pair, Link> = store.Table(),
  debts: store.Table<Offer, Debt> = store.Table(),
  last_stored: store.Table<Name, Moment> = store.Table(),
  write_offs: store.Table<WriteOff, Outcome> = store.Table(),
}

pub State is store.Tables

pub State is saved_state.Stored {
  fn rules(_before: State, _after: State, edit _tx: saved_state.Tx) {}
}

pub const database = saved_state.Database<State>.new()

// ## The map

spec fn State.history(self, bay: Bay) -> History { @histories.row(bay) else History {} }

spec fn State.link(self, a: Bay, b: Bay) -> Link { @links.row(pair(a, b)) else :untested }

// The rows say just what the map does of this bay, and of each pair that it's in.
spec fn State.matches(self, map: RadioMap, bay: Bay) -> Bool {
  @history(bay) == map.history(bay)
    and every other: Bay { @link(bay, other) == map.link(bay, other) }
}

pub fn load_map() -> RadioMap {
  claim any saved_state.Database<State>.state returned state {
    every bay: Bay { state.matches(result, bay) }
  }

  state = database.state()
  RadioMap(Map.of_pairs(state.histories.all().to_list()), Map.of_pairs(state.links.all().to_list()))
}

// Saves all that the map has on these bays, and logs each conflict that has come or gone.
pub fn save_map(map: RadioMap, bays: [Bay]) {
  claim if succeeds {
    saved_state.Database.change returned _
      and any State.put_bays(state, _, _, _) returned _ {
        every bay in bays { state.matches(map, bay) }
      }
  }

  database.change(rules.no_caller(), (state, tx) => state.put_bays(edit tx, map, bays))
}

fn State.put_bays(edit self, edit tx: saved_state.Tx, map: RadioMap, bays: [Bay]) {
  claim every bay in bays { @matches(map, bay) }
  claim @keeps_all_but(bays, old self)
  claim identical(@debts, old @debts)

  for done, bay in bays {
    invariant @keeps_all_but(bays, old self)

    if @histories.get(bay) != map.history(bay) { @histories.put(bay, map.history(bay)) }
    for other in 1..max_bays + 1 {
      invariant every it in bays[..done] { @matches(map, it) }
      invariant @keeps_all_but(bays, old self)
      invariant every it: Bay {
        if it < other { @link(bay, it) == map.link(bay, it) }
      }

      @put_link(edit tx, pair(bay, other), map.link(bay, other))
    }
  }
}

spec fn State.keeps_all_but(self, bays: [Bay], earlier: State) -> Bool {
  every a: Bay {
    bays.has(a)
      or (@history(a) == earlier.history(a)
        and every b: Bay { bays.has(b) or @link(a, b) == earlier.link(a, b) })
  }
}

fn State.put_link(edit self, edit tx: saved_state.Tx, key: Pair, link: Link) {
  claim (@links.row(key) else :untested) == link and @links.differs_only_at(old @links, key)

  saved = @links.get(key) else :untested
  if saved == link { return }

  @links.put(key, link)
  match (saved is :conflict(_), link is :conflict(_)) {
    (false, true) => tx.log_after_commit("bays {key.0} and {key.1} conflict")
    (true, false) => tx.log_after_commit("bays {key.0} and {key.1} no longer conflict")
    else => {}
  }
}

// ## The ledger

pub fn load_ledger() -> Ledger {
  claim any saved_state.Database<State>.state returned state {
    every offer: Offer { result.debts.get(offer) == state.debts.row(offer) }
  }

  claim every offer: Offer {
    if result.debts.has(offer) { result.in_doubt.has(offer) }
  }

  state = database.state()
  Ledger(
    state.debts.all().to_list(),
    Map.of_pairs(state.last_stored.all().to_list()),
    Map.of_pairs(state.write_offs.all().to_list()),
  )
}

spec fn State.has_unsaved_of(self, ledger: Ledger) -> Bool {
  every offer in ledger.unsaved { @debts.row(offer) == ledger.debts.get(offer) }
}

// A stop mustn't cancel this, since a truck may still be answered after it.
pub fn save_ledger(ledger: Ledger) {
  claim if succeeds {
    saved_state.Database.change returned _
      and any State.put_unsaved(state, _) returned _ { state.has_unsaved_of(ledger) }
  }

  as_cleanup(() => database.change(rules.no_caller(), (state, _) => state.put_unsaved(ledger)))
}

fn State.put_unsaved(edit self, ledger: Ledger) {
  claim every offer: Offer {
    @debts.row(offer)
      == if ledger.unsaved.has(offer) { ledger.debts.get(offer) } else { (old @debts).row(offer) }
  }

  claim identical(@histories, old @histories) and identical(@links, old @links)

  for offer in ledger.unsaved {
    match ledger.debts.get(offer) {
      some(debt) => @debts.put(offer, debt)
      none => @debts.remove(offer)
    }

    if ledger.last_stored.get(offer.truck) is some(at) { @last_stored.put(offer.truck, at) }
  }

  for order in ledger.failed_write_offs { @write_offs.remove(order) }
}

// The outcome is saved too, in case its reply is lost and the server restarts.
pub fn save_write_off(order: WriteOff, files: [Offer]) {
  claim if succeeds {
    saved_state.Database.change returned _
      and any State.put_write_off(state, _, _) returned _ {
        every offer in files { state.debts.row(offer) is none }
      }
  }

  database.change(rules.no_caller(), (state, _) => state.put_write_off(order, files))
}

fn State.put_write_off(edit self, order: WriteOff, files: [Offer]) {
  claim every offer: Offer {
    @debts.row(offer) == if files.has(offer) { none } else { (old @debts).row(offer) }
  }

  claim identical(@histories, old @histories) and identical(@links, old @links)

  for offer in files { @debts.remove(offer) }
  @write_offs.put(order, :wrote_off(files.size))
}
