// The files that trucks still owe. Nothing here waits or touches the disk.
import sorted { SortedMap }
import /share/terms { Bay, Offer, OwedRow, Refusal, Status }
import ./depot { Depot }

// What a file's latest answered hello said.
pub data Debt { bay: Bay, leaves: Moment }

pub type Ledger {
  // These are in order of file, which no hello changes, so that a listing can't lose its place.
  pub readonly debts: SortedMap<Offer, Debt> = SortedMap.new(),
  refusals: Map<Offer, Refusal> = Map(),  // of the files whose last answer was one
}

pub fn Ledger.new() -> Ledger { Ledger {} }

// Records a hello and its answer, which is to wait unless there's a refusal.
pub fn Ledger.owe(edit self, offer: Offer, bay: Bay, leaves: Moment, refusal: Refusal?) {
  _ = @debts.put(offer, Debt { bay, leaves })
  match refusal {
    some(reason) => @refuse(offer, reason)
    none => _ = @refusals.swap_remove(offer)
  }
}

pub fn Ledger.refuse(edit self, offer: Offer, refusal: Refusal) {
  if @debts.has(offer) { @refusals[offer] = refusal }
}

// The file is safely in the folder.
pub fn Ledger.settle(edit self, offer: Offer) {
  _ = @debts.remove(offer)
  _ = @refusals.swap_remove(offer)
}

fn Ledger.status(self, offer: Offer, debt: Debt, depot: Depot, now: Moment) -> Status {
  if depot.is_in_line(offer) { return :in_line }
  if debt.leaves <= now { return :left_unfinished }
  if @refusals.get(offer) is some(refusal) { :refused(refusal) } else { :out_of_touch }
}

// Returns the row of the next file after this one, which needn't be owed any more, or of the first.
pub fn Ledger.next_row(self, after: Offer?, depot: Depot, now: Moment) -> OwedRow? {
  var rest = @debts.iter()
  if after is some(offer) { rest = rest.greater_than(offer) }
  entry = try rest.next()
  OwedRow {
    offer: entry.key,
    bay: entry.value.bay,
    leaves: entry.value.leaves,
    received: depot.percent_received(entry.key),
    status: @status(entry.key, entry.value, depot, now),
  }
}
