// The files that trucks still owe. Nothing here waits or touches the disk.
import sorted { SortedMap }
import /share/terms { Bay, Name, Offer, Outcome, OwedRow, Refusal, Status }
import /share/wire { Session }
import ./depot { Depot }

// The bay and the departure are from the file's latest answered hello.
pub data Debt {
  bay: Bay,
  leaves: Moment,
  saving_at: Moment? = none,  // when the depot last began to write it to the folder
}

// What a truck is told, if its file isn't stored.
pub type Answer = waiting | refused(Refusal)

// A request to write files off. One that's repeated has the same session.
pub data WriteOff { session: Session, truck: Name, name: Name }

pub WriteOff is Ordered

pub type Ledger {
  // These are in order of file, which no hello changes, so that a listing can't lose its place.
  pub readonly debts: SortedMap<Offer, Debt> = SortedMap.new(),
  pub readonly last_stored: Map<Name, Moment> = Map(),  // by truck
  pub readonly outcomes: Map<WriteOff, Outcome> = Map(),
  refusals: Map<Offer, Refusal> = Map(),  // of the files whose last answer was one
  pub readonly in_doubt: Set<Offer> = Set(),  // the owed files that may be in the folder after all
  pub readonly unsaved: Set<Offer> = Set(),  // the files whose records the store may lack
  pub readonly failed_write_offs: Set<WriteOff> = Set(),  // those since the last good save
  pub readonly has_news: Bool = false,  // whether a file has come or gone since a save was tried
}
  claim @debts.is_valid()

  // **A file stops being owed only by being settled or written off.**
  claim every method except [settle, forget, write_off] {
    every offer: Offer { @debts.has(offer) or not (old @debts).has(offer) }
  }

  // Whatever changes stays on the list for the next save, until one succeeds.
  claim every method except [mark_saved] {
    every offer: Offer {
      @unsaved.has(offer)
        or (not (old @unsaved).has(offer) and @debts.get(offer) == (old @debts).get(offer))
    }
  }

  // A file that has just become owed is news, until a save has been tried.
  claim every method except [mark_saved, mark_save_failed] {
    @has_news
      or (not old @has_news
        and every offer: Offer { (old @debts).has(offer) or not @debts.has(offer) })
  }

// No other file's record has changed.
pub spec fn Ledger.differs_only_at(self, earlier: Ledger, offer: Offer) -> Bool {
  every other: Offer {
    other == offer or @debts.get(other) == earlier.debts.get(other)
  }
}

// The last run may have been killed just as it stored any of these.
pub fn Ledger.new(
  debts: [(Offer, Debt)] = [],
  take last_stored: Map<Name, Moment> = Map(),
  take outcomes: Map<WriteOff, Outcome> = Map(),
) -> Ledger {
  claim every (offer, _) in debts { result.debts.has(offer) and result.in_doubt.has(offer) }
  claim every offer: Offer {
    if result.debts.get(offer) is some(debt) { debts.has((offer, debt)) }
  }

  var ledger = Ledger { last_stored, outcomes }
  for (offer, debt) in debts {
    _ = ledger.debts.put(offer, debt)
    ledger.in_doubt.add(offer)
  }

  ledger
}

pub fn Ledger.mark_saved(edit self) {
  @unsaved.clear()
  @failed_write_offs.clear()
  @has_news = false
}

pub fn Ledger.mark_save_failed(edit self) { @has_news = false }

// Records a hello and its answer.
pub fn Ledger.owe(edit self, offer: Offer, bay: Bay, leaves: Moment, answer: Answer) {
  claim @debts.get(offer) is some(debt) and debt.bay == bay and debt.leaves == leaves
  claim @differs_only_at(old self, offer)

  debt = Debt { bay, leaves, saving_at: @debts.get(offer)?.saving_at }
  if @debts.put(offer, debt) is none { @has_news = true }
  @unsaved.add(offer)
  match answer {
    :refused(refusal) => @refuse(offer, refusal)
    :waiting => _ = @refusals.swap_remove(offer)
  }
}

pub fn Ledger.refuse(edit self, offer: Offer, refusal: Refusal) {
  if not @debts.has(offer) { return }
  @refusals[offer] = refusal

  // A disk that fails can hide a file, or keep one that it says it couldn't save.
  if refusal is :not_saved { @in_doubt.add(offer) }
}

pub fn Ledger.mark_missing(edit self, offer: Offer) { _ = @in_doubt.swap_remove(offer) }

pub fn Ledger.begin_saving(edit self, offer: Offer, now: Moment) {
  edit debt = @debts.get(offer) else return
  debt.saving_at = now
  @unsaved.add(offer)
  @has_news = true
}

// The file is safely in the folder. It counts as stored only if the depot wrote it there.
pub fn Ledger.settle(edit self, offer: Offer) {
  // Not even an older file of the same name goes with it.
  claim not @debts.has(offer) and @differs_only_at(old self, offer)

  debt = @debts.get(offer) else return
  if debt.saving_at is some(at) {
    @last_stored[offer.truck] = max(at, @last_stored.get(offer.truck) else at)
  }

  @forget(offer)
}

fn Ledger.forget(edit self, offer: Offer) {
  _ = @debts.remove(offer)
  _ = @refusals.swap_remove(offer)
  _ = @in_doubt.swap_remove(offer)
  @unsaved.add(offer)
  @has_news = true
}

// The files that this write-off would remove.
pub fn Ledger.left_unfinished(self, order: WriteOff, depot: Depot, now: Moment) -> List<Offer> {
  claim every offer in result {
    @debts.get(offer) is some(debt) and is_for(order, offer, debt, depot, now)
  }

  claim every entry in @debts.entries() {
    if is_for(order, entry.key, entry.value, depot, now) { result.has(entry.key) }
  }

  @debts.iter().filter_map((offer, debt) => {
    is_named = offer.truck == order.truck and offer.name == order.name
    if is_named and @status(offer, debt, depot, now) is :left_unfinished { offer } else { none }
  })
}

// The file is the one that's named, its departure has passed, and it isn't in line.
spec fn is_for(order: WriteOff, offer: Offer, debt: Debt, depot: Depot, now: Moment) -> Bool {
  offer.truck == order.truck
    and offer.name == order.name
    and debt.leaves <= now
    and every _, visit in depot.visits { visit.upload.offer != offer }
}

pub fn Ledger.write_off(edit self, order: WriteOff, files: [Offer]) {
  claim every offer: Offer {
    if files.has(offer) {
      not @debts.has(offer)
    } else {
      @debts.get(offer) == (old @debts).get(offer)
    }
  }

  claim @outcomes.get(order) is some(:wrote_off(count)) and count == files.size

  for offer in files { @forget(offer) }
  @outcomes[order] = :wrote_off(files.size)
}

// The store may have kept the write-off though it failed, so the next save undoes it.
pub fn Ledger.fail_write_off(edit self, order: WriteOff, files: [Offer]) {
  @unsaved.extend(files)
  @failed_write_offs.add(order)
  @has_news = true
  @outcomes[order] = :not_saved
}

fn Ledger.status(self, offer: Offer, debt: Debt, depot: Depot, now: Moment) -> Status {
  if depot.is_in_line(offer) { return :in_line }
  if debt.leaves <= now { return :left_unfinished }
  if @refusals.get(offer) is some(refusal) { :refused(refusal) } else { :out_of_touch }
}

pub spec fn is_past(offer: Offer, after: Offer?) -> Bool {
  if after is some(earlier) { earlier < offer }
}

// Returns the row of the next file after this one, which needn't be owed any more, or of the first.
pub fn Ledger.next_row(self, after: Offer?, depot: Depot, now: Moment) -> OwedRow? {
  claim if result is some(row) {
    is_past(row.offer, after)
      and @debts.get(row.offer) is some(debt)
      and row.bay == debt.bay
      and row.leaves == debt.leaves
  }

  // No owed file is skipped.
  claim every offer: Offer {
    if @debts.has(offer) and is_past(offer, after) { result is some(row) and row.offer <= offer }
  }

  var rest = @debts.iter()
  if after is some(offer) { rest = rest.greater_than(offer) }
  entry = try rest.next()
  OwedRow {
    offer: entry.key,
    bay: entry.value.bay,
    leaves: entry.value.leaves,
    received: depot.percent_received(entry.key),
    status: @status(entry.key, entry.value, depot, now),
  }
}
