// Keeps the ledger in step with the folder of files, and the store in step with the ledger.
import codec
import /share/terms { Bay, Offer, Outcome, Refusal }
import ./archive { Archive }
import ./depot { Depot }
import ./ledger { Answer, Ledger, WriteOff }
import ./retry { Retry }
import ./state
import ./upload { WholeFile }

pub type Books {
  archive: Archive,
  pub readonly ledger: Ledger,
  save_retry: Retry = Retry {},
  folder_retry: Retry = Retry {},
}

pub fn Books.new(archive: Archive, take ledger: Ledger) -> Books {
  claim identical(result.ledger, old ledger)

  Books { archive, ledger }
}

// If this fails, uploads go on. A file that has just come or gone doesn't wait for the next retry,
// since the disk may have recovered.
pub fn Books.save(edit self) {
  claim before state.save_ledger(ledger) { identical(ledger, old @ledger) }
  claim before Ledger.mark_saved(_) { state.save_ledger returned _ }

  // A file that has just become owed is always offered to the disk.
  claim if old @ledger.has_news and not (old @ledger).unsaved.is_empty() {
    state.save_ledger called
  }

  if @ledger.unsaved.is_empty() { return }
  if not @ledger.has_news and not @save_retry.is_due() { return }
  state.save_ledger(@ledger) catch e {
    Log.line("couldn't save what's owed: {e}")
    @ledger.mark_save_failed()
    return @save_retry.put_off()
  }

  @ledger.mark_saved()
  @save_retry = Retry {}
}

pub fn Books.owe(edit self, offer: Offer, bay: Bay, leaves: Moment, answer: Answer) {
  @ledger.owe(offer, bay, leaves, answer)
}

pub fn Books.refuse(edit self, offer: Offer, refusal: Refusal) { @ledger.refuse(offer, refusal) }

// Puts a file in the folder, and settles it.
pub fn Books.store(edit self, file: WholeFile) {
  claim if succeeds {
    Archive.save(file: file) returned _ and not @ledger.debts.has(file.offer)
  }

  // If the server is killed now, the next run knows from this that it stored the file, and when.
  @ledger.begin_saving(file.offer, Clock.now())
  @save()
  @archive.save(file)
  @ledger.settle(file.offer)
}

// Returns true if the file is safely in the folder already.
pub fn Books.settle_if_stored(edit self, offer: Offer) -> Bool {
  is_stored = @archive.holds(offer)
  if is_stored { @ledger.settle(offer) }
  is_stored
}

// A folder that can't be synced now doesn't make a file that's stored there owed again. If it can't
// even be read, the file is owed until it can.
pub fn Books.was_stored_before(self, offer: Offer) -> Bool {
  not @ledger.debts.has(offer) and (@archive.has_copy(offer) catch _ { false })
}

// Settles the files that reached the folder without the ledger's knowing.
pub fn Books.check_folder(edit self) {
  claim before Ledger.settle(_, settled) { Archive.holds(offer: settled) returned true }
  claim before Ledger.mark_missing(_, missing) { Archive.holds(offer: missing) returned false }
  claim every Archive.holds(_, offer) returned is_stored {
    not (is_stored and @ledger.debts.has(offer))
  }

  if @ledger.in_doubt.is_empty() or not @folder_retry.is_due() { return }
  var has_said_why = false
  for offer in @ledger.in_doubt.keys() {
    is_stored = @settle_if_stored(offer) catch e {
      if not has_said_why { Log.line("couldn't look for the files that are owed: {e}") }
      has_said_why = true
      continue
    }

    if not is_stored { @ledger.mark_missing(offer) }
  }

  if has_said_why { @folder_retry.put_off() }
}

pub fn Books.write_off(edit self, order: WriteOff, depot: Depot, now: Moment) -> Outcome {
  // **It changes nothing of the folder.**
  claim never uses files except [state.save_write_off]

  // It removes just the files that were left unfinished, and only once that's saved.
  claim before Ledger.left_unfinished(_, _, yard, at) { identical(yard, depot) and at == now }
  claim before Ledger.write_off(_, _, removed) {
    last Ledger.left_unfinished(order: order) returned found
      and removed == found
      and (removed.is_empty() or state.save_write_off(files: removed) returned _)
  }

  claim before state.save_write_off(_, removed) {
    last Ledger.left_unfinished(order: order) returned found and removed == found
  }

  // A repeat gets the same outcome, and removes nothing.
  claim @ledger.outcomes.get(order) == result
  claim if (old @ledger).outcomes.has(order) {
    identical(@ledger, old @ledger) and state.save_write_off never called
  }

  if @ledger.outcomes.get(order) is some(earlier) { return earlier }
  files = @ledger.left_unfinished(order, depot, now)
  if not files.is_empty() {
    state.save_write_off(order, files) catch e {
      Log.line("couldn't save the write-off of {order.name} from {order.truck}: {e}")
      @ledger.fail_write_off(order, files)
      return :not_saved
    }
  }

  @ledger.write_off(order, files)
  for file in files {
    Log.line("wrote off {file.name} from {file.truck}, with hash {codec.hex(file.sha256)}")
  }

  :wrote_off(files.size)
}
