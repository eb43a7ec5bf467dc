// Stores a file whose chunks have all arrived, and tells its truck.
part of station

fn Station.deliver(edit self, bay: Bay) {
  // A truck isn't sent away before it has finished, and takes nobody with it.
  proved require @depot.is_finished(bay)
  claim @depot.has_freed_just(bay, old @depot)

  claim before Gate.confirm(_, caller) {
    (old @admitted).get(bay) is some(arrival)
      and caller == arrival.caller
      and any Archive.save(_, file) returned _ { file.offer == arrival.hello.offer }
  }

  claim before Ledger.settle(_, settled) {
    any Archive.save(_, file) returned _ { file.offer == settled }
  }

  claim every Archive.save(_, file) returned _ { not @books.ledger.debts.has(file.offer) }

  caller = @caller_in(bay)
  file = @depot.visit(bay).upload.assemble() else {
    @books.refuse(@depot.visit(bay).upload.offer, :damaged)
    @depot.dismiss(bay)
    return @gate.send(caller, :refused(:damaged))
  }

  @books.store(file) catch e {
    Log.line("couldn't save {file.offer.name} from {file.offer.truck}: {e}")
    @books.refuse(file.offer, :not_saved)
    @depot.set_aside_upload(bay)
    return @gate.send(caller, :refused(:not_saved))
  }

  Log.line("stored {file.offer.name} from {file.offer.truck} in bay {bay}")
  @depot.dismiss(bay)
  @gate.confirm(caller)
}
