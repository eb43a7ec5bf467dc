// Keeps the store's copy of the map up to date.
import /share/terms { Bay }
import ./radio_map { RadioMap }
import ./retry { Retry }
import ./state

pub type MapSaver {
  pub readonly saved: ProofOnly<RadioMap>,  // the map as it was last saved, or loaded
  // the bays that the map knows more about than the store does
  pub readonly unsaved: Set<Bay> = Set(),
  pub readonly retry: Retry = Retry {},
}

pub fn MapSaver.new(loaded: RadioMap) -> MapSaver { MapSaver { saved: proof_only(loaded) } }

pub fn MapSaver.mark_changed(edit self, bays: [Bay]) {
  claim every bay in (old @unsaved).keys() { @unsaved.keys().has(bay) }
  claim every bay in bays { @unsaved.keys().has(bay) }

  @unsaved.extend(bays)
}

// If this fails, turns go on by the map that's in memory.
pub fn MapSaver.save(edit self, map: RadioMap) {
  // The map counts as saved only once it has been, for every bay on the list.
  claim identical(@saved, old @saved) or any state.save_map(written, bays) returned _ {
    identical(written, @saved) and every bay in old @unsaved { bays.has(bay) }
  }

  // A save is put off only by one that failed.
  claim @unsaved.is_empty()
    or state.save_map failed _
    or any Clock.monotonic returned now { now < old @retry.at }
  claim @retry == old @retry or state.save_map failed _

  if @unsaved.is_empty() or not @retry.is_due() { return }
  state.save_map(map, @unsaved.keys()) catch e {
    Log.line("couldn't save the map: {e}")
    return @retry.put_off()
  }

  @unsaved.clear()
  @saved = proof_only(map)
}
