// Fills a turn with bays that can share it.
import /share/terms { Bay, Mark }
import ./planner { GroupSize, Turn, is_safe }
import ./radio_map { RadioMap }

// One newcomer may be untested with the others, so that a good turn clears many pairs at once, and
// a bad one has few suspects.
type Group { bays: List<Bay> = [], newcomer: Bay? = none }

// Takes the first candidate, and then each that fits.
pub fn gather(candidates: [Bay], map: RadioMap, max_group: GroupSize) -> Turn {
  claim is_safe(result.mark, result.bays, map) and result.bays.size <= max_group
  claim result.bays.first() == candidates.first()
    and every bay in result.bays { candidates.has(bay) }
  claim result.bays.all_distinct(bay => bay) and result.mark is not :retest
  claim every i in 0..candidates.size {
    has_or_keeps_out(result.bays, candidates, i, map, max_group)
  }

  var group = Group {}
  group.fill(candidates, map, max_group)
  Turn { mark: group.mark(), bays: group.bays }
}

// Takes the leader, then each bay on last call that can be fitted in, and then each other that
// fits.
pub fn gather_for_last_call(
  leader: Bay,
  last_call: [Bay],
  others: [Bay],
  map: RadioMap,
  max_group: GroupSize,
) -> Turn {
  claim is_safe(result.mark, result.bays, map) and result.mark is not :retest
  claim result.bays.all_distinct(bay => bay) and 1 <= result.bays.size <= max_group
  claim result.bays.has(leader)
    and every bay in result.bays { bay == leader or last_call.has(bay) or others.has(bay) }
  claim every i in 0..last_call.size {
    has_or_yields(result.bays, leader, last_call, i, map, max_group)
  }

  var group = Group { bays: [leader] }
  for done, bay in last_call {
    invariant group.is_sound(map, max_group) and group.bays.has(leader)
    invariant every it in group.bays { it == leader or last_call[..done].has(it) }
    invariant every i in 0..done {
      has_or_yields(group.bays, leader, last_call, i, map, max_group)
    }

    invariant done > 0 or group.newcomer is none

    if not group.is_open_to(bay, map, max_group) { continue }
    group.swap_newcomer_for(bay, map)
    group.add_if_it_fits(bay, map)
  }

  group.fill(others, map, max_group)
  Turn { mark: group.mark(), bays: group.bays }
}

fn Group.mark(self) -> Mark {
  if @newcomer is none { :regular } else { :trial }
}

fn Group.fill(edit self, candidates: [Bay], map: RadioMap, max_group: GroupSize) {
  proved require @is_sound(map, max_group)
  claim @is_sound(map, max_group) and @grew_from(old self, candidates, max_group)
  claim if (old self).is_new() {
    @bays.first() == candidates.first()
      and every i in 0..candidates.size { has_or_keeps_out(@bays, candidates, i, map, max_group) }
  }

  for done, bay in candidates {
    invariant @is_sound(map, max_group) and @grew_from(old self, candidates[..done], max_group)
    invariant if (old self).is_new() {
      @bays.first() == candidates[..done].first()
        and (done > 1 or @newcomer is none)
        and every i in 0..done { has_or_keeps_out(@bays, candidates, i, map, max_group) }
    }

    if @bays.size == max_group { break }
    if @is_open_to(bay, map, max_group) { @add_if_it_fits(bay, map) }
  }
}

// There's room, and the bay isn't a member or kept from one.
fn Group.is_open_to(self, bay: Bay, map: RadioMap, max_group: GroupSize) -> Bool {
  @bays.size < max_group
    and not @bays.has(bay)
    and @bays.all(member => map.link(member, bay) is :compatible | :untested)
}

// A member that's untested with this bay, and isn't the newcomer.
fn Group.stranger_to(self, bay: Bay, map: RadioMap) -> Bay? {
  @bays.first_where(member => member != @newcomer and map.link(member, bay) is :untested)
}

// It doesn't fit if it would be a second newcomer.
fn Group.add_if_it_fits(edit self, bay: Bay, map: RadioMap) {
  if @stranger_to(bay, map) is not none {
    if @newcomer is not none { return }
    @newcomer = bay
  }

  @bays.push(bay)
}

// If one member is the only one that's untested with this bay or with the newcomer, it can be the
// newcomer instead, and then the bay fits.
fn Group.swap_newcomer_for(edit self, bay: Bay, map: RadioMap) {
  former = @newcomer else return
  stranger = @stranger_to(bay, map) else return
  rest = @bays.filter(member => member != stranger)
  if is_known_to_fit(former, rest, map) and is_known_to_fit(bay, rest, map) { @newcomer = stranger }
}

fn is_known_to_fit(bay: Bay, group: [Bay], map: RadioMap) -> Bool {
  group.all(member => member == bay or map.link(member, bay) is :compatible)
}

// A candidate is left out only for earlier ones, and the second never for being untested.
spec fn has_or_keeps_out(
  bays: [Bay],
  candidates: [Bay],
  i: Int,
  map: RadioMap,
  max_group: Int,
) -> Bool {
  bay = candidates.get(i) else return true
  bays.has(bay)
    or (bays.size == max_group and every it in bays { candidates[..i].has(it) })
    or any it in bays {
      candidates[..i].has(it)
        and map.link(it, bay) is not :compatible
        and (i > 1 or map.link(it, bay) is not :untested)
    }
}

// A bay on last call is left out only for the leader or for earlier ones, and the first never for
// being untested.
pub spec fn has_or_yields(
  bays: [Bay],
  leader: Bay,
  last_call: [Bay],
  i: Int,
  map: RadioMap,
  max_group: Int,
) -> Bool {
  bay = last_call.get(i) else return true
  bays.has(bay)
    or (bays.size == max_group and every it in bays { it == leader or last_call[..i].has(it) })
    or any it in bays {
      (it == leader or last_call[..i].has(it))
        and map.link(it, bay) is not :compatible
        and (i > 0 or map.link(it, bay) is not :untested)
    }
}

spec fn Group.is_new(self) -> Bool { @bays.is_empty() and @newcomer is none }

spec fn Group.is_sound(self, map: RadioMap, max_group: Int) -> Bool {
  @bays.size <= max_group and @bays.all_distinct(bay => bay) and every a in @bays {
    every b in @bays {
      a == b
        or map.link(a, b) is :compatible
        or (map.link(a, b) is :untested and @newcomer is not none)
    }
  }
}

// It has lost nobody, and has gained only these candidates, and only if it had room.
spec fn Group.grew_from(self, earlier: Group, candidates: [Bay], max_group: Int) -> Bool {
  (every bay in earlier.bays { @bays.has(bay) })
    and (every bay in @bays { earlier.bays.has(bay) or candidates.has(bay) })
    and (earlier.bays.size < max_group or @bays == earlier.bays)
}
