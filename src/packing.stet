// Divides jars that have the same settings among loads.
//
// The largest jars go first, and each goes in the first load that has room. With one size, that
// makes the fewest loads possible. With several, it may not.
import ./capacity { Capacity, fits, parts_per_jar, parts_taken }
import ./jars { Count, Jars, Kind, count_of }

// One load's jars, and the parts of the canner that they leave empty.
pub data Rack { contents: List<Jars>, free_parts: Int }

spec fn is_sound(capacity: Capacity, rack: Rack) -> Bool {
  rack.contents.size > 0
    and fits(capacity, rack.contents)
    and rack.free_parts == capacity.parts - parts_taken(capacity, rack.contents)
}

pub spec fn count_racked(kind: Kind, racks: [Rack]) -> Int {
  racks.sum(rack => count_of(kind, rack.contents))
}

pub fn pack(capacity: Capacity, group: [Jars]) -> List<Rack> {
  proved require every jars in group { capacity.holds.has(jars.kind.size) }
  claim every rack in result { rack.contents.size > 0 and fits(capacity, rack.contents) }
  claim every kind: Kind { count_racked(kind, result) == count_of(kind, group) }
  claim every rack in result {
    every jars in rack.contents {
      any given in group { given.kind == jars.kind }
    }
  }

  largest_first = group.sorted_by(jars => capacity.holds.get(jars.kind.size) else 0)
  var racks = List<Rack>(), first_open = 0, previous_share = 0
  for at, jars in largest_first {
    invariant every kind: Kind {
      count_racked(kind, racks) == count_of(kind, largest_first[..at])
    }

    share = capacity.share(jars.kind.size) else panic("the capacity holds every size in the group")

    // A rack that had no room for one jar has none for the next, unless that one is smaller.
    if share != previous_share { first_open = 0 }
    previous_share = share
    first_open = place(edit racks, first_open, capacity, jars, share)
  }

  racks
}

// Puts the jars on the racks from `first_open` on, and adds racks as it needs them. Returns the
// position of the last rack that it used.
fn place(
  edit racks: List<Rack>,
  first_open: Int,
  capacity: Capacity,
  jars: Jars,
  share: Count,
) -> Int {
  proved require 0 <= first_open <= racks.size
  proved require capacity.holds.has(jars.kind.size)
  proved require share == parts_per_jar(capacity, jars.kind.size) and share <= capacity.parts
  proved require every rack in racks { is_sound(capacity, rack) }
  claim 0 <= result <= racks.size
  claim every rack in racks { is_sound(capacity, rack) }
  claim every kind: Kind {
    count_racked(kind, racks) == count_racked(kind, old racks) + count_of(kind, [jars])
  }

  var left: Int = jars.count, at = first_open
  loop {
    invariant left >= 1 and 0 <= at <= racks.size
    invariant every rack in racks { is_sound(capacity, rack) }
    invariant every kind: Kind {
      count_racked(kind, racks)
        == count_racked(kind, old racks) + if kind == jars.kind { jars.count - left } else { 0 }
    }

    if at == racks.size {
      racks.push(Rack { contents: [], free_parts: capacity.parts })
    }

    edit rack = racks[at]
    count = min(left, rack.free_parts / share)
    if count > 0 {
      rack.contents.push(Jars { kind: jars.kind, count })
      rack.free_parts -= count * share
      left -= count
    }

    if left == 0 { return at }
    at += 1
  }
}
