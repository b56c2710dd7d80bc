// Turns the day's jars into loads and refusals.
import ./altitude { Altitude }
import ./capacity { fits }
import ./jars { Batch, Count, Jars, Kind, count_batched, count_of }
import ./kitchen { Choice, Destination, Kitchen, Reason, is_meant_for }
import ./packing
import ./tables { Row, Settings, is_tested }

// `canner_index` is the canner's position in the plan's kitchen.
pub data Load { canner_index: Size, settings: Settings, contents: List<Jars> }

pub data Refusal { jars: Jars, reason: Reason }

pub data Plan { kitchen: Kitchen, loads: List<Load>, refusals: List<Refusal> }

type Tally = Map<(Kind, Choice), Count>
type Groups = Map<Destination, List<Jars>>

spec fn count_tallied(kind: Kind, entries: [MapEntry<(Kind, Choice), Count>]) -> Int {
  entries.sum(entry => if entry.key.0 == kind { entry.value } else { 0 })
}

spec fn count_grouped(kind: Kind, groups: Groups) -> Int {
  groups.values().sum(group => count_of(kind, group))
}

spec fn count_loaded(kind: Kind, loads: [Load]) -> Int {
  loads.sum(load => count_of(kind, load.contents))
}

spec fn count_refused(kind: Kind, refusals: [Refusal]) -> Int {
  refusals.sum(refusal => if refusal.jars.kind == kind { refusal.jars.count } else { 0 })
}

// These count the jars of one kind for one canner, from the harvest to the loads.
spec fn count_due_in(
  canner_index: Int,
  kind: Kind,
  harvest: [Batch],
  rows: [Row],
  altitude: Altitude,
  kitchen: Kitchen,
) -> Int {
  harvest.sum(
    batch => if batch.kind == kind
        and kitchen.must_load_in(canner_index, rows, batch.kind, altitude, batch.pick) {
      batch.count
    } else {
      0
    }
  )
}

spec fn count_tallied_in(
  canner_index: Int,
  kind: Kind,
  entries: [MapEntry<(Kind, Choice), Count>],
) -> Int {
  entries.sum(
    entry => if entry.key.0 == kind
        and entry.key.1 is :loaded(to)
        and to.canner_index == canner_index {
      entry.value
    } else {
      0
    }
  )
}

spec fn count_grouped_in(
  canner_index: Int,
  kind: Kind,
  entries: [MapEntry<Destination, List<Jars>>],
) -> Int {
  entries.sum(entry => if entry.key.canner_index == canner_index {
    count_of(kind, entry.value)
  } else {
    0
  })
}

spec fn count_loaded_in(canner_index: Int, kind: Kind, loads: [Load]) -> Int {
  loads.sum(load => if load.canner_index == canner_index {
    count_of(kind, load.contents)
  } else {
    0
  })
}

// A canner's loads with the same settings come together, in the order in which the harvest first
// needs them.
pub fn plan(harvest: [Batch], rows: [Row], altitude: Altitude, kitchen: Kitchen) -> Plan {
  claim identical(result.kitchen, kitchen)

  // Each jar's load has exactly the settings that the tables give for that jar.
  claim every load in result.loads {
    every jars in load.contents {
      is_tested(rows, jars.kind, kitchen.conditions(load.canner_index, altitude), load.settings)
    }
  }

  // The harm: no jar is heated for less time than any row that covers it asks for.
  claim every load in result.loads {
    every jars in load.contents {
      every row in rows {
        if tables.covers(row, jars.kind, kitchen.conditions(load.canner_index, altitude)) {
          load.settings.minutes >= row.minutes + row.added_minutes
        }
      }
    }
  }

  // Every load is in one of the canners, uses its method and fits by its counts. None is empty.
  claim every load in result.loads {
    load.contents.size > 0 and match kitchen {
      :single(capacity, _) => load.canner_index == 0 and fits(capacity, load.contents)
      :named(canners) => canners.get(load.canner_index) is some(canner)
        and load.settings.method == canner.method
        and fits(canner.capacity, load.contents)
    }
  }

  // A jar is only ever loaded in the canner that was picked for it, or else the first that suits
  // it.
  claim if kitchen is :named(canners) {
    every load in result.loads {
      every jars in load.contents {
        any batch in harvest {
          batch.kind == jars.kind
            and is_meant_for(canners, load.canner_index, rows, batch.kind, altitude, batch.pick)
        }
      }
    }
  }

  // Jars of one kind look alike in a load, so they're counted too: each canner gets exactly those
  // that are due there. Where a batch is due doesn't depend on the other batches.
  claim every canner_index: Int {
    every kind: Kind {
      count_loaded_in(canner_index, kind, result.loads)
        == count_due_in(canner_index, kind, harvest, rows, altitude, kitchen)
    }
  }

  // The harm: whatever the tables say, a canner gets no jars that were picked for another.
  claim if kitchen is :named(_) {
    every canner_index: Int {
      every kind: Kind {
        count_loaded_in(canner_index, kind, result.loads)
          <= harvest.sum(
            batch => if batch.kind == kind and (batch.pick else canner_index) == canner_index {
              batch.count
            } else {
              0
            }
          )
      }
    }
  }

  // Loads come canner by canner, which the report's totals rely on.
  claim is_by_canner(result.loads)

  // No jar is refused without cause, and the reason that's given is true.
  claim every refusal in result.refusals {
    any batch in harvest {
      batch.kind == refusal.jars.kind
        and kitchen.has_cause(refusal.reason, rows, batch.kind, altitude, batch.pick)
    }
  }

  // No jar is lost, invented or counted twice.
  claim every kind: Kind {
    count_loaded(kind, result.loads) + count_refused(kind, result.refusals)
      == count_batched(kind, harvest)
  }

  var groups = Groups(), refusals = List<Refusal>()
  entries = tally(harvest, rows, altitude, kitchen).entry_list()
  for at, entry in entries {
    invariant every to, group in groups {
      group.size > 0 and every member in group {
        is_chosen(member.kind, :loaded(to), harvest, rows, altitude, kitchen)
      }
    }

    invariant every refusal in refusals {
      is_chosen(refusal.jars.kind, :refused(refusal.reason), harvest, rows, altitude, kitchen)
    }

    invariant every kind: Kind {
      count_grouped(kind, groups) + count_refused(kind, refusals)
        == count_tallied(kind, entries[..at])
    }

    invariant every canner_index: Int {
      every kind: Kind {
        count_grouped_in(canner_index, kind, groups.entry_list())
          == count_tallied_in(canner_index, kind, entries[..at])
      }
    }

    jars = Jars { kind: entry.key.0, count: entry.value }
    match entry.key.1 {
      :refused(reason) => refusals.push(Refusal { jars, reason })
      :loaded(to) => groups.get_or_insert(to, []).push(jars)
    }
  }

  Plan { kitchen, loads: make_loads(kitchen, groups), refusals }
}

// Batches of one kind are added together if they end up in the same canner, or are refused for the
// same reason.
fn tally(harvest: [Batch], rows: [Row], altitude: Altitude, kitchen: Kitchen) -> Tally {
  claim every key, _ in result { is_chosen(key.0, key.1, harvest, rows, altitude, kitchen) }
  claim every kind: Kind {
    count_tallied(kind, result.entry_list()) == count_batched(kind, harvest)
  }

  claim every canner_index: Int {
    every kind: Kind {
      count_tallied_in(canner_index, kind, result.entry_list())
        == count_due_in(canner_index, kind, harvest, rows, altitude, kitchen)
    }
  }

  var counts = Tally()
  for at, batch in harvest {
    invariant every key, _ in counts { is_chosen(key.0, key.1, harvest, rows, altitude, kitchen) }
    invariant every kind: Kind {
      count_tallied(kind, counts.entry_list()) == count_batched(kind, harvest[..at])
    }

    invariant every canner_index: Int {
      every kind: Kind {
        count_tallied_in(canner_index, kind, counts.entry_list())
          == count_due_in(canner_index, kind, harvest[..at], rows, altitude, kitchen)
      }
    }

    key = (batch.kind, kitchen.choose(rows, batch.kind, altitude, batch.pick))
    counts[key] = batch.count + (counts.get(key) else 0)
  }

  counts
}

fn make_loads(kitchen: Kitchen, groups: Groups) -> List<Load> {
  proved require every to, group in groups {
    kitchen.capacity(to.canner_index) is some(capacity)
      and every jars in group { capacity.holds.has(jars.kind.size) }
  }

  claim every load in result { fits_in(kitchen, load) }
  claim is_by_canner(result)
  claim every load in result { comes_from(groups, load) }
  claim every kind: Kind { count_loaded(kind, result) == count_grouped(kind, groups) }
  claim every canner_index: Int {
    every kind: Kind {
      count_loaded_in(canner_index, kind, result)
        == count_grouped_in(canner_index, kind, groups.entry_list())
    }
  }

  var loads = List<Load>()
  entries = groups.entry_list().sorted_by(entry => entry.key.canner_index)
  for at, entry in entries {
    // The loads so far are in order, and no group that's left belongs ahead of them.
    invariant is_by_canner(loads)
    invariant every load in loads {
      every later in entries[at..] { load.canner_index <= later.key.canner_index }
    }

    invariant every kind: Kind {
      count_loaded(kind, loads) == entries[..at].sum(done => count_of(kind, done.value))
    }

    invariant every canner_index: Int {
      every kind: Kind {
        count_loaded_in(canner_index, kind, loads)
          == count_grouped_in(canner_index, kind, entries[..at])
      }
    }

    to = entry.key
    capacity = kitchen.capacity(to.canner_index) else panic("the kitchen chose that canner")
    racks = packing.pack(capacity, entry.value)
    loads.append(racks.map(rack => Load {
      canner_index: to.canner_index,
      settings: to.settings,
      contents: rack.contents,
    }))
  }

  loads
}

// The choice is the right one for some batch of this kind.
spec fn is_chosen(
  kind: Kind,
  choice: Choice,
  harvest: [Batch],
  rows: [Row],
  altitude: Altitude,
  kitchen: Kitchen,
) -> Bool {
  any batch in harvest {
    batch.kind == kind and match choice {
      :loaded(to) => kitchen.is_right_destination(to, rows, batch.kind, altitude, batch.pick)
      :refused(reason) => kitchen.has_cause(reason, rows, batch.kind, altitude, batch.pick)
    }
  }
}

spec fn is_by_canner(loads: [Load]) -> Bool {
  every at in 1..loads.size { loads[at - 1].canner_index <= loads[at].canner_index }
}

spec fn fits_in(kitchen: Kitchen, load: Load) -> Bool {
  load.contents.size > 0
    and kitchen.capacity(load.canner_index) is some(capacity)
    and fits(capacity, load.contents)
}

spec fn comes_from(groups: Groups, load: Load) -> Bool {
  groups.get(Destination { canner_index: load.canner_index, settings: load.settings })
      is some(group)
    and every jars in load.contents {
      any given in group { given.kind == jars.kind }
    }
}
