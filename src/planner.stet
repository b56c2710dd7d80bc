// Turns the day's jars into loads and refusals.
//
// The batches are *tallied* by what the kitchen chooses for them. Those that aren't *refused* are
// *grouped* by canner and settings, and each group is then *loaded*.
import ./altitude { Altitude }
import ./capacity { fits }
import ./jars { Batch, Count, Jars, Kind, count_batched, count_of }
import ./kitchen { Choice, Destination, Kitchen, Reason, is_meant_for }
import ./packing
import ./tables { Row, Settings, is_tested }

// `canner_index` is the canner's position in the plan's kitchen.
pub data Load { canner_index: Size, settings: Settings, contents: List<Jars> }

pub data Refusal { jars: Jars, reason: Reason }

pub data Plan { kitchen: Kitchen, loads: List<Load>, refusals: List<Refusal> }

type Tally = Map<(Kind, Choice), Count>
type Groups = Map<Destination, List<Jars>>

// A canner's loads with the same settings come together, in the order in which the harvest first
// needs them.
pub fn plan(harvest: [Batch], rows: [Row], altitude: Altitude, kitchen: Kitchen) -> Plan {
  claim identical(result.kitchen, kitchen)

  // Each jar's load has exactly the settings that the tables give for that jar.
  claim every load in result.loads {
    every jars in load.contents {
      is_tested(rows, jars.kind, kitchen.conditions(load.canner_index, altitude), load.settings)
    }
  }

  // The harm: no jar is heated for less time than any row that covers it asks for.
  claim every load in result.loads {
    every jars in load.contents {
      every row in rows {
        if tables.covers(row, jars.kind, kitchen.conditions(load.canner_index, altitude)) {
          load.settings.minutes >= row.minutes + row.added_minutes
        }
      }
    }
  }

  // Every load is in one of the canners, uses its method and fits by its counts. None is empty.
  claim every load in result.loads {
    load.contents.size > 0 and match kitchen {
      :single(capacity, _) => load.canner_index == 0 and fits(capacity, load.contents)
      :named(canners) => canners.get(load.canner_index) is some(canner)
        and load.settings.method == canner.method
        and fits(canner.capacity, load.contents)
    }
  }

  // A jar is only ever loaded in the canner that was picked for it, or else the first that suits
  // it.
  claim if kitchen is :named(canners) {
    every load in result.loads {
      every jars in load.contents {
        any batch in harvest {
          batch.kind == jars.kind
            and is_meant_for(canners, load.canner_index, rows, batch.kind, altitude, batch.pick)
        }
      }
    }
  }

  // Jars of one kind look alike in a load, so they're counted too: each canner gets exactly those
  // that are due there. Where a batch is due doesn't depend on the other batches.
  claim every which: Selection {
    if which.canner_index is not none {
      count_loaded(which, result.loads) == count_due(which, harvest, rows, altitude, kitchen)
    }
  }

  // The harm: whatever the tables say, a canner gets no jars that were picked for another.
  claim if kitchen is :named(_) {
    every canner_index: Int {
      every kind: Kind {
        count_loaded(Selection { kind, canner_index }, result.loads)
          <= harvest.sum(
            batch => if batch.kind == kind and (batch.pick else canner_index) == canner_index {
              batch.count
            } else {
              0
            }
          )
      }
    }
  }

  // Loads come canner by canner, which the report's totals rely on.
  claim is_by_canner(result.loads)

  // No jar is refused without cause, and the reason that's given is true.
  claim every refusal in result.refusals {
    any batch in harvest {
      batch.kind == refusal.jars.kind
        and kitchen.has_cause(refusal.reason, rows, batch.kind, altitude, batch.pick)
    }
  }

  // No jar is lost, invented or counted twice.
  claim every kind: Kind {
    count_loaded(Selection { kind }, result.loads)
        + count_refused(Selection { kind }, result.refusals)
      == count_batched(kind, harvest)
  }

  var groups = Groups(), refusals = List<Refusal>()
  entries = tally(harvest, rows, altitude, kitchen).entry_list()
  for at, entry in entries {
    invariant every to, group in groups {
      group.size > 0 and every member in group {
        is_chosen(member.kind, :loaded(to), harvest, rows, altitude, kitchen)
      }
    }

    invariant every refusal in refusals {
      is_chosen(refusal.jars.kind, :refused(refusal.reason), harvest, rows, altitude, kitchen)
    }

    invariant every which: Selection {
      count_grouped(which, groups.entry_list()) + count_refused(which, refusals)
        == count_tallied(which, entries[..at])
    }

    jars = Jars { kind: entry.key.0, count: entry.value }
    match entry.key.1 {
      :refused(reason) => refusals.push(Refusal { jars, reason })
      :loaded(to) => groups.get_or_insert(to, []).push(jars)
    }
  }

  Plan { kitchen, loads: make_loads(kitchen, groups), refusals }
}

// Batches of one kind are added together if they end up in the same canner, or are refused for the
// same reason. `jars_file.read` can't do that, since it takes the tables to tell that batches with
// different picks end up together.
fn tally(harvest: [Batch], rows: [Row], altitude: Altitude, kitchen: Kitchen) -> Tally {
  claim every key, _ in result { is_chosen(key.0, key.1, harvest, rows, altitude, kitchen) }
  claim every which: Selection {
    count_tallied(which, result.entry_list()) == count_due(which, harvest, rows, altitude, kitchen)
  }

  var counts = Tally()
  for at, batch in harvest {
    invariant every key, _ in counts { is_chosen(key.0, key.1, harvest, rows, altitude, kitchen) }
    invariant every which: Selection {
      count_tallied(which, counts.entry_list())
        == count_due(which, harvest[..at], rows, altitude, kitchen)
    }

    key = (batch.kind, kitchen.choose(rows, batch.kind, altitude, batch.pick))
    counts[key] = batch.count + (counts.get(key) else 0)
  }

  counts
}

fn make_loads(kitchen: Kitchen, groups: Groups) -> List<Load> {
  proved require every to, group in groups {
    kitchen.capacity(to.canner_index) is some(capacity)
      and every jars in group { capacity.holds.has(jars.kind.size) }
  }

  claim every load in result { fits_in(kitchen, load) }
  claim is_by_canner(result)
  claim every load in result { comes_from(groups, load) }
  claim every which: Selection {
    count_loaded(which, result) == count_grouped(which, groups.entry_list())
  }

  var loads = List<Load>()
  entries = groups.entry_list().sorted_by(entry => entry.key.canner_index)
  for at, entry in entries {
    // The loads so far are in order, and no group that's left belongs ahead of them.
    invariant is_by_canner(loads)
    invariant every load in loads {
      every later in entries[at..] { load.canner_index <= later.key.canner_index }
    }

    invariant every which: Selection {
      count_loaded(which, loads) == count_grouped(which, entries[..at])
    }

    to = entry.key
    capacity = kitchen.capacity(to.canner_index) else panic("the kitchen chose that canner")
    racks = packing.pack(capacity, entry.value)
    loads.append(racks.map(rack => Load {
      canner_index: to.canner_index,
      settings: to.settings,
      contents: rack.contents,
    }))
  }

  loads
}

// The rest defines the terms that the claims above use.

// The choice is the right one for some batch of this kind.
spec fn is_chosen(
  kind: Kind,
  choice: Choice,
  harvest: [Batch],
  rows: [Row],
  altitude: Altitude,
  kitchen: Kitchen,
) -> Bool {
  any batch in harvest {
    batch.kind == kind and match choice {
      :loaded(to) => kitchen.is_right_destination(to, rows, batch.kind, altitude, batch.pick)
      :refused(reason) => kitchen.has_cause(reason, rows, batch.kind, altitude, batch.pick)
    }
  }
}

spec fn is_by_canner(loads: [Load]) -> Bool {
  every at in 1..loads.size { loads[at - 1].canner_index <= loads[at].canner_index }
}

spec fn fits_in(kitchen: Kitchen, load: Load) -> Bool {
  load.contents.size > 0
    and kitchen.capacity(load.canner_index) is some(capacity)
    and fits(capacity, load.contents)
}

spec fn comes_from(groups: Groups, load: Load) -> Bool {
  groups.get(Destination { canner_index: load.canner_index, settings: load.settings })
      is some(group)
    and every jars in load.contents {
      any given in group { given.kind == jars.kind }
    }
}

// Which jars are counted: those of one kind in one canner or, with no canner, all of that kind,
// loaded or refused. Each stage of planning has a count, and is proved to pass it on unchanged.
data Selection { kind: Kind, canner_index: Int? = none }

spec fn Selection.has_canner(self, at: Int) -> Bool { (@canner_index else at) == at }

spec fn count_due(
  which: Selection,
  harvest: [Batch],
  rows: [Row],
  altitude: Altitude,
  kitchen: Kitchen,
) -> Int {
  harvest.sum(batch => {
    is_due = if which.canner_index is some(at) {
      kitchen.must_load_in(at, rows, batch.kind, altitude, batch.pick)
    } else {
      true
    }

    if batch.kind == which.kind and is_due { batch.count } else { 0 }
  })
}

spec fn count_tallied(which: Selection, entries: [MapEntry<(Kind, Choice), Count>]) -> Int {
  entries.sum(entry => {
    is_selected = match entry.key.1 {
      :loaded(to) => which.has_canner(to.canner_index)
      :refused(_) => which.canner_index is none
    }

    if entry.key.0 == which.kind and is_selected { entry.value } else { 0 }
  })
}

spec fn count_refused(which: Selection, refusals: [Refusal]) -> Int {
  refusals.sum(refusal => if refusal.jars.kind == which.kind and which.canner_index is none {
    refusal.jars.count
  } else {
    0
  })
}

spec fn count_grouped(which: Selection, entries: [MapEntry<Destination, List<Jars>>]) -> Int {
  entries.sum(entry => if which.has_canner(entry.key.canner_index) {
    count_of(which.kind, entry.value)
  } else {
    0
  })
}

spec fn count_loaded(which: Selection, loads: [Load]) -> Int {
  loads.sum(load => if which.has_canner(load.canner_index) {
    count_of(which.kind, load.contents)
  } else {
    0
  })
}
