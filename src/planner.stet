// Turns the day's jars into loads and refusals.
import ./altitude { Altitude }
import ./canner { fits }
import ./jars { Batch, Count, Jars, Kind, count_batched, count_of }
import ./kitchen { Choice, Destination, Kitchen, Reason, is_meant_for }
import ./packing
import ./tables { Row, Settings, is_tested }

// `canner` is a position in the plan's kitchen.
pub data Load { canner: Size, settings: Settings, contents: List<Jars> }

pub data Refusal { jars: Jars, reason: Reason }

pub data Plan { kitchen: Kitchen, loads: List<Load>, refusals: List<Refusal> }

type Tally = Map<(Kind, Choice), Count>
type Groups = Map<Destination, List<Jars>>

spec fn count_grouped(kind: Kind, groups: Groups) -> Int {
  groups.values().sum(group => count_of(kind, group))
}

spec fn count_loaded(kind: Kind, loads: [Load]) -> Int {
  loads.sum(load => count_of(kind, load.contents))
}

spec fn count_refused(kind: Kind, refusals: [Refusal]) -> Int {
  refusals.sum(refusal => if refusal.jars.kind == kind { refusal.jars.count } else { 0 })
}

// A canner's loads with the same settings come together, in the order in which the harvest first
// needs them.
pub fn plan(harvest: [Batch], rows: [Row], altitude: Altitude, kitchen: Kitchen) -> Plan {
  claim identical(result.kitchen, kitchen)

  // Each jar's load has exactly the settings that the tables give for that jar.
  claim every load in result.loads {
    every jars in load.contents {
      is_tested(rows, jars.kind, kitchen.conditions(load.canner, altitude), load.settings)
    }
  }

  // The harm: no jar is heated for less time than any row that covers it asks for.
  claim every load in result.loads {
    every jars in load.contents {
      every row in rows {
        if tables.covers(row, jars.kind, kitchen.conditions(load.canner, altitude)) {
          load.settings.minutes >= row.minutes + row.added_minutes
        }
      }
    }
  }

  // Every load is in one of the canners, uses its method and fits by its counts. None is empty.
  claim every load in result.loads {
    load.contents.size > 0 and match kitchen {
      :single(canner, _) => load.canner == 0 and fits(canner, load.contents)
      :named(canners) => canners.get(load.canner) is some(named)
        and load.settings.method == named.method
        and fits(named.canner, load.contents)
    }
  }

  // A jar is only ever loaded in the canner that was picked for it, or else the first that suits
  // it.
  claim if kitchen is :named(canners) {
    every load in result.loads {
      every jars in load.contents {
        any batch in harvest {
          batch.kind == jars.kind
            and is_meant_for(canners, load.canner, rows, batch.kind, altitude, batch.pick)
        }
      }
    }
  }

  // Loads come canner by canner, which the report's totals rely on.
  claim is_by_canner(result.loads)

  // No jar is refused without cause, and the reason that's given is true.
  claim every refusal in result.refusals {
    any batch in harvest {
      batch.kind == refusal.jars.kind
        and kitchen.has_cause(refusal.reason, rows, batch.kind, altitude, batch.pick)
    }
  }

  // No jar is lost, invented or counted twice.
  claim every kind: Kind {
    count_loaded(kind, result.loads) + count_refused(kind, result.refusals)
      == count_batched(kind, harvest)
  }

  var groups = Groups(), refusals = List<Refusal>()
  for (kind, choice), count in tally(harvest, rows, altitude, kitchen) {
    jars = Jars { kind, count }
    match choice {
      :refused(reason) => refusals.push(Refusal { jars, reason })
      :loaded(to) => groups.get_or_insert(to, []).push(jars)
    }
  }

  Plan { kitchen, loads: make_loads(kitchen, groups), refusals }
}

// Batches of one kind are added together if they end up in the same canner, or are refused for the
// same reason.
fn tally(harvest: [Batch], rows: [Row], altitude: Altitude, kitchen: Kitchen) -> Tally {
  var counts = Tally()
  for batch in harvest {
    key = (batch.kind, kitchen.choose(rows, batch.kind, altitude, batch.pick))
    counts[key] = batch.count + (counts.get(key) else 0)
  }

  counts
}

fn make_loads(kitchen: Kitchen, groups: Groups) -> List<Load> {
  proved require every to, group in groups {
    kitchen.canner(to.canner) is some(canner)
      and every jars in group { canner.holds.has(jars.kind.size) }
  }

  claim every load in result { fits_in(kitchen, load) }
  claim is_by_canner(result)
  claim every load in result { comes_from(groups, load) }
  claim every kind: Kind { count_loaded(kind, result) == count_grouped(kind, groups) }

  var loads = List<Load>()
  entries = groups.entry_list().sorted_by(entry => entry.key.canner)
  for at, entry in entries {
    // The loads so far are in order, and no group that's left belongs ahead of them.
    invariant is_by_canner(loads)
    invariant every load in loads {
      every later in entries[at..] { load.canner <= later.key.canner }
    }

    invariant every kind: Kind {
      count_loaded(kind, loads) == entries[..at].sum(done => count_of(kind, done.value))
    }

    to = entry.key
    canner = kitchen.canner(to.canner) else panic("the kitchen chose that canner")
    racks = packing.pack(canner, entry.value)
    loads.append(racks.map(rack => Load {
      canner: to.canner,
      settings: to.settings,
      contents: rack.contents,
    }))
  }

  loads
}

spec fn is_by_canner(loads: [Load]) -> Bool {
  every at in 1..loads.size { loads[at - 1].canner <= loads[at].canner }
}

spec fn fits_in(kitchen: Kitchen, load: Load) -> Bool {
  load.contents.size > 0
    and kitchen.canner(load.canner) is some(canner)
    and fits(canner, load.contents)
}

spec fn comes_from(groups: Groups, load: Load) -> Bool {
  groups.get(Destination { canner: load.canner, settings: load.settings }) is some(group)
    and every jars in load.contents {
      any given in group { given.kind == jars.kind }
    }
}
