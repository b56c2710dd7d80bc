// Turns the day's jars into loads and refusals.
import ./canner { Canner, fits }
import ./jars { Jars, Kind, count_of }
import ./kitchen { Reason }
import ./packing
import ./tables { Conditions, Row, Settings, explains, is_tested, needs_a_guess }

pub data Load { settings: Settings, contents: List<Jars> }

pub data Refusal { jars: Jars, reason: Reason }

pub data Plan { loads: List<Load>, refusals: List<Refusal> }

type Groups = Map<Settings, List<Jars>>

spec fn count_grouped(kind: Kind, groups: Groups) -> Int {
  groups.values().sum(group => count_of(kind, group))
}

spec fn count_loaded(kind: Kind, loads: [Load]) -> Int {
  loads.sum(load => count_of(kind, load.contents))
}

spec fn count_refused(kind: Kind, refusals: [Refusal]) -> Int {
  refusals.sum(refusal => if refusal.jars.kind == kind { refusal.jars.count } else { 0 })
}

// Loads with the same settings come together, in the order in which the harvest first needs them.
pub fn plan(harvest: [Jars], rows: [Row], conditions: Conditions, canner: Canner) -> Plan {
  // Each jar's load has exactly the settings that the tables give for that jar.
  claim every load in result.loads {
    every jars in load.contents { is_tested(rows, jars.kind, conditions, load.settings) }
  }

  // The harm: no jar is heated for less time than any row that covers it asks for.
  claim every load in result.loads {
    every jars in load.contents {
      every row in rows {
        if tables.covers(row, jars.kind, conditions) {
          load.settings.minutes >= row.minutes + row.added_minutes
        }
      }
    }
  }

  // Every load fits, and none is empty.
  claim every load in result.loads { load.contents.size > 0 and fits(canner, load.contents) }

  // No jar is refused without cause.
  claim every refusal in result.refusals {
    match refusal.reason {
      :not_in_tables(_) => needs_a_guess(rows, refusal.jars.kind, conditions)
      :not_in_canner => not canner.holds.has(refusal.jars.kind.size)
      :needs_canner(_) => false
    }
  }

  // The reason that's given is true of that jar and these tables.
  claim every refusal in result.refusals {
    if refusal.reason is :not_in_tables(gap) { explains(gap, rows, refusal.jars.kind, conditions) }
  }

  // No jar is lost, invented or counted twice.
  claim every kind: Kind {
    count_loaded(kind, result.loads) + count_refused(kind, result.refusals)
      == count_of(kind, harvest)
  }

  var groups = Groups(), refusals = List<Refusal>()
  for at, jars in harvest {
    invariant every settings, group in groups {
      every member in group { is_tested(rows, member.kind, conditions, settings) }
    }

    invariant every _, group in groups {
      every member in group { canner.holds.has(member.kind.size) }
    }

    invariant every kind: Kind {
      count_grouped(kind, groups) + count_refused(kind, refusals) == count_of(kind, harvest[..at])
    }

    match tables.look_up(rows, jars.kind, conditions) {
      :uncovered(gap) => refusals.push(Refusal { jars, reason: :not_in_tables(gap) })
      :covered(_) if not canner.holds.has(jars.kind.size) =>
        refusals.push(Refusal { jars, reason: :not_in_canner })
      :covered(settings) => groups.get_or_insert(settings, []).push(jars)
    }
  }

  Plan { loads: make_loads(canner, groups), refusals }
}

fn make_loads(canner: Canner, groups: Groups) -> List<Load> {
  proved require every _, group in groups {
    every jars in group { canner.holds.has(jars.kind.size) }
  }

  claim every load in result { load.contents.size > 0 and fits(canner, load.contents) }
  claim every load in result { comes_from(groups, load) }
  claim every kind: Kind { count_loaded(kind, result) == count_grouped(kind, groups) }

  var loads = List<Load>()
  entries = groups.entry_list()
  for at, entry in entries {
    invariant every kind: Kind {
      count_loaded(kind, loads) == entries[..at].sum(done => count_of(kind, done.value))
    }

    racks = packing.pack(canner, entry.value)
    loads.append(racks.map(rack => Load { settings: entry.key, contents: rack.contents }))
  }

  loads
}

spec fn comes_from(groups: Groups, load: Load) -> Bool {
  groups.get(load.settings) is some(group) and every jars in load.contents {
    any given in group { given.kind == jars.kind }
  }
}
