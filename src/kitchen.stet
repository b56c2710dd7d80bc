// The canners that the day is planned for, and which of them each kind of jar goes to.
import ./altitude { Altitude }
import ./canner { Canner }
import ./jars { Kind }
import ./tables {
  Conditions, Gap, Method, Row, Settings, covers, explains, is_tested, needs_a_guess,
}

// A canner from the canners file.
pub data NamedCanner { name: Text, method: Method, canner: Canner }

// A canner is known by its position, which is 0 for a single one.
pub type Kitchen =
  | single(Canner, Method?)   // From --holds and --method.
  | named(List<NamedCanner>)  // From --canners, with the preferred ones first.

pub type Reason =
  | not_in_tables(Gap)
  | not_in_canner
  | needs_canner(List<Method>)  // The methods that cover the jar.

// Jars may share a load only if they have the same destination.
pub data Destination { canner: Size, settings: Settings }

pub type Choice = loaded(Destination) | refused(Reason)

pub fn Kitchen.canner(self, at: Size) -> read Canner? {
  match self {
    :single(canner, _) => if at == 0 { canner } else { none }
    :named(canners) => canners.get(at)?.canner
  }
}

// Which of the tables' rows count for one canner.
pub spec fn Kitchen.conditions(self, at: Int, altitude: Altitude) -> Conditions {
  match self {
    :single(_, method) => Conditions { altitude, method }
    :named(canners) => Conditions { altitude, method: canners.get(at)?.method }
  }
}

spec fn is_covered_by(method: Method, rows: [Row], kind: Kind, altitude: Altitude) -> Bool {
  any row in rows { covers(row, kind, Conditions { altitude, method }) }
}

spec fn suits(named: NamedCanner, rows: [Row], kind: Kind, altitude: Altitude) -> Bool {
  named.canner.holds.has(kind.size) and is_covered_by(named.method, rows, kind, altitude)
}

pub spec fn is_first_to_suit(
  canners: [NamedCanner],
  at: Int,
  rows: [Row],
  kind: Kind,
  altitude: Altitude,
) -> Bool {
  0 <= at < canners.size
    and suits(canners[at], rows, kind, altitude)
    and every earlier in 0..at { not suits(canners[earlier], rows, kind, altitude) }
}

// The jar has to be refused, and the reason is true of it.
pub spec fn Kitchen.has_cause(
  self,
  reason: Reason,
  rows: [Row],
  kind: Kind,
  altitude: Altitude,
) -> Bool {
  match self {
    :single(canner, method) => match reason {
      :not_in_tables(gap) => is_real(gap, rows, kind, Conditions { altitude, method })
      :not_in_canner => not canner.holds.has(kind.size)
      :needs_canner(_) => false
    }
    :named(canners) => match reason {
      :not_in_tables(gap) if gap is :disagreement(_, _) => any at in 0..canners.size {
        is_first_to_suit(canners, at, rows, kind, altitude)
          and is_real(gap, rows, kind, Conditions { altitude, method: canners[at].method })
      }
      :not_in_tables(gap) => (every named in canners { not suits(named, rows, kind, altitude) })
        and gap is :fruit | :pack | :size | :altitude(_)
        and is_real(gap, rows, kind, Conditions { altitude })
      :needs_canner(methods) => (every named in canners { not suits(named, rows, kind, altitude) })
        and methods.size > 0
        and every method: Method {
          methods.has(method) == is_covered_by(method, rows, kind, altitude)
        }
      :not_in_canner => false
    }
  }
}

spec fn is_real(gap: Gap, rows: [Row], kind: Kind, conditions: Conditions) -> Bool {
  needs_a_guess(rows, kind, conditions) and explains(gap, rows, kind, conditions)
}

// The canner is the one for this jar, and the settings are what the tables give for it there.
pub spec fn Kitchen.sends(
  self,
  to: Destination,
  rows: [Row],
  kind: Kind,
  altitude: Altitude,
) -> Bool {
  is_tested(rows, kind, @conditions(to.canner, altitude), to.settings) and match self {
    :single(canner, _) => to.canner == 0 and canner.holds.has(kind.size)
    :named(canners) => is_first_to_suit(canners, to.canner, rows, kind, altitude)
  }
}

pub fn Kitchen.choose(self, rows: [Row], kind: Kind, altitude: Altitude) -> Choice {
  claim if result is :loaded(to) { @sends(to, rows, kind, altitude) }
  claim if result is :refused(reason) { @has_cause(reason, rows, kind, altitude) }

  match self {
    :single(canner, method) => match tables.look_up(rows, kind, Conditions { altitude, method }) {
      :uncovered(gap) => :refused(:not_in_tables(gap))
      :covered(_) if not canner.holds.has(kind.size) => :refused(:not_in_canner)
      :covered(settings) => :loaded(Destination { canner: 0, settings })
    }
    :named(canners) => choose_among(canners, rows, kind, altitude)
  }
}

fn choose_among(canners: [NamedCanner], rows: [Row], kind: Kind, altitude: Altitude) -> Choice {
  methods = tables.covering_methods(rows, kind, altitude)
  if methods.is_empty() {
    return :refused(:not_in_tables(tables.first_missing(rows, kind, Conditions { altitude })))
  }

  at = canners.find_where(named => methods.has(named.method) and named.canner.holds.has(kind.size))
    else return :refused(:needs_canner(methods))

  // Rows that disagree need mending, so the jars don't move on to a later canner.
  match tables.look_up(rows, kind, Conditions { altitude, method: canners[at].method }) {
    :uncovered(gap) => :refused(:not_in_tables(gap))
    :covered(settings) => :loaded(Destination { canner: at, settings })
  }
}
