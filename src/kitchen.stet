// The canners that the day is planned for, and which of them each kind of jar goes to.
import ./altitude { Altitude }
import ./canner { Canner }
import ./jars { Kind }
import ./tables { Conditions, Gap, Method, Row, Settings }

// A canner from the canners file.
pub data NamedCanner { name: Text, method: Method, canner: Canner }

// A canner is known by its position, which is 0 for a single one.
pub type Kitchen =
  | single(Canner, Method?)   // From --holds and --method.
  | named(List<NamedCanner>)  // From --canners, with the preferred ones first.

pub type Reason =
  | not_in_tables(Gap)
  | not_in_canner
  | needs_canner(List<Method>)  // The methods that cover the jar.

// Jars may share a load only if they have the same destination.
pub data Destination { canner: Size, settings: Settings }

pub type Choice = loaded(Destination) | refused(Reason)

pub fn Kitchen.canner(self, at: Size) -> read Canner? {
  match self {
    :single(canner, _) => if at == 0 { canner } else { none }
    :named(canners) => canners.get(at)?.canner
  }
}

pub fn Kitchen.choose(self, rows: [Row], kind: Kind, altitude: Altitude) -> Choice {
  match self {
    :single(canner, method) => match tables.look_up(rows, kind, Conditions { altitude, method }) {
      :uncovered(gap) => :refused(:not_in_tables(gap))
      :covered(_) if not canner.holds.has(kind.size) => :refused(:not_in_canner)
      :covered(settings) => :loaded(Destination { canner: 0, settings })
    }
    :named(canners) => choose_among(canners, rows, kind, altitude)
  }
}

fn choose_among(canners: [NamedCanner], rows: [Row], kind: Kind, altitude: Altitude) -> Choice {
  methods = tables.covering_methods(rows, kind, altitude)
  if methods.is_empty() {
    return :refused(:not_in_tables(tables.first_missing(rows, kind, Conditions { altitude })))
  }

  at = canners.find_where(named => methods.has(named.method) and named.canner.holds.has(kind.size))
    else return :refused(:needs_canner(methods))

  // Rows that disagree need mending, so the jars don't move on to a later canner.
  match tables.look_up(rows, kind, Conditions { altitude, method: canners[at].method }) {
    :uncovered(gap) => :refused(:not_in_tables(gap))
    :covered(settings) => :loaded(Destination { canner: at, settings })
  }
}
