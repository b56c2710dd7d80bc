// The canners that the day is planned for, and which of them each jar goes to.
//
// A `pick` is the position of the canner that a jar's line names. Only named canners can be picked.
import ./altitude { Altitude }
import ./capacity { Capacity }
import ./jars { Kind }
import ./tables {
  Conditions, Gap, Method, Row, Settings, covers, explains, is_tested, needs_a_guess,
}

// A canner from the canners file.
pub data Canner { name: Text, method: Method, capacity: Capacity }

// A canner is known by its position, which is 0 for a single one.
pub type Kitchen =
  | single(Capacity, Method?)  // From --holds and --method.
  | named(List<Canner>)        // From --canners, with the preferred ones first.

pub type Reason =
  | not_in_tables(Gap)
  | size_not_in_holds                  // Only with --holds. The next two are only with --canners.
  | needs_canner(List<Method>)         // The methods that cover the jar.
  | unsuited_pick(Text, List<Method>)  // The picked canner's name, and those methods.

// Jars may share a load only if they have the same destination.
pub data Destination { canner_index: Size, settings: Settings }

pub type Choice = loaded(Destination) | refused(Reason)

pub fn Kitchen.capacity(self, at: Size) -> read Capacity? {
  match self {
    :single(capacity, _) => if at == 0 { capacity } else { none }
    :named(canners) => canners.get(at)?.capacity
  }
}

pub fn Kitchen.names(self) -> List<Text> {
  match self {
    :single(_, _) => []
    :named(canners) => canners.map(canner => canner.name)
  }
}

// Which of the tables' rows count for one canner.
pub spec fn Kitchen.conditions(self, at: Int, altitude: Altitude) -> Conditions {
  match self {
    :single(_, method) => Conditions { altitude, method }
    :named(canners) => Conditions { altitude, method: canners.get(at)?.method }
  }
}

spec fn is_covered_by(method: Method, rows: [Row], kind: Kind, altitude: Altitude) -> Bool {
  any row in rows { covers(row, kind, Conditions { altitude, method }) }
}

spec fn suits(canner: Canner, rows: [Row], kind: Kind, altitude: Altitude) -> Bool {
  canner.capacity.holds.has(kind.size) and is_covered_by(canner.method, rows, kind, altitude)
}

pub spec fn is_first_to_suit(
  canners: [Canner],
  at: Int,
  rows: [Row],
  kind: Kind,
  altitude: Altitude,
) -> Bool {
  0 <= at < canners.size
    and suits(canners[at], rows, kind, altitude)
    and every earlier in 0..at { not suits(canners[earlier], rows, kind, altitude) }
}

// The canner suits the jar, and is the one that was picked or, with no pick, the first that does.
pub spec fn is_meant_for(
  canners: [Canner],
  at: Int,
  rows: [Row],
  kind: Kind,
  altitude: Altitude,
  pick: Size?,
) -> Bool {
  if pick is some(picked) {
    at == picked and at < canners.size and suits(canners[at], rows, kind, altitude)
  } else {
    is_first_to_suit(canners, at, rows, kind, altitude)
  }
}

spec fn are_covering(methods: [Method], rows: [Row], kind: Kind, altitude: Altitude) -> Bool {
  methods.size > 0 and every method: Method {
    methods.has(method) == is_covered_by(method, rows, kind, altitude)
  }
}

// The jar has to be refused, and the reason is true of it.
pub spec fn Kitchen.has_cause(
  self,
  reason: Reason,
  rows: [Row],
  kind: Kind,
  altitude: Altitude,
  pick: Size?,
) -> Bool {
  match self {
    :single(capacity, method) => match reason {
      :not_in_tables(gap) => is_real(gap, rows, kind, Conditions { altitude, method })
      :size_not_in_holds => not capacity.holds.has(kind.size)
      :needs_canner(_) | :unsuited_pick(_, _) => false
    }
    :named(canners) => match reason {
      :not_in_tables(gap) if gap is :disagreement(_, _) => any at in 0..canners.size {
        is_meant_for(canners, at, rows, kind, altitude, pick)
          and is_real(gap, rows, kind, Conditions { altitude, method: canners[at].method })
      }
      :not_in_tables(gap) => (every canner in canners { not suits(canner, rows, kind, altitude) })
        and gap is :fruit | :pack | :size | :altitude(_)
        and is_real(gap, rows, kind, Conditions { altitude })
      :needs_canner(methods) => (every canner in canners {
        not suits(canner, rows, kind, altitude)
      }) and are_covering(methods, rows, kind, altitude)
      :unsuited_pick(name, methods) => pick is some(at)
        and canners.get(at) is some(canner)
        and canner.name == name
        and not suits(canner, rows, kind, altitude)
        and are_covering(methods, rows, kind, altitude)
      :size_not_in_holds => false
    }
  }
}

spec fn is_real(gap: Gap, rows: [Row], kind: Kind, conditions: Conditions) -> Bool {
  needs_a_guess(rows, kind, conditions) and explains(gap, rows, kind, conditions)
}

// This is the only canner that the jar may go in.
spec fn Kitchen.is_canner_for(
  self,
  at: Int,
  rows: [Row],
  kind: Kind,
  altitude: Altitude,
  pick: Size?,
) -> Bool {
  match self {
    :single(capacity, _) => at == 0 and capacity.holds.has(kind.size)
    :named(canners) => is_meant_for(canners, at, rows, kind, altitude, pick)
  }
}

// It's the jar's canner, and the settings are what the tables give for the jar there.
pub spec fn Kitchen.is_right_destination(
  self,
  to: Destination,
  rows: [Row],
  kind: Kind,
  altitude: Altitude,
  pick: Size?,
) -> Bool {
  is_tested(rows, kind, @conditions(to.canner_index, altitude), to.settings)
    and @is_canner_for(to.canner_index, rows, kind, altitude, pick)
}

// It's the jar's canner, and its rows agree on some settings, so the jar can't be refused.
pub spec fn Kitchen.must_load_in(
  self,
  at: Int,
  rows: [Row],
  kind: Kind,
  altitude: Altitude,
  pick: Size?,
) -> Bool {
  not needs_a_guess(rows, kind, @conditions(at, altitude))
    and @is_canner_for(at, rows, kind, altitude, pick)
}

pub fn Kitchen.choose(
  self,
  rows: [Row],
  kind: Kind,
  altitude: Altitude,
  pick: Size? = none,
) -> Choice {
  claim if result is :loaded(to) { @is_right_destination(to, rows, kind, altitude, pick) }
  claim if result is :refused(reason) { @has_cause(reason, rows, kind, altitude, pick) }
  claim every at: Int {
    @must_load_in(at, rows, kind, altitude, pick)
      == (result is :loaded(to) and to.canner_index == at)
  }

  match self {
    :single(capacity, method) => match tables.look_up(rows, kind, Conditions { altitude, method }) {
      :uncovered(gap) => :refused(:not_in_tables(gap))
      :covered(_) if not capacity.holds.has(kind.size) => :refused(:size_not_in_holds)
      :covered(settings) => :loaded(Destination { canner_index: 0, settings })
    }
    :named(canners) => choose_among(canners, rows, kind, altitude, pick)
  }
}

fn choose_among(
  canners: [Canner],
  rows: [Row],
  kind: Kind,
  altitude: Altitude,
  pick: Size?,
) -> Choice {
  methods = tables.covering_methods(rows, kind, altitude)
  prove every method: Method {
    methods.has(method) == is_covered_by(method, rows, kind, altitude)
  }

  if methods.is_empty() {
    return :refused(:not_in_tables(tables.first_missing(rows, kind, Conditions { altitude })))
  }

  if pick is some(picked) and not canners[picked].can_take(methods, kind.size) {
    return :refused(:unsuited_pick(canners[picked].name, methods))
  }

  at = pick
    else canners.find_where(canner => canner.can_take(methods, kind.size))
    else return :refused(:needs_canner(methods))

  // A row of this method covers the jar, so the only gap that's left is a disagreement.
  prove is_meant_for(canners, at, rows, kind, altitude, pick)

  // Rows that disagree need mending, so the jars don't move on to a later canner.
  match tables.look_up(rows, kind, Conditions { altitude, method: canners[at].method }) {
    :uncovered(gap) => :refused(:not_in_tables(gap))
    :covered(settings) => :loaded(Destination { canner_index: at, settings })
  }
}

fn Canner.can_take(self, methods: [Method], size: Text) -> Bool {
  methods.has(@method) and @capacity.holds.has(size)
}
