import ./capacity { Capacity }
import ./kitchen { Canner }
import ./tables { Method, Pressure }

// Generated cases use so few values that rows and jars often match, overlap and disagree.
type Fruit = moonberries | starplums
type Pack = raw | hot
type Level = Int where 0 <= it <= 2
type Few = Int where 1 <= it <= 9

table JarSize | twelfths: Int {
  pint        | 3
  quart       | 4
  gallon      | 13  // The canner doesn't hold these.
}

data Sort { fruit: Fruit, pack: Pack, size: JarSize }
data Process { sort: Sort, top: Level, added_minutes: Level, psi: Level }

fn Sort.kind(self) -> Kind {
  Kind { fruit: @fruit.name, pack: @pack.name, size: @size.name }
}

fn Process.settings(self) -> Settings {
  minutes = 10 + @added_minutes
  if @psi == 0 {
    return Settings { method: :water_bath, pressure: none, minutes }
  }

  pressure = Pressure { amount: if @psi == 1 { 5 } else { 10 }, unit: :psi }
  Settings { method: :weighted_gauge, pressure, minutes }
}

fn feet(level: Level) -> Altitude { Altitude { amount: i32(level), unit: :feet } }

fn Process.row(self) -> Row {
  Row {
    kind: @sort.kind(),
    band: :up_to(feet(@top)),
    method: @settings().method,
    pressure: @settings().pressure,
    minutes: 10,
    added_minutes: u32(@added_minutes),
    origin: "",
  }
}

fn planned(harvest: [(Few, Sort)], processes: [Process], level: Level, method: Method?) -> Plan {
  var capacity = Capacity()
  capacity.add_size("pint", 4)
  capacity.add_size("quart", 3)
  plan(
    harvest.map(((count, sort)) => Batch { kind: sort.kind(), count }),
    processes.map(process => process.row()),
    feet(level),
    :single(capacity, method),
  )
}

const berries = Sort { fruit: :moonberries, pack: :hot, size: :pint }
const plums = Sort { fruit: :starplums, pack: :raw, size: :quart }

test "jars share a load only if their method, pressure and time all match" {
  (added_minutes, psi, loads) = each((0, 1, 1), (1, 1, 2), (0, 2, 2), (0, 0, 2))
  processes = [
    Process { sort: berries, top: 0, added_minutes: 0, psi: 1 },
    Process { sort: plums, top: 0, added_minutes: Level(added_minutes), psi: Level(psi) },
  ]
  expect planned([(1, berries), (1, plums)], processes, 0, none).loads.size == loads
}

test "a size that the canner doesn't hold is refused" {
  gallons = Sort { ..berries, size: :gallon }
  processes = [Process { sort: gallons, top: 0, added_minutes: 0, psi: 0 }]
  refusal = Refusal { jars: Jars { kind: gallons.kind(), count: 2 }, reason: :size_not_in_holds }
  day = planned([(2, gallons)], processes, 0, none)
  expect day.loads.is_empty() and day.refusals == [refusal]
}

fn canner(name: Str, size: JarSize, count: Few) -> Canner {
  var capacity = Capacity()
  capacity.add_size(size.name, count)
  Canner { name, method: :water_bath, capacity }
}

test "loads come canner by canner, and two canners never share one" {
  rows = [berries, plums].map(sort => Process { sort, top: 0, added_minutes: 0, psi: 0 }.row())
  harvest = [Batch { kind: berries.kind(), count: 5 }, Batch { kind: plums.kind(), count: 4 }]
  canners: List<Canner> = [
    canner("idle", :gallon, 1),
    canner("tall", :quart, 3),
    canner("wide", :pint, 4),
  ]
  loads = plan(harvest, rows, feet(0), :named(canners)).loads
  expect loads.map(load => (load.canner_index, load.contents.map(jars => jars.count)))
    == [(1, [3]), (1, [1]), (2, [4]), (2, [1])]
}

fn in_three_pots(harvest: [(Few, Sort, Size?)]) -> Plan {
  plan(
    harvest.map(((count, sort, pick)) => Batch { kind: sort.kind(), count, pick }),
    [berries, plums].map(sort => Process { sort, top: 0, added_minutes: 0, psi: 0 }.row()),
    feet(0),
    :named([canner("wide", :pint, 4), canner("deep", :pint, 9), canner("tall", :quart, 3)]),
  )
}

test "jars of one kind are added together in each canner, whether or not it was picked" {
  day = in_three_pots([(5, berries, 1), (1, berries, none), (2, berries, 0), (3, berries, 1)])
  expect day.loads.map(load => (load.canner_index, load.contents.map(jars => jars.count)))
    == [(0, [3]), (1, [8])]
}

test "jars of one kind that are refused for the same reason are added together" {
  unknown = Sort { ..berries, pack: :raw }
  day = in_three_pots([(1, plums, 1), (2, unknown, 2), (3, plums, none), (4, unknown, none)])
  expect day.loads.map(load => (load.canner_index, load.contents[0].count)) == [(2, 3)]
  expect day.refusals.map(refusal => (refusal.jars.count, refusal.reason))
    == [(1, :unsuited_pick("deep", [:water_bath])), (6, :not_in_tables(:pack))]
}

test "each jar goes where a plain reading of the tables sends it" (
  harvest: List<(Few, Sort)>,
  processes: List<Process>,
  level: Level,
  only_water_bath: Bool,
) {
  // A pair for each jar: its kind, and its settings unless it's refused.
  var expected = Map<(Kind, Settings?), Int>(), actual = Map<(Kind, Settings?), Int>()
  for (count, sort) in harvest {
    answers = processes
      .filter(it => it.sort == sort and level <= it.top and (it.psi == 0 or not only_water_bath))
      .map(it => it.settings())
    is_planned = Set.of(answers).size == 1 and sort.size != :gallon
    expected.get_or_insert((sort.kind(), if is_planned { answers[0] } else { none }), 0) += count
  }

  day = planned(harvest, processes, level, if only_water_bath { :water_bath } else { none })
  for refusal in day.refusals {
    actual.get_or_insert((refusal.jars.kind, none), 0) += refusal.jars.count
  }

  for load in day.loads {
    var twelfths = 0
    for jars in load.contents {
      actual.get_or_insert((jars.kind, load.settings), 0) += jars.count
      twelfths += jars.count * (JarSize.from_name(jars.kind.size) else panic("a size")).twelfths
    }

    expect 1 <= twelfths <= 12
  }

  expect actual == expected
}
