const home = Altitude { amount: 2500, unit: :feet }
const pints = Kind { fruit: "figs", pack: "hot", size: "pint" }

fn row(method: Method, minutes: u32) -> Row {
  Row {
    kind: pints,
    band: :up_to(home),
    method,
    pressure: none,
    minutes,
    added_minutes: 0,
    origin: "{method.label} {minutes}",
  }
}

fn too_high(method: Method) -> Row { Row { ..row(method, 99), band: :above(home) } }

fn kitchen_of(canners: [(Method, Str)]) -> Kitchen {
  :named(canners.map(((method, size)) => {
    var capacity = Capacity()
    capacity.add_size(size, 7) catch _ { panic("an empty capacity takes any size") }
    Canner { name: "{method.label} for {size}", method, capacity }
  }))
}

fn loaded(canner_index: Size, method: Method, minutes: Int) -> Choice {
  :loaded(Destination { canner_index, settings: Settings { method, pressure: none, minutes } })
}

test "jars go to the first canner that holds their size and whose method covers them here" {
  kitchen = kitchen_of([
    (:weighted_gauge, "pint"),
    (:dial_gauge, "pint"),
    (:steam, "quart"),
    (:steam, "pint"),
    (:water_bath, "pint"),
    (:steam, "pint"),
  ])
  rows = [row(:water_bath, 20), too_high(:dial_gauge), row(:steam, 25)]
  expect kitchen.choose(rows, pints, home) == loaded(3, :steam, 25)
}

test "only the rows for the first canner that suits have to agree" {
  rows = [row(:water_bath, 20), row(:steam, 25), row(:steam, 30)]
  expect kitchen_of([(:steam, "pint"), (:water_bath, "pint")]).choose(rows, pints, home)
    == :refused(:not_in_tables(:disagreement("steam 25", "steam 30")))
  expect kitchen_of([(:water_bath, "pint"), (:steam, "pint")]).choose(rows, pints, home)
    == loaded(0, :water_bath, 20)
  expect kitchen_of([(:steam, "quart"), (:water_bath, "pint")]).choose(rows, pints, home)
    == loaded(1, :water_bath, 20)
}

test "what the tables lack is named ahead of what the canners do" {
  (kind, gap) = each(
    (Kind { ..pints, fruit: "plums" }, Gap.fruit),
    (Kind { ..pints, pack: "raw" }, Gap.pack),
    (Kind { ..pints, size: "quart" }, Gap.size),
    (pints, Gap.altitude(home)),
  )
  pick: Size? = each(none, some(0))
  expect kitchen_of([(:water_bath, "cup")]).choose([too_high(:steam)], kind, home, pick)
    == :refused(:not_in_tables(gap))
}

test "jars that no canner suits are told each method that covers them, once and in order" {
  rows = [row(:weighted_gauge, 8), too_high(:dial_gauge), row(:steam, 25), row(:steam, 30)]
  expect kitchen_of([(:dial_gauge, "pint"), (:steam, "quart")]).choose(rows, pints, home)
    == :refused(:needs_canner([:steam, :weighted_gauge]))
}

test "jars go to the canner that was picked, with its method's settings" {
  kitchen = kitchen_of([(:steam, "pint"), (:water_bath, "pint"), (:steam, "pint")])
  rows = [row(:water_bath, 20), row(:steam, 25)]
  expect kitchen.choose(rows, pints, home, 0) == loaded(0, :steam, 25)
  expect kitchen.choose(rows, pints, home, 1) == loaded(1, :water_bath, 20)
  expect kitchen.choose(rows, pints, home, 2) == loaded(2, :steam, 25)
}

test "a picked canner that doesn't suit refuses the jars, though another would take them" {
  (method, size) = each((Method.steam, "quart"), (:dial_gauge, "pint"), (:weighted_gauge, "pint"))
  kitchen = kitchen_of([(:steam, "pint"), (method, size), (:steam, "pint")])
  expect kitchen.choose([row(:steam, 25), too_high(:dial_gauge)], pints, home, 1)
    == :refused(:unsuited_pick("{method.label} for {size}", [:steam]))
}

test "only the rows for the picked canner have to agree" {
  rows = [row(:water_bath, 20), row(:steam, 25), row(:steam, 30)]
  expect kitchen_of([(:steam, "pint"), (:water_bath, "pint")]).choose(rows, pints, home, 1)
    == loaded(1, :water_bath, 20)
  expect kitchen_of([(:water_bath, "pint"), (:steam, "pint")]).choose(rows, pints, home, 1)
    == :refused(:not_in_tables(:disagreement("steam 25", "steam 30")))
}
