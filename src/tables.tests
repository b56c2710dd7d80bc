const pints = Kind { fruit: "moonberries", pack: "hot", size: "pint" }
const six_psi = Pressure { amount: 6, unit: :psi }

fn water_bath(band: Str, minutes: u32, added_minutes: u32 = 0) -> Row {
  Row {
    kind: pints,
    band: Band.read(band) else panic("that's a band"),
    method: :water_bath,
    pressure: none,
    minutes,
    added_minutes,
    origin: band,
  }
}

fn dial_gauge(band: Str, psi: PressureAmount) -> Row {
  Row { ..water_bath(band, 8), method: :dial_gauge, pressure: Pressure { amount: psi, unit: :psi } }
}

fn at(feet: i32, method: Method? = none) -> Conditions {
  Conditions { altitude: Altitude { amount: feet, unit: :feet }, method }
}

fn boil(minutes: Int) -> Answer {
  :covered(Settings { method: :water_bath, pressure: none, minutes })
}

test "altitude adjusts the time" {
  rows = [water_bath("1001-3000 ft", 20, 5), water_bath("0-1000 ft", 20)]
  expect look_up(rows, pints, at(each(0, 1000))) == boil(20)
  expect look_up(rows, pints, at(each(1001, 3000))) == boil(25)
}

test "altitude adjusts the pressure" {
  rows = [dial_gauge("0-2000 ft", 5), dial_gauge("2001-4000 ft", 6)]
  expect look_up(rows, pints, at(2001))
    == :covered(Settings { method: :dial_gauge, pressure: six_psi, minutes: 8 })
}

test "an altitude below, between or above the bands isn't covered" {
  rows = [water_bath("0-1000 ft", 20), water_bath("3001-6000 ft", 30)]
  conditions = at(each(-1, 1001, 3000, 6001))
  expect look_up(rows, pints, conditions) == :uncovered(:altitude(conditions.altitude))
}

test "the answer names what's missing" {
  rows = [water_bath("0-1000 ft", 20)]
  expect look_up([], pints, at(0)) == :uncovered(:fruit)
  expect look_up(rows, Kind { ..pints, fruit: "moonberry" }, at(0)) == :uncovered(:fruit)
  expect look_up(rows, Kind { ..pints, pack: "raw" }, at(0)) == :uncovered(:pack)
  expect look_up(rows, Kind { ..pints, size: "half-pint" }, at(0)) == :uncovered(:size)
  expect look_up(rows, pints, at(0, :steam)) == :uncovered(:method(:steam))
}

test "a row for some other jar doesn't change what's missing" {
  other = each(Kind { ..pints, fruit: "starplums" }, Kind { ..pints, pack: "raw" })
  steamed = Row { ..water_bath("0-9000 ft", 20), kind: other, method: :steam }
  rows = [
    steamed,
    Row { ..steamed, kind: Kind { ..other, size: "quart" } },
    water_bath("0-1000 ft", 20),
  ]
  expect look_up(rows, Kind { ..pints, size: "quart" }, at(0)) == :uncovered(:size)
  expect look_up(rows, pints, at(0, :steam)) == :uncovered(:method(:steam))
  expect look_up(rows, pints, at(1001, :water_bath)) == :uncovered(:altitude(at(1001).altitude))
}

test "overlapping rows have to agree" {
  rows = [water_bath("0-1000 ft", 20), water_bath("1000-3000 ft", 25)]
  expect look_up(rows, pints, at(1000)) == :uncovered(:disagreement("0-1000 ft", "1000-3000 ft"))
  expect look_up(rows, pints, at(999)) == boil(20)
  expect look_up([water_bath("0-9 ft", 25), water_bath("0-9 ft", 20, 5)], pints, at(0)) == boil(25)
}

test "the user chooses between methods" {
  rows = [water_bath("0-1000 ft", 20), dial_gauge("0-2000 ft", 6)]
  expect look_up(rows, pints, at(0)) == :uncovered(:several_methods(:water_bath, :dial_gauge))
  expect look_up(rows, pints, at(0, :water_bath)) == boil(20)
}

test "an altitude is only called uncovered if no method covers it" {
  rows = [water_bath("0-1000 ft", 20), dial_gauge("0-2000 ft", 6)]
  expect look_up(rows, pints, at(1500, :water_bath))
    == :uncovered(:method_at_altitude(:water_bath, at(1500).altitude))
  expect look_up(rows, pints, at(2001, :water_bath)) == :uncovered(:altitude(at(2001).altitude))
}

test "each method is read by its whole name, and by no other" {
  expect ["Water bath", "steam", "dial-gauge", "WEIGHTED GAUGE"].map(name => Method.read(name))
    == [:water_bath, :steam, :dial_gauge, :weighted_gauge]
  expect Method.read(each("", "water", "gauge", "pressure", "steam-pressure")) is none
}
