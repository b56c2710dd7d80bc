fn feet(amount: i32) -> Altitude { Altitude { amount, unit: :feet } }
fn meters(amount: i32) -> Altitude { Altitude { amount, unit: :meters } }

test "an altitude is a whole number and a unit" {
  expect Altitude.read("1200ft") == feet(1200)
  expect Altitude.read(" 365 M ") == meters(365)
  expect Altitude.read("-60m") == meters(-60)
  expect Altitude.read(each("1200", "ft", "", "1,200ft", "1.200m", "2km", "4294967396ft")) is none
}

test "an altitude reads back as it's printed" (altitude: Altitude) {
  expect Altitude.read("{altitude}") == altitude
}

test "a band is written in one of three ways" {
  expect Band.read("1001-3000 ft") == :between(feet(1001), feet(3000))
  expect Band.read("-400 - -10m") == :between(meters(-400), meters(-10))
  expect Band.read("Up to 305 m") == :up_to(meters(305))
  expect Band.read("above 6000 ft") == :above(feet(6000))
}

test "a band is read with its own ends and unit" (low: i32, high: i32, is_metric: Bool) {
  (unit, symbol) = if is_metric { (Unit.meters, "m") } else { (Unit.feet, "ft") }
  (bottom, top) = (Altitude { amount: low, unit }, Altitude { amount: high, unit })
  expect Band.read("up to {high} {symbol}") == :up_to(top)
  expect Band.read("above {low} {symbol}") == :above(bottom)
  expect Band.read("{low}-{high} {symbol}")
    == if low <= high { :between(bottom, top) } else { none }
}

test "a band that's unclear or backward isn't read" {
  expect Band.read(each("", "0-1000", "1000 ft", "-1000 ft", "1000- ft", "above ft")) is none
  expect Band.read(each("3000-1001 ft", "0 m-1000 ft", "0-1-2 ft", "1,001-3,000 ft")) is none
}

test "a band may be a single altitude" { expect Band.read("0-0 ft") == :between(feet(0), feet(0)) }

test "a band's ends" {
  band = Band.between(feet(1001), feet(3000))
  expect band.has(feet(each(1001, 3000)))
  expect not band.has(feet(each(1000, 3001)))
  expect Band.up_to(feet(1000)).has(feet(each(-282, 1000)))
  expect not Band.up_to(feet(1000)).has(feet(1001))
  expect Band.above(feet(6000)).has(feet(6001))
  expect not Band.above(feet(6000)).has(feet(6000))
}

test "meters are compared with feet exactly" {
  // 381 m is exactly 1250 ft.
  expect Band.between(feet(1250), feet(1250)).has(meters(381))

  // 305 m is 1000.66 ft, which is in neither of these.
  expect not Band.between(feet(0), feet(1000)).has(meters(305))
  expect not Band.between(feet(1001), feet(3000)).has(meters(305))
}
