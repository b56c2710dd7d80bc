// Altitudes, and the bands of altitude that a table's rows cover.
//
// The unit is always written out. Reading 1500 meters as 1500 feet would give too short a time.

pub table Unit | symbol: Str | tenths_of_mm: u16 {
  feet         | "ft"        | 3048
  meters       | "m"         | 10_000
}

pub data Altitude { amount: i32, unit: Unit }

pub Altitude is Shown {
  fn text(self) -> Text { "{@amount} {@unit.symbol}" }
}

pub Altitude is FromText {
  misfit = "must be a whole number with a unit, such as 1200ft or 365m"

  fn read(text: Str) -> Altitude? {
    (number, unit) = try split_unit(text)
    read_amount(number, unit)
  }
}

// Feet and meters are both whole numbers of this unit, so comparing them needs no rounding.
fn Altitude.tenths_of_mm(self) -> Int { Int(@amount) * Int(@unit.tenths_of_mm) }

pub type Band = between(Altitude, Altitude) | up_to(Altitude) | above(Altitude)

spec fn exact_height(altitude: Altitude) -> Int {
  Int(altitude.amount) * if altitude.unit is :feet { 3048 } else { 10_000 }
}

// A band includes its ends, except that "above 6000 ft" leaves out 6000 ft.
pub spec fn is_in_band(altitude: Altitude, band: Band) -> Bool {
  match band {
    :between(low, high) => exact_height(low) <= exact_height(altitude) <= exact_height(high)
    :up_to(high) => exact_height(altitude) <= exact_height(high)
    :above(low) => exact_height(altitude) > exact_height(low)
  }
}

pub fn Band.has(self, altitude: Altitude) -> Bool {
  claim result == is_in_band(altitude, self)

  height = altitude.tenths_of_mm()
  match self {
    :between(low, high) => low.tenths_of_mm() <= height <= high.tenths_of_mm()
    :up_to(high) => height <= high.tenths_of_mm()
    :above(low) => height > low.tenths_of_mm()
  }
}

// Reads "1001-3000 ft", "up to 305 m" or "above 6000 ft".
pub fn Band.read(text: Str) -> Band? {
  (range, unit) = try split_unit(text)
  if range.strip_prefix("up to ") is some(high) { return :up_to(try read_amount(high, unit)) }
  if range.strip_prefix("above ") is some(low) { return :above(try read_amount(low, unit)) }

  // A dash at the very start is a minus sign.
  (first, second) = range.trim_prefix("-").cut('-')
  sign = if range.starts_with("-") { "-" } else { "" }
  low = try read_amount("{sign}{first}", unit)
  high = try read_amount(try second, unit)
  if low.amount > high.amount { return none }

  :between(low, high)
}

fn split_unit(text: Str) -> (Text, Unit)? {
  lowered = text.trim().lower_ascii()
  for unit in Unit.all {
    if lowered.strip_suffix(unit.symbol) is some(number) { return (number, unit) }
  }

  none
}

fn read_amount(number: Str, unit: Unit) -> Altitude? {
  amount = try number.trim().to_int()
  Altitude { amount: try i32.of(amount), unit }
}
