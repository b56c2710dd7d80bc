// Process tables, and what they say about one kind of jar.
import ./altitude { Altitude, Band, is_in_band }
import ./jars { Kind }

// The two gauges are separate methods, because tables give them different pressures.
pub table Method | label: Str       | uses_pressure: Bool {
  water_bath     | "water-bath"     | false
  steam          | "steam"          | false
  dial_gauge     | "dial-gauge"     | true
  weighted_gauge | "weighted-gauge" | true
}

pub const method_names: Text = "one of " + Method.all.map(method => method.label).join(", ")

pub fn Method.read(text: Str) -> Method? {
  label = text.lower_ascii().replace(" ", "-")
  Method.all.first_where(method => method.label == label)
}

pub table PressureUnit | symbol: Str {
  psi                  | "psi"
  kpa                  | "kPa"
}

pub type PressureAmount = Decimal(2)

// A pressure stays in its table's unit, since converting it would round it.
pub data Pressure { amount: PressureAmount, unit: PressureUnit }

// What the canner is set to, after any adjustment for altitude.
pub data Settings { method: Method, pressure: Pressure?, minutes: Int }

// One tested process, for one band of altitudes.
pub data Row {
  kind: Kind,
  band: Band,
  method: Method,
  pressure: Pressure?,
  minutes: u32,
  added_minutes: u32,
  origin: Text,  // The row's file and line, for messages.
}

// Which rows count for a jar: those for the day's altitude, and for the method of the canner in
// question, or of --method. With no method, rows of every method count.
pub data Conditions { altitude: Altitude, method: Method? = none }

// Why the tables give no settings for a jar.
pub type Gap =
  | fruit
  | pack
  | size
  | method(Method)
  | altitude(Altitude)
  | method_at_altitude(Method, Altitude)  // Another method covers the jar there.
  | several_methods(Method, Method)
  | disagreement(Text, Text)  // The origins of two rows.

pub type Answer = covered(Settings) | uncovered(Gap)

pub spec fn covers(row: Row, kind: Kind, conditions: Conditions) -> Bool {
  row.kind == kind
    and is_in_band(conditions.altitude, row.band)
    and (conditions.method is none or conditions.method == row.method)
}

pub spec fn gives(row: Row, settings: Settings) -> Bool {
  settings.method == row.method
    and settings.pressure == row.pressure
    and settings.minutes == Int(row.minutes) + Int(row.added_minutes)
}

spec fn agree(a: Row, b: Row) -> Bool {
  a.method == b.method
    and a.pressure == b.pressure
    and Int(a.minutes) + Int(a.added_minutes) == Int(b.minutes) + Int(b.added_minutes)
}

// Some row covers the jar, and every row that does gives these settings.
pub spec fn is_tested(rows: [Row], kind: Kind, conditions: Conditions, settings: Settings) -> Bool {
  (any row in rows { covers(row, kind, conditions) }) and every row in rows {
    if covers(row, kind, conditions) { gives(row, settings) }
  }
}

// No row covers the jar, or two that do disagree.
pub spec fn needs_a_guess(rows: [Row], kind: Kind, conditions: Conditions) -> Bool {
  (every row in rows { not covers(row, kind, conditions) }) or any a in rows {
    any b in rows {
      covers(a, kind, conditions) and covers(b, kind, conditions) and not agree(a, b)
    }
  }
}

// What a refusal tells the user about the tables is so. It also names the first thing that they
// lack, so nobody is sent to look for a size when the whole fruit is missing.
pub spec fn explains(gap: Gap, rows: [Row], kind: Kind, conditions: Conditions) -> Bool {
  has_fruit = any row in rows { row.kind.fruit == kind.fruit }
  has_pack = any row in rows { row.kind.fruit == kind.fruit and row.kind.pack == kind.pack }
  has_size = any row in rows { row.kind == kind }
  has_method = any row in rows {
    row.kind == kind and (conditions.method is none or conditions.method == row.method)
  }

  has_altitude = any row in rows {
    row.kind == kind and is_in_band(conditions.altitude, row.band)
  }

  is_covered = any row in rows { covers(row, kind, conditions) }

  match gap {
    :fruit => not has_fruit
    :pack => has_fruit and not has_pack
    :size => has_pack and not has_size
    :method(method) => method == conditions.method and has_size and not has_method
    :altitude(altitude) => altitude == conditions.altitude and has_method and not has_altitude
    :method_at_altitude(method, altitude) => method == conditions.method
      and altitude == conditions.altitude
      and has_method
      and has_altitude
      and not is_covered
    :several_methods(first, second) => first != second
      and (any row in rows { covers(row, kind, conditions) and row.method == first })
      and (any row in rows { covers(row, kind, conditions) and row.method == second })
    :disagreement(first, second) => any a in rows {
      a.origin == first and covers(a, kind, conditions) and any b in rows {
        b.origin == second and covers(b, kind, conditions) and not agree(a, b)
      }
    }
  }
}

pub fn look_up(rows: [Row], kind: Kind, conditions: Conditions) -> Answer {
  claim if result is :covered(settings) { is_tested(rows, kind, conditions, settings) }
  claim if result is :uncovered(_) { needs_a_guess(rows, kind, conditions) }
  claim if result is :uncovered(gap) { explains(gap, rows, kind, conditions) }

  first = rows.first_where(row => row.applies_to(kind, conditions))
    else return :uncovered(first_missing(rows, kind, conditions))
  settings = first.settings()
  other = rows.first_where(row => row.applies_to(kind, conditions) and row.settings() != settings)
    else return :covered(settings)

  if other.method != first.method {
    return :uncovered(:several_methods(first.method, other.method))
  }

  :uncovered(:disagreement(first.origin, other.origin))
}

// The methods that have a row for the jar at this altitude, whether or not their rows agree.
pub fn covering_methods(rows: [Row], kind: Kind, altitude: Altitude) -> List<Method> {
  covering = rows.filter(row => row.applies_to(kind, Conditions { altitude }))
  Method.all.filter(method => covering.any(row => row.method == method))
}

fn Row.applies_to(self, kind: Kind, conditions: Conditions) -> Bool {
  @kind == kind and @band.has(conditions.altitude) and (conditions.method else @method) == @method
}

fn Row.settings(self) -> Settings {
  Settings { method: @method, pressure: @pressure, minutes: Int(@minutes) + Int(@added_minutes) }
}

// Given a jar that no row covers, finds the first thing about it that the tables lack.
pub fn first_missing(rows: [Row], kind: Kind, conditions: Conditions) -> Gap {
  if not rows.any(row => row.kind.fruit == kind.fruit) { return :fruit }
  if not rows.any(row => row.kind.fruit == kind.fruit and row.kind.pack == kind.pack) {
    return :pack
  }

  if not rows.any(row => row.kind == kind) { return :size }
  if conditions.method is some(method) {
    if not rows.any(row => row.kind == kind and row.method == method) { return :method(method) }
    if rows.any(row => row.kind == kind and row.band.has(conditions.altitude)) {
      return :method_at_altitude(method, conditions.altitude)
    }
  }

  :altitude(conditions.altitude)
}
