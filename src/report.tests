import ./capacity { Capacity }
import ./kitchen { Kitchen }
import ./planner { Refusal }
import ./tables { Pressure }

const home = Altitude { amount: 2500, unit: :feet }
const one_pot = Kitchen.single(Capacity(), none)
const figs = Jars { kind: Kind { fruit: "figs", pack: "raw", size: "pint" }, count: 1 }
const boil = Settings { method: :water_bath, pressure: none, minutes: 25 }

test "an empty plan" {
  expect write(Plan { kitchen: one_pot, loads: [], refusals: [] }, home)
    == "0 jars in 0 loads, 0 refused.\n"
}

test "loads come first, and then refusals" {
  plums = Jars { kind: Kind { fruit: "plums", pack: "hot", size: "quart" }, count: 4 }
  loads: List<Load> = [Load { canner_index: 0, settings: boil, contents: [plums, figs] }]
  refusals: List<Refusal> = [
    Refusal { jars: Jars { ..figs, count: 2 }, reason: :size_not_in_holds },
  ]
  expect write(Plan { kitchen: one_pot, loads, refusals }, home) == """
    5 jars in 1 load, 2 refused.
    Times and pressures are already adjusted for 2500 ft.

    Load 1: water-bath for 25 minutes
      4 x quart, plums, hot pack
      1 x pint, figs, raw pack

    Refused, and not in any load:
      2 x pint, figs, raw pack: --holds doesn't say how many pint jars the canner holds

    """
}

const three_pots = Kitchen.named(["small pot", "idle pot", "big pot"].map(name => Canner {
  name,
  method: :water_bath,
  capacity: Capacity(),
}))

test "each canner that has a load gets a line of totals, and is named in its loads" {
  long = Settings { ..boil, minutes: 999 }
  loads: List<Load> = [
    Load { canner_index: 0, settings: Settings { ..boil, minutes: 1 }, contents: [figs] },
    Load { canner_index: 2, settings: long, contents: [Jars { ..figs, count: 1200 }, figs] },
    Load { canner_index: 2, settings: boil, contents: [figs] },
  ]
  expect write(Plan { kitchen: three_pots, loads, refusals: [] }, home) == """
    1,203 jars in 3 loads, 0 refused.
    Times and pressures are already adjusted for 2500 ft.
    small pot: 1 jar in 1 load, 1 minute of processing.
    big pot: 1,202 jars in 2 loads, 1,024 minutes of processing.

    Load 1, in small pot: water-bath for 1 minute
      1 x pint, figs, raw pack

    Load 2, in big pot: water-bath for 999 minutes
      1200 x pint, figs, raw pack
      1 x pint, figs, raw pack

    Load 3, in big pot: water-bath for 25 minutes
      1 x pint, figs, raw pack

    """
}

test "a plan with no loads has no canner's totals" {
  empty = Plan { kitchen: three_pots, loads: [], refusals: [] }
  expect write(empty, home) == "0 jars in 0 loads, 0 refused.\n"

  refusals: List<Refusal> = [Refusal { jars: figs, reason: :not_in_tables(:fruit) }]
  expect write(Plan { ..empty, refusals }, home) == """
    0 jars in 0 loads, 1 refused.
    The tables were searched for your canners at 2500 ft.

    Refused, and not in any load:
      1 x pint, figs, raw pack: the tables don't cover this fruit

    """
}

test "a pressure keeps its digits and its unit" {
  (pressure, shown) = each(
    (Pressure { amount: 10, unit: :psi }, "10 psi"),
    (Pressure { amount: 12.5, unit: :psi }, "12.5 psi"),
    (Pressure { amount: 100.05, unit: :kpa }, "100.05 kPa"),
  )
  expect describe_settings(Settings { method: :dial_gauge, pressure, minutes: 10 })
    == "dial-gauge at {shown} for 10 minutes"
}

test "a load's time and counts are printed whole, however large" (minutes: u32, count: jars.Count) {
  loads: List<Load> = [
    Load {
      canner_index: 0,
      settings: Settings { ..boil, minutes },
      contents: [Jars { ..figs, count }],
    },
  ]
  lines = write(Plan { kitchen: one_pot, loads, refusals: [] }, home)
    .replace(",", "")
    .lines()
    .map(line => "{line}")
  expect lines[3].starts_with("Load 1: water-bath for {minutes} minute")
  expect lines[4] == "  {count} x pint figs raw pack"
}

test "each gap in the tables has its own reason" {
  (gap, reason) = each(
    (Gap.fruit, "the tables don't cover this fruit"),
    (Gap.pack, "the tables don't cover raw pack for this fruit"),
    (Gap.size, "the tables don't cover pint jars for this fruit and pack"),
    (Gap.method(:steam), "the tables have no steam process for these jars"),
    (Gap.altitude(home), "the tables don't cover these jars at 2500 ft"),
    (
      Gap.method_at_altitude(:steam, home),
      "the tables have no steam process for these jars at 2500 ft",
    ),
    (Gap.disagreement("a:2", "b:7"), "the rows at a:2 and b:7 give different settings"),
    (
      Gap.several_methods(:steam, :dial_gauge),
      "the tables give steam and dial-gauge, so choose with --method",
    ),
  )
  expect explain(:not_in_tables(gap), figs.kind) == reason
}

test "jars that no canner suits are told what canner they need" {
  expect explain(:needs_canner([:steam]), figs.kind)
    == "these jars need a steam canner that holds pint jars"
  expect explain(:needs_canner([:water_bath, :steam, :dial_gauge]), figs.kind)
    == "these jars need a water-bath or steam or dial-gauge canner that holds pint jars"
}

test "jars whose picked canner doesn't suit them are told which one that is" {
  expect explain(:unsuited_pick("tall cooker", [:water_bath, :steam]), figs.kind)
    == "these jars need a water-bath or steam canner that holds pint jars, and tall cooker isn't one"
}
