// Writes a plan for a person to follow.
import ./altitude { Altitude }
import ./jars { Jars, Kind }
import ./kitchen { Canner, Reason }
import ./planner { Load, Plan }
import ./tables { Gap, Method, Settings }

pub fn write(plan: Plan, altitude: Altitude) -> Text {
  refused = plan.refusals.sum(refusal => refusal.jars.count)
  var text = "{describe_loads(plan.loads)}, {refused.with_commas()} refused.\n"
  if plan.loads.size > 0 {
    text.add("Times and pressures are already adjusted for {altitude}.\n")
  } else if refused > 0 {
    // There's no load to show which method was used.
    searched = match plan.kitchen {
      :single(_, method) => method?.label else "any method"
      :named(_) => "your canners"
    }

    text.add("The tables were searched for {searched} at {altitude}.\n")
  }

  if plan.kitchen is :named(canners) { text.add(canner_totals(canners, plan.loads)) }

  for at, load in plan.loads {
    text.add("\nLoad {at + 1}")
    if plan.kitchen is :named(canners) { text.add(", in {canners[load.canner_index].name}") }
    text.add(": {describe_settings(load.settings)}\n")
    for jars in load.contents { text.add("  {describe_jars(jars)}\n") }
  }

  if refused > 0 { text.add("\nRefused, and not in any load:\n") }
  for refusal in plan.refusals {
    text.add("  {describe_jars(refusal.jars)}: {explain(refusal.reason, refusal.jars.kind)}\n")
  }

  text
}

// The planner keeps each canner's loads together.
fn canner_totals(canners: [Canner], loads: [Load]) -> Text {
  var text = ""
  for own in loads.chunks_by(load => load.canner_index) {
    time = own.sum(load => load.settings.minutes).with_noun("minute", "minutes")
    text.add("{canners[own[0].canner_index].name}: {describe_loads(own)}, {time} of processing.\n")
  }

  text
}

fn describe_loads(loads: [Load]) -> Text {
  loaded = loads.sum(load => load.contents.sum(jars => jars.count))
  "{loaded.with_noun("jar", "jars")} in {loads.size.with_noun("load", "loads")}"
}

fn describe_settings(settings: Settings) -> Text {
  time = settings.minutes.with_noun("minute", "minutes")
  pressure = settings.pressure else return "{settings.method.label} for {time}"
  amount = pressure.amount.text().without_trailing_zeros()
  "{settings.method.label} at {amount} {pressure.unit.symbol} for {time}"
}

fn describe_jars(jars: Jars) -> Text {
  "{jars.count} x {jars.kind.size}, {jars.kind.fruit}, {jars.kind.pack} pack"
}

fn explain(reason: Reason, kind: Kind) -> Text {
  match reason {
    :not_in_tables(gap) => explain_gap(gap, kind)
    :size_not_in_holds => "--holds doesn't say how many {kind.size} jars the canner holds"
    :needs_canner(methods) => explain_need(methods, kind)
    :unsuited_pick(name, methods) => "{explain_need(methods, kind)}, and {name} isn't one"
  }
}

fn explain_need(methods: [Method], kind: Kind) -> Text {
  labels = methods.map(method => method.label).join(" or ")
  "these jars need a {labels} canner that holds {kind.size} jars"
}

fn explain_gap(gap: Gap, kind: Kind) -> Text {
  match gap {
    :fruit => "the tables don't cover this fruit"
    :pack => "the tables don't cover {kind.pack} pack for this fruit"
    :size => "the tables don't cover {kind.size} jars for this fruit and pack"
    :method(method) => "the tables have no {method.label} process for these jars"
    :altitude(altitude) => "the tables don't cover these jars at {altitude}"
    :method_at_altitude(method, altitude) =>
      "the tables have no {method.label} process for these jars at {altitude}"
    :several_methods(a, b) => "the tables give {a.label} and {b.label}, so choose with --method"
    :disagreement(a, b) => "the rows at {a} and {b} give different settings"
  }
}
