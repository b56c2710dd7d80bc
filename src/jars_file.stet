// Reads the list of jars.
part proofs/jars_file

import ./cells { is_about, read_count, read_kind }
import ./jars { Batch, Count, Kind, count_batched }
import ./names { is_printable }
import ./sheet { Layout, Line }

const layout = Layout { required: ["fruit", "pack", "size", "count"], optional: ["canner"] }
const max_jars = 1_000_000

// How many jars there are for each kind and pick.
type Sums = Map<(Kind, Size?), Count>

// Returns a batch for each kind of jar and each canner that's named for it. `canners` has the names
// from the canners file, in order, and is empty if there's no such file.
pub fn read(text: Str, canners: [Text] = []) -> List<Batch> {
  // A broken file never passes for one with no jars.
  claim if sheet.read(text, layout) fails _ { fails }

  // There are as many jars of each kind as the file's lines give.
  claim if succeeds and sheet.read(text, layout) returns lines {
    every kind: Kind {
      count_batched(kind, result) == count_listed(kind, :all, lines)
    }
  }

  // Each line's jars are for the canner that it names, or for none if that cell is blank.
  claim if succeeds and sheet.read(text, layout) returns lines {
    every kind: Kind {
      every name: Text? {
        count_read(kind, :named(name), result, canners) == count_listed(kind, :named(name), lines)
      }
    }
  }

  // The harm: a misspelled canner is never taken for a blank cell, or passed over.
  claim if succeeds and sheet.read(text, layout) returns lines {
    every line in lines { has_known_canner(line, canners) }
  }

  // Each of their names is safe to print.
  claim if succeeds {
    every jars in result {
      is_printable(jars.kind.fruit)
        and is_printable(jars.kind.pack)
        and is_printable(jars.kind.size)
    }
  }

  // The harm: no line's jars go missing, whatever is in its other cells.
  claim if succeeds and sheet.read(text, layout) returns lines {
    (every line in lines { line.number_in("count") is some(count) and count >= 1 })
      and result.sum(jars => jars.count) == total_listed(lines)
  }

  claim if succeeds { result.sum(jars => jars.count) <= 1_000_000 }

  // If no line has a mistake of its own, the file is accepted exactly if it's within the limit.
  claim if sheet.read(text, layout) returns lines
      and (every line in lines { is_sound(line, canners) }) {
    succeeds == (total_listed(lines) <= 1_000_000)
  }

  sums = add_up(sheet.read(text, layout), canners)
  sums.map(((kind, pick), count) => Batch { kind, count, pick })
}

// Adds together the lines that have the same kind and pick. `planner.tally` would do so too, but it
// first compares each batch with every table row, which is too slow for a million lines.
fn add_up(lines: [Line], canners: [Text]) -> Sums {
  claim succeeds
    == ((every line in lines { is_sound(line, canners) }) and total_listed(lines) <= 1_000_000)
  claim if succeeds { are_sums_of(result, lines, canners) }
  claim if succeeds { result.values().sum() == total_listed(lines) }

  positions = positions_by_name(canners)
  var sums = Sums(), total = 0
  for at, line in lines {
    invariant are_sums_of(sums, lines[..at], canners)
    invariant total == sums.values().sum() and total == total_listed(lines[..at])
    invariant total <= max_jars
    invariant every done in lines[..at] { is_sound(done, canners) }

    kind = read_kind(line)
    count = read_count(line)
    key = (kind, read_pick(line, positions))
    proof later_lines_only_add(lines, at)
    total = add_within_limit(total, count, line)
    sums[key] = count + (sums.get(key) else 0)
  }

  sums
}

fn add_within_limit(total: Int, count: Count, line: Line) -> Int {
  if count > max_jars - total {
    fail line.mistake("a file can't list more than {max_jars.with_commas()} jars in all")
  }

  total + count
}

fn positions_by_name(canners: [Text]) -> Map<Text, Size> {
  claim every name, position in result { canners.get(position) == name }
  claim every name in canners { result.has(name) }

  var positions = Map<Text, Size>()
  for at, name in canners { positions[name] = at }

  positions
}

fn read_pick(line: Line, positions: Map<Text, Size>) -> Size? {
  if not line.has("canner") { return none }
  name = line.name("canner")
  if positions.is_empty() {
    fail line.mistake("\"{name}\" can't be picked without --canners")
  }

  at = positions.get(name) else fail line.mistake("\"{name}\" isn't in the canners file")
  at
}

// The rest defines the terms that the claims above use.

spec fn has_known_canner(line: Line, canners: [Text]) -> Bool {
  line.cell("canner") is none or (line.name_in("canner") is some(name) and canners.has(name))
}

spec fn is_sound(line: Line, canners: [Text]) -> Bool {
  line.name_in("fruit") is not none
    and line.name_in("pack") is not none
    and line.name_in("size") is not none
    and line.number_in("count") is some(count)
    and count >= 1
    and has_known_canner(line, canners)
}

spec fn total_listed(lines: [Line]) -> Int { lines.sum(line => line.number_in("count") else 0) }

// Which jars of a kind are counted: all of them, or those whose lines name this canner, or none.
type Selection = all | named(Text?)

spec fn Selection.has_line(self, line: Line) -> Bool {
  match self {
    :all => true
    :named(name) => line.name_in("canner") == name
  }
}

spec fn Selection.has_pick(self, pick: Size?, canners: [Text]) -> Bool {
  :named(name) = self else return true
  if pick is some(at) { at < canners.size and name == canners[at] } else { name is none }
}

spec fn count_listed(kind: Kind, which: Selection, lines: [Line]) -> Int {
  lines.sum(line => if is_about(line, kind) and which.has_line(line) {
    line.number_in("count") else 0
  } else {
    0
  })
}

spec fn count_summed(kind: Kind, which: Selection, sums: Sums, canners: [Text]) -> Int {
  sums.entry_list().sum(entry => if entry.key.0 == kind and which.has_pick(entry.key.1, canners) {
    entry.value
  } else {
    0
  })
}

spec fn count_read(kind: Kind, which: Selection, batches: [Batch], canners: [Text]) -> Int {
  batches.sum(batch => if batch.kind == kind and which.has_pick(batch.pick, canners) {
    batch.count
  } else {
    0
  })
}

spec fn are_sums_of(sums: Sums, lines: [Line], canners: [Text]) -> Bool {
  every kind: Kind {
    every which: Selection {
      count_summed(kind, which, sums, canners) == count_listed(kind, which, lines)
    }
  }
}
