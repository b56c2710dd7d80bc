// Reads the list of jars.
import ./cells { is_about, read_count, read_kind }
import ./jars { Batch, Count, Kind, count_batched }
import ./names { is_printable }
import ./sheet { Layout, Line }

const layout = Layout { required: ["fruit", "pack", "size", "count"], optional: ["canner"] }
const max_jars = 1_000_000

spec fn count_listed(kind: Kind, lines: [Line]) -> Int {
  lines.sum(line => if is_about(line, kind) { line.number_in("count") else 0 } else { 0 })
}

spec fn count_tallied(kind: Kind, counts: Map<(Kind, Size?), Count>) -> Int {
  counts.entry_list().sum(entry => if entry.key.0 == kind { entry.value } else { 0 })
}

// These three count the jars of one kind that are for the canner with this name, or for none.
spec fn count_listed_for(kind: Kind, name: Text?, lines: [Line]) -> Int {
  lines.sum(line => if is_about(line, kind) and line.name_in("canner") == name {
    line.number_in("count") else 0
  } else {
    0
  })
}

spec fn count_tallied_for(
  kind: Kind,
  name: Text?,
  counts: Map<(Kind, Size?), Count>,
  canners: [Text],
) -> Int {
  counts.entry_list()
    .sum(entry => if entry.key.0 == kind and is_pick_of(name, entry.key.1, canners) {
      entry.value
    } else {
      0
    })
}

spec fn count_batched_for(kind: Kind, name: Text?, batches: [Batch], canners: [Text]) -> Int {
  batches.sum(batch => if batch.kind == kind and is_pick_of(name, batch.pick, canners) {
    batch.count
  } else {
    0
  })
}

spec fn is_pick_of(name: Text?, pick: Size?, canners: [Text]) -> Bool {
  if pick is some(at) { at < canners.size and name == canners[at] } else { name is none }
}

spec fn has_known_canner(line: Line, canners: [Text]) -> Bool {
  line.cell("canner") is none or (line.name_in("canner") is some(name) and canners.has(name))
}

spec fn is_sound(line: Line, canners: [Text]) -> Bool {
  line.name_in("fruit") is not none
    and line.name_in("pack") is not none
    and line.name_in("size") is not none
    and line.number_in("count") is some(count)
    and count >= 1
    and has_known_canner(line, canners)
}

// Lines for the same kind of jar and the same canner are added together. `canners` has the names
// from the canners file, in order, and is empty if there's no such file.
pub fn read(text: Str, canners: [Text] = []) -> List<Batch> {
  // A broken file never passes for one with no jars.
  claim if sheet.read(text, layout) fails _ { fails }

  // There are as many jars of each kind as the file's lines give.
  claim if succeeds and sheet.read(text, layout) returns lines {
    every kind: Kind { count_batched(kind, result) == count_listed(kind, lines) }
  }

  // Each line's jars are for the canner that it names, or for none if that cell is blank.
  claim if succeeds and sheet.read(text, layout) returns lines {
    every kind: Kind {
      every name: Text? {
        count_batched_for(kind, name, result, canners) == count_listed_for(kind, name, lines)
      }
    }
  }

  // The harm: a misspelled canner is never taken for a blank cell, or passed over.
  claim if succeeds and sheet.read(text, layout) returns lines {
    every line in lines { has_known_canner(line, canners) }
  }

  // Each of their names is safe to print.
  claim if succeeds {
    every jars in result {
      is_printable(jars.kind.fruit)
        and is_printable(jars.kind.pack)
        and is_printable(jars.kind.size)
    }
  }

  // The harm: no line's jars go missing, whatever is in its other cells.
  claim if succeeds and sheet.read(text, layout) returns lines {
    (every line in lines { line.number_in("count") is some(count) and count >= 1 })
      and result.sum(jars => jars.count) == lines.sum(line => line.number_in("count") else 0)
  }

  claim if succeeds { result.sum(jars => jars.count) <= 1_000_000 }

  // If no line has a mistake of its own, the file is accepted exactly if it's within the limit.
  claim if sheet.read(text, layout) returns lines
      and (every line in lines { is_sound(line, canners) }) {
    succeeds == (lines.sum(line => line.number_in("count") else 0) <= 1_000_000)
  }

  lines = sheet.read(text, layout)
  var positions = Map<Text, Size>()
  for at, name in canners {
    invariant every known, position in positions { canners.get(position) == known }
    invariant every done in canners[..at] { positions.has(done) }

    positions[name] = at
  }

  var counts = Map<(Kind, Size?), Count>(), total = 0
  for at, line in lines {
    invariant every kind: Kind {
      count_tallied(kind, counts) == count_listed(kind, lines[..at])
    }

    invariant every kind: Kind {
      every name: Text? {
        count_tallied_for(kind, name, counts, canners) == count_listed_for(kind, name, lines[..at])
      }
    }

    invariant every done in lines[..at] { has_known_canner(done, canners) }
    invariant counts.values().sum() == lines[..at].sum(done => done.number_in("count") else 0)
    invariant total == counts.values().sum() and total <= max_jars
    invariant every done in lines[..at] { done.number_in("count") is some(count) and count >= 1 }

    kind = read_kind(line)
    count = read_count(line)
    pick = read_pick(line, positions)

    if count > max_jars - total {
      // Sound lines after this one can only add to the total.
      prove if (every other in lines { is_sound(other, canners) }) {
        lines.sum(other => other.number_in("count") else 0) >= total + count
      } by {
        prove every later in lines[at + 1..] { (later.number_in("count") else 0) >= 0 }
        prove lines == lines[..at] + [line] + lines[at + 1..]
      }

      fail line.mistake("a file can't list more than {max_jars.with_commas()} jars in all")
    }

    total += count
    key = (kind, pick)
    counts[key] = count + (counts.get(key) else 0)
  }

  counts.map(((kind, pick), count) => Batch { kind, count, pick })
}

fn read_pick(line: Line, positions: Map<Text, Size>) -> Size? {
  if not line.has("canner") { return none }
  name = line.name("canner")
  if positions.is_empty() {
    fail line.mistake("\"{name}\" can't be picked without --canners")
  }

  at = positions.get(name) else fail line.mistake("\"{name}\" isn't in the canners file")
  at
}
