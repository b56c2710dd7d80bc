// Reads the list of jars.
import ./jars { Count, Jars, Kind }
import ./sheet { Line }

// Lines for the same kind of jar are added together.
pub fn read(text: Str) -> List<Jars> {
  var counts = Map<Kind, Count>(), total = 0
  for line in sheet.read(text, ["fruit", "pack", "size", "count"]) {
    kind = read_kind(line)
    count = line.get("count", "a whole number, 1 or more", cell => Count.of(try cell.to_int()))

    // After this test, no sum of some of the jars can overflow.
    total = total.checked_add(count) else fail line.mistake("there are too many jars to count")
    counts[kind] = count + (counts.get(kind) else 0)
  }

  counts.map((kind, count) => Jars { kind, count })
}

pub fn read_kind(line: Line) -> Kind {
  fruit = line.name("fruit")
  pack = line.name("pack")
  Kind { fruit, pack: if pack == "preheated" { "hot" } else { pack }, size: line.name("size") }
}
