// Reads the list of canners.
import ./capacity { Capacity }
import ./cells { read_count, read_method }
import ./kitchen { Canner }
import ./names { is_printable }
import ./sheet { Layout, Line, Mistake }
import ./tables { Method }

const layout = Layout { required: ["canner", "method", "size", "count"], made_plain: ["method"] }

spec fn is_about(line: Line, canner: Canner) -> Bool { line.name_in("canner") == canner.name }

// The canner has the line's method, and the line's count for its size.
spec fn follows(canner: Canner, line: Line) -> Bool {
  is_about(line, canner)
    and (line.cell("method") is some(method) and Method.read(method) == canner.method)
    and line.name_in("size") is some(size)
    and canner.capacity.holds.get(size) is some(count)
    and line.number_in("count") == count
}

// Each line is followed, and there are as many sizes as lines. With no repeats, none is made up.
spec fn are_canners_of(canners: [Canner], lines: [Line]) -> Bool {
  (every line in lines {
    any canner in canners { follows(canner, line) }
  }) and canners.sum(canner => canner.capacity.holds.size) == lines.size
}

spec fn repeats(line: Line, other: Line) -> Bool {
  line.name_in("canner") == other.name_in("canner")
    and line.name_in("size") == other.name_in("size")
}

spec fn has_no_repeats(lines: [Line]) -> Bool {
  every at in 0..lines.size {
    every earlier in 0..at { not repeats(lines[at], lines[earlier]) }
  }
}

spec fn names_by_first_line(lines: [Line]) -> [Text] {
  last = lines.last() else return []
  earlier = names_by_first_line(lines[..lines.size - 1])
  if last.name_in("canner") is some(name) and not earlier.has(name) {
    earlier + [name]
  } else {
    earlier
  }
}

spec fn has_line(canners: Map<Text, Canner>, line: Line) -> Bool {
  line.name_in("canner") is some(name)
    and canners.get(name) is some(canner)
    and follows(canner, line)
}

spec fn count_sizes(canners: Map<Text, Canner>) -> Int {
  canners.values().sum(canner => canner.capacity.holds.size)
}

pub fn read(text: Str) -> List<Canner> {
  // A broken or empty file never passes.
  claim if sheet.read(text, layout) fails _ { fails }
  claim if succeeds { result.size > 0 }

  // Each canner has a name of its own, which is safe to print.
  claim if succeeds {
    every at, canner in result {
      is_printable(canner.name) and every earlier in result[..at] { earlier.name != canner.name }
    }
  }

  claim if succeeds and sheet.read(text, layout) returns lines {
    are_canners_of(result, lines) and has_no_repeats(lines)
  }

  // The canners are in the order of their first lines.
  claim if succeeds and sheet.read(text, layout) returns lines {
    result.map(canner => canner.name) == names_by_first_line(lines)
  }

  var canners = Map<Text, Canner>()
  lines = sheet.read(text, layout)
  for at, line in lines {
    invariant every done in lines[..at] { has_line(canners, done) }
    invariant has_no_repeats(lines[..at])
    invariant count_sizes(canners) == at
    invariant canners.keys() == names_by_first_line(lines[..at])

    add_line(edit canners, line)
  }

  if canners.is_empty() {
    fail Mistake { line: 1, message: "the file lists no canners" }
  }

  canners.values()
}

fn add_line(edit canners: Map<Text, Canner>, line: Line) {
  proved require every key, canner in canners { canner.name == key and is_printable(key) }
  claim if succeeds {
    every key, canner in canners { canner.name == key and is_printable(key) }
  }

  claim if succeeds { has_line(canners, line) }
  claim if succeeds {
    every other: Line {
      if has_line(old canners, other) { has_line(canners, other) and not repeats(line, other) }
    }
  }

  claim if succeeds { count_sizes(canners) == count_sizes(old canners) + 1 }
  claim if succeeds {
    line.name_in("canner") is some(given)
      and canners.keys()
        == if (old canners).keys().has(given) {
          (old canners).keys()
        } else {
          (old canners).keys() + [given]
        }
  }

  name = line.name("canner")
  method = read_method(line)
  size = line.name("size")
  count = read_count(line)

  edit canner = canners.get_or_insert(name, Canner { name, method, capacity: Capacity() })
  if canner.method != method {
    fail line.mistake("{name} already has the method {canner.method.label}")
  }

  canner.capacity.add_size(size, count) catch e {
    fail line.mistake(match e {
      :repeated_size(_) => "{name} already has a count for {size} jars"
      :too_many_parts => "the counts for {name} are too large to combine exactly"
    })
  }
}
