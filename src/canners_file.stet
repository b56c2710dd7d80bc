// Reads the list of canners.
import ./canner { Canner }
import ./jars_file
import ./kitchen { NamedCanner }
import ./sheet { Line, Mistake }
import ./table_file

const columns: [Str] = ["canner", "method", "size", "count"]

// The canners are in the order of their first lines.
pub fn read(text: Str) -> List<NamedCanner> {
  var canners = Map<Text, NamedCanner>()
  for line in sheet.read(text, columns) { add_line(edit canners, line) }
  if canners.is_empty() {
    fail Mistake { line: 1, message: "the file lists no canners" }
  }

  canners.values()
}

fn add_line(edit canners: Map<Text, NamedCanner>, line: Line) {
  name = line.name("canner")
  method = table_file.read_method(line)
  size = line.name("size")
  count = jars_file.read_count(line)

  edit named = canners.get_or_insert(name, NamedCanner { name, method, canner: Canner() })
  if named.method != method {
    fail line.mistake("{name} already has the method {named.method.label}")
  }

  named.canner.add_size(size, count) catch e {
    fail line.mistake(match e {
      :repeated_size(_) => "{name} already has a count for {size} jars"
      :too_many_parts => "the counts for {name} are too large to combine exactly"
    })
  }
}
