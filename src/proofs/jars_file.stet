// A lemma for the proof that a file is only turned away for its total if it's over the limit.
part of jars_file

proof fn later_lines_only_add(lines: [Line], at: Int) {
  require 0 <= at < lines.size
  claim if (every line in lines { line.number_in("count") is some(count) and count >= 1 }) {
    total_listed(lines) >= total_listed(lines[..at]) + (lines[at].number_in("count") else 0)
  }
}
