// Lemmas for the proof that no row of a file is dropped.
part of sheet

import csv

proof fn same_cells(a: [List<Text>], b: [List<Text>], cells: [List<List<u8>>]) {
  claim if csv.has_same_cells(a, cells) and csv.has_same_cells(b, cells) { a == b }
}

proof fn one_more_row(
  lines: [Line],
  columns: [Text],
  rows: [List<Text>],
  line: Line,
  row: List<Text>,
) {
  require are_lines_of(lines, columns, rows), has_cells_of(line, columns, row)
  claim are_lines_of(
    if has_data(columns, row) { lines + [line] } else { lines },
    columns,
    rows + [row],
  )
}
