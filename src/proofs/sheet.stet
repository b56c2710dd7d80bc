// Lemmas for the proof that no row of a file is dropped.
part of sheet

import csv

proof fn one_more_row(
  lines: [Line],
  columns: [Text],
  rows: [List<Text>],
  line: Line,
  row: List<Text>,
  layout: Layout,
) {
  require are_lines_of(lines, columns, rows, layout), has_cells_of(line, columns, row, layout)
  claim are_lines_of(
    if has_data(columns, row, layout) { lines + [line] } else { lines },
    columns,
    rows + [row],
    layout,
  )
}
