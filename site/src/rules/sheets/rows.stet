// Splits a CSV file or a paste into rows of cells, whatever its separator.
import csv
import unicode
import ./quotes { has_line_end, keep_between_tabs, part_dittos }

// Why a sheet is refused.
pub data Problem { message: Text }

pub fn problem_in(row_number: Int, message: Str) -> Problem {
  Problem { message: "Row {row_number}: {message}" }
}

// `runs_on` says that it may have taken in other rows, since a cell runs over several lines.
pub data Row { number: Int, cells: List<Text>, runs_on: Bool }

// A column that the row or the sheet doesn't have is empty.
pub fn Row.cell(self, column: Int?) -> Str { @cells.get(column else return "") else "" }

// The row of headings, and the rows below it.
pub data Grid { top: Row, body: List<Row> }

pub fn Grid.new(text: Str) -> Grid fails Problem {
  var rows = split_rows(text)
  if rows.size < 2 {
    fail Problem { message: "The sheet needs a row of headings, and then the children." }
  }

  top = rows.remove(0)
  Grid { top, body: rows }
}

pub fn Grid.run_on_rows(self) -> List<Int> {
  below = @body.filter(row => row.runs_on).map(row => row.number)
  if @top.runs_on { [@top.number] + below } else { below }
}

// Returns the rows that have anything in them, numbered as a spreadsheet would.
fn split_rows(text: Str) -> List<Row> {
  // Behind a byte-order mark, the repair would take a heading's opening quote for part of it.
  unmarked = text.strip_prefix("\u{feff}") else text

  // A stray quote can hide the tabs from the guess too.
  for_tabs = keep_between_tabs(unmarked)
  is_tab_in_headings = unmarked.trim().cut('\n').0.has('\t')
  separator = csv.guess_separator(if is_tab_in_headings { for_tabs } else { unmarked })
  quoted = if separator == '\t' { for_tabs[..] } else { unmarked }
  repaired = csv.repair(quoted, separator, csv.Leniency { quotes: :allow_bare })
  var reader = csv.reader_with_blank_lines(repaired, separator)
  var rows = List<Row>(), number = 0
  while (reader.next() catch error {
    fail Problem { message: "That can’t be read as a sheet: {error}" }
  }) {
    number += 1
    typed = part_dittos(reader.row, separator, rows.first()?.cells.size else 0)
    cells = typed.map(cell => csv.unescape_formula(unicode.trim(cell)))
    runs_on = separator != '\t' and typed.any(cell => has_line_end(cell))
    if cells.any(cell => not cell.is_empty()) { rows.push(Row { number, cells, runs_on }) }
  }

  rows
}
