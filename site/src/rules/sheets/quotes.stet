// Tells the quotation marks that people type, such as ditto marks, from those around a quoted cell.
import csv

// A phone curls the mark, and some keyboards have one of its own.
pub fn is_ditto(cell: Str) -> Bool { cell is `"` | "“" | "”" | "''" | "\u{3003}" }

// Rewrites a sheet whose cells are separated by tabs, so that no quoted cell takes in a tab. The
// quotation marks that would are read as text.
pub fn keep_between_tabs(text: Str) -> Text {
  text.split('\t').list().map(escape_strays).join("\t")
}

const line_ends = ascii_set("\r\n")

// With no tabs in the text, each cell starts a line.
fn escape_strays(text: Str) -> Text {
  var escaped = "", rest = text
  while rest.has('"') {
    quoted = quoted_size(rest)
    size = quoted else rest.find_in(line_ends) else rest.size
    cell = rest[..size]
    escaped.add(
      if quoted is none and cell.has('"') { `"` + cell.replace(`"`, `""`) + `"` } else { cell }
    )
    next = rest.skip(size, line_ends)
    escaped.add(rest[size..next])
    rest = rest[next..]
  }

  escaped + rest
}

// The size of the quoted cell that the text starts with, if it does.
fn quoted_size(text: Str) -> Size? {
  var rest = try text.strip_prefix(`"`)

  // These are two ditto marks, of which one ends a row and the other starts the next.
  after_break = rest.skip(0, line_ends)
  if after_break > 0 and rest[after_break..] == `"` { return none }

  loop {
    rest = try rest.cut('"').1
    if rest.is_empty() or line_ends.has(rest[0]) { return text.size - rest.size }
    rest = try rest.strip_prefix(`"`)
  }
}

// Between commas, two ditto marks in one row read as a quoted cell, which leaves the row short.
// This returns the cells that were typed.
pub fn part_dittos(cells: [Text], separator: csv.Separator, width: Size) -> List<Text> {
  if cells.size >= width { return cells.list() }
  cells.flat_map(cell => {
    is_pair = cell.bytes.first() == separator and cell.bytes.last() == separator
    if is_pair and not has_line_end(cell) {
      "\"{cell}\"".split(separator).list().map(part => Text(part))
    } else {
      [cell].list()
    }
  })
}

pub fn has_line_end(cell: Str) -> Bool { cell.find_in(line_ends) is not none }
