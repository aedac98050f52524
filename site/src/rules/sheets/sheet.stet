// Reads a spreadsheet's rows as children and their marks. rows.stet splits the text, layout.stet
// says what each column holds, and cells.stet what each cell means.
import unicode
import ../marks { overall }
import ../names { Matching }
import ../tryout { Age, Bib, Score }
import ./cells {
  is_nobody, is_zero, read_age, read_bib, read_keeper, read_position, read_score, to_day,
}
import ./layout { Layout }
import ./quotes { is_ditto }
import ./rows { Grid, Problem, Row, problem_in }

// `score` is none if the evaluator didn't see the child, and only then may `evaluator` be empty.
pub data Mark { evaluator: Text, skill: Text = overall.name, score: Score? }

// A detail is none, or an empty name, where the sheet doesn't give it.
pub data Entry {
  row: Int,
  name: Text,
  bib: Bib?,
  age: Age?,
  is_keeper: Bool?,
  day: Text? = none,
  marks: List<Mark>,
}

pub data Sheet {
  entries: List<Entry>,
  has_evaluator_per_row: Bool,
  // The name that stands in for a missing "Evaluator" column.
  marked_by: Text?,
  matching: Matching,
  // The headings of the columns that aren't read.
  skipped: List<Text>,
  // How many scores are zeros, which are read as not seen.
  zeros: Int,
  // The numbers of the rows that may have taken in others, since a cell runs over several lines.
  run_on_rows: List<Int>,
}

// `left_out` has the positions of any score columns to skip. `marked_by` stands in for a missing
// "Evaluator" column, unless it's blank, and `day` serves the rows that give none.
pub fn read_sheet(grid: Grid, left_out: [Int] = [], marked_by: Str = "", day: Str = "") -> Sheet
    fails Problem {
  layout = Layout(grid, marked_by, left_out: left_out)
  var entries = List<Entry>(), zeros = 0
  for row in grid.body {
    if is_empty_row(layout, row) { continue }
    check_cells(layout, row)
    entries.push(read_entry(layout, row, day))
    zeros += count_zeros(layout, row)
  }

  Sheet {
    entries,
    has_evaluator_per_row: layout.has_evaluator_per_row,
    marked_by: layout.marked_by,
    matching: layout.matching,
    skipped: layout.skipped(grid.body),
    zeros,
    run_on_rows: grid.run_on_rows(),
  }
}

// A row that has only a dash for its evaluator, or a total in an unticked column, isn't a child's.
fn is_empty_row(layout: Layout, row: Row) -> Bool {
  every column, cell in row.cells {
    match layout.roles.get(column) {
      some(:left_out) => true
      some(:evaluator) => evaluator_of(layout, row).is_empty()
      else => cell.is_empty()
    }
  }
}

// It's empty if the row names nobody. Among exact names, even a dash is someone.
fn evaluator_of(layout: Layout, row: Row) -> Str {
  if layout.marked_by is some(name) { return name }
  cell = layout.cell(row, :evaluator)
  if layout.matching == :loose and is_nobody(cell) { "" } else { cell }
}

fn check_cells(layout: Layout, row: Row) {
  width = layout.headings.size
  if row.cells.size > width and row.cells[width..].any(cell => not cell.is_empty()) {
    fail problem_in(row.number, "there are more cells than headings.")
  }

  // Among exact names, a ditto mark may be one.
  if layout.matching == :exact { return }
  for column, heading in layout.headings {
    if layout.is_read(column) and is_ditto(row.cell(column)) {
      fail problem_in(
        row.number,
        "there’s a ditto mark under “{heading}”. Write out what it stands for.",
      )
    }
  }
}

fn read_entry(layout: Layout, row: Row, usual_day: Str) -> Entry {
  own_day = to_day(layout.cell(row, :day))
  Entry {
    row: row.number,
    name: name_of(layout, row),
    bib: read_bib(layout.cell(row, :bib), row.number),
    age: read_age(layout.cell(row, :age), row.number),
    is_keeper: if layout.roles.has(:position) {
      read_position(layout.cell(row, :position), row.number)
    } else {
      read_keeper(layout.cell(row, :keeper), row.number)
    },
    day: if own_day is none { to_day(usual_day) } else { own_day },
    marks: read_marks(layout, row),
  }
}

fn name_of(layout: Layout, row: Row) -> Text {
  if layout.roles.has(:name) { return layout.cell(row, :name) }
  unicode.trim("{layout.cell(row, :first_name)} {layout.cell(row, :last_name)}")
}

fn read_marks(layout: Layout, row: Row) -> List<Mark> {
  named = evaluator_of(layout, row)
  var marks = List<Mark>()
  for column, role in layout.roles {
    heading = layout.headings[column]
    (evaluator, skill): (Str, Str) = match role {
      :score => (named, overall.name)
      :marks if layout.has_evaluator_per_row => (named, heading)
      :marks => (heading, overall.name)
      else => continue
    }

    score = read_score(row.cell(column), row.number)
    if evaluator.is_empty() and score is not none {
      fail problem_in(row.number, "the evaluator’s name is missing.")
    }

    marks.push(Mark { evaluator, skill, score })
  }

  marks
}

fn count_zeros(layout: Layout, row: Row) -> Int {
  var zeros = 0
  for column, role in layout.roles {
    if role is :score | :marks and is_zero(row.cell(column)) { zeros += 1 }
  }

  zeros
}
