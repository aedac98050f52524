// Reads a spreadsheet, from a CSV file or a paste. It has either a row for each child and a column
// for each evaluator, or else each row has an evaluator, with a "Score" or a column for each skill.
import csv
import unicode
import ../marks { overall }
import ../names { Matching, key_of }
import ./quotes { has_line_end, is_ditto, keep_between_tabs, part_dittos }
import ../tryout { Age, Bib, Score, Tenths }

pub data Problem { message: Text }

// `score` is none if the evaluator didn't see the child, and only then may `evaluator` be empty.
pub data Mark { evaluator: Text, skill: Text = overall.name, score: Score? }

// A detail is none, or an empty name, where the sheet doesn't give it.
pub data Entry {
  row: Int,
  name: Text,
  bib: Bib?,
  age: Age?,
  is_keeper: Bool?,
  day: Text? = none,
  marks: List<Mark>,
}

pub data Sheet {
  entries: List<Entry> = [],
  has_evaluator_per_row: Bool,
  // The name that stands in for a missing "Evaluator" column.
  marked_by: Text?,
  matching: Matching,
  // The headings of the columns that hold nothing that we use.
  skipped: List<Text> = [],
  zeros: Int = 0,
  // The numbers of the rows that may have taken in others, since a cell runs over several lines.
  run_on_rows: List<Int>,
}

type Role =
  | name
  | first_name
  | last_name
  | bib
  | age
  | keeper
  | position
  | evaluator
  | day
  | score
  | marks
  | exact_names
  | skipped

table role_of(heading: Str) -> Role? {
  "name" or "player" or "child" or "player name" or "full name" => :name
  "first name"                     => :first_name
  "last name" or "surname"         => :last_name
  "bib" or "#" or "no" or "no." or "number" or "pinnie" => :bib
  "age"                            => :age
  "goalkeeper" or "keeper" or "gk" => :keeper
  "position"                       => :position
  "evaluator"                      => :evaluator
  "day" or "session"               => :day
  "score"                          => :score
  "exact names"                    => :exact_names
  "" or "id" or "grade" or "notes" or "comments" or "team" => :skipped
  "average" or "avg" or "plain average" or "total" or "rank" or "rating" => :skipped
  else                             => none
}

// A column with this heading isn't read as an evaluator's or a skill's.
pub fn is_reserved(heading: Str) -> Bool { role_of(key_of(heading)) is not none }

// These can mean something else, such as a row's number, so they give way to a plainer heading.
fn is_vague(heading: Str) -> Bool {
  heading is "player" | "child" | "#" | "no" | "no." | "number"
}

data Row { number: Int, cells: List<Text>, runs_on: Bool }

fn Row.cell(self, column: Int?) -> Str { @cells.get(column else return "") else "" }

fn Row.problem(self, message: Str) -> Problem { Problem { message: "Row {@number}: {message}" } }

// A column that's headed by an evaluator's name or a skill's. `repeat` is how many before it have
// that heading.
pub data ScoreColumn { at: Int, heading: Text, repeat: Int, is_blank: Bool, is_skill: Bool }

pub fn has_evaluator_column(text: Str) -> Bool fails Problem {
  read_headings(split_sheet(text).0.cells).has(Role.evaluator)
}

// This doesn't read the scores, so a mistake in one doesn't stop it.
pub fn score_columns(text: Str, marked_by: Str = "") -> List<ScoreColumn> fails Problem {
  (top, body) = split_sheet(text)
  headings = top.cells
  roles = find_roles(headings, body, marked_by)
  var columns = List<ScoreColumn>()
  for at, role in roles {
    if role != :marks { continue }
    columns.push(ScoreColumn {
      at,
      heading: headings[at],
      repeat: headings[..at].count(heading => heading == headings[at]),
      is_blank: body.all(row => is_blank(row.cell(at))),
      is_skill: has_evaluator(roles.has(:evaluator), marked_by),
    })
  }

  columns
}

// `left_out` has the positions of any score columns to skip. `marked_by` stands in for a missing
// "Evaluator" column, unless it's blank, and `day` serves the rows that give none.
pub fn read_sheet(text: Str, left_out: [Int] = [], marked_by: Str = "", day: Str = "") -> Sheet
    fails Problem {
  var (top, body) = split_sheet(text)
  headings = top.cells
  var roles = find_roles(headings, body, marked_by)
  for column in left_out { roles[column] = :skipped }

  var sheet = Sheet {
    has_evaluator_per_row: has_evaluator(roles.has(:evaluator), marked_by),
    marked_by: if roles.has(:evaluator) { none } else { to_evaluator(marked_by) },
    matching: if roles.has(:exact_names) { :exact } else { :loose },
    run_on_rows: ([top].list() + body).filter(row => row.runs_on).map(row => row.number),
  }

  if roles.find(:evaluator) is some(at) and sheet.matching == :loose {
    for edit row in body {
      if at < row.cells.size and is_nobody(row.cells[at]) { row.cells[at] = "" }
    }
  }

  has_scores = roles.has(:score) or roles.has(:marks)
  is_read = roles.map(role => role != :skipped and (role != :evaluator or has_scores))
  for column in 0..roles.size {
    if is_read[column] { continue }
    if not headings[column].is_empty() {
      sheet.skipped.push(headings[column])
    } else if body.any(row => not row.cell(column).is_empty()) {
      sheet.skipped.push("column {column + 1}")
    }
  }

  for row in body {
    // A row with nothing else in it, such as a total, isn't a child's.
    if every column, cell in row.cells { cell.is_empty() or left_out.has(column) } { continue }
    if row.cells.size > headings.size
        and row.cells[headings.size..].any(cell => not cell.is_empty()) {
      fail row.problem("there are more cells than headings.")
    }

    for column, heading in headings {
      if is_read[column] and sheet.matching == :loose and is_ditto(row.cell(column)) {
        fail row.problem("there’s a ditto mark under “{heading}”. Write out what it stands for.")
      }
    }

    var entry = read_child(row, roles)
    entry.day = to_day(row.cell(roles.find(:day)))
    if entry.day is none { entry.day = to_day(day) }
    named = sheet.marked_by else row.cell(roles.find(:evaluator))
    for column, role in roles {
      if role is not :marks | :score { continue }
      (evaluator, skill) = if role == :score {
        (named[..], overall.name[..])
      } else if sheet.has_evaluator_per_row {
        (named[..], headings[column][..])
      } else {
        (headings[column][..], overall.name[..])
      }

      score = read_score(row, column)
      if evaluator.is_empty() and score is not none {
        fail row.problem("the evaluator’s name is missing.")
      }

      if to_number(row.cell(column)) == 0.0 { sheet.zeros += 1 }
      entry.marks.push(Mark { evaluator, skill, score })
    }

    sheet.entries.push(entry)
  }

  sheet
}

fn has_evaluator(has_column: Bool, marked_by: Str) -> Bool {
  has_column or to_evaluator(marked_by) is not none
}

fn to_evaluator(typed: Str) -> Text? {
  name = unicode.trim(typed)
  if is_nobody(name) { none } else { name }
}

// Returns the headings, and the rows below them.
fn split_sheet(text: Str) -> (Row, List<Row>) {
  var rows = split_rows(text)
  if rows.size < 2 {
    fail Problem { message: "The sheet needs a row of headings, and then the children." }
  }

  top = rows.remove(0)
  (top, rows)
}

// Returns the rows that have anything in them, numbered as a spreadsheet would.
fn split_rows(text: Str) -> List<Row> {
  // Behind a byte-order mark, the repair would take a heading's opening quote for part of it.
  unmarked = text.strip_prefix("\u{feff}") else text

  // A stray quote can hide the tabs from the guess too.
  for_tabs = keep_between_tabs(unmarked)
  is_tab_in_headings = unmarked.trim().cut('\n').0.has('\t')
  separator = csv.guess_separator(if is_tab_in_headings { for_tabs } else { unmarked })
  quoted = if separator == '\t' { for_tabs[..] } else { unmarked }
  repaired = csv.repair(quoted, separator, csv.Leniency { quotes: :allow_bare })
  var reader = csv.reader_with_blank_lines(repaired, separator)
  var rows = List<Row>(), number = 0
  while (reader.next() catch error {
    fail Problem { message: "That can’t be read as a sheet: {error}" }
  }) {
    number += 1
    typed = part_dittos(reader.row, separator, rows.first()?.cells.size else 0)
    cells = typed.map(cell => csv.unescape_formula(unicode.trim(cell)))
    runs_on = separator != '\t' and typed.any(cell => has_line_end(cell))
    if cells.any(cell => not cell.is_empty()) { rows.push(Row { number, cells, runs_on }) }
  }

  rows
}

fn find_roles(headings: [Text], body: [Row], marked_by: Str) -> List<Role> {
  named = read_headings(headings)
  if not named.any(role => role is some(:name | :first_name | :bib)) {
    fail Problem { message: "The first row needs a “Name” or a “Bib” heading." }
  }

  if named.has(Role.score) and not has_evaluator(named.has(Role.evaluator), marked_by) {
    fail Problem {
      message: "Head each column of scores with its evaluator’s name, or say who gave them, in an “Evaluator” column or in “Marked by”.",
    }
  }

  List.filled_by(headings.size, column => named[column] else {
    if not named.has(Role.score) and could_be_scores(body, column) { :marks } else { :skipped }
  })
}

// The role that each heading names, if any. Only one column is read for each role.
fn read_headings(headings: [Text]) -> List<Role?> {
  keys = headings.map(heading => key_of(heading))
  plain = keys.filter(key => not is_vague(key)).filter_map(key => role_of(key))
  var roles = List<Role?>()
  for column, key in keys {
    role: Role? = match role_of(key) {
      some(named) if is_vague(key) and plain.has(named) => :skipped
      some(:position) if plain.has(:keeper) => :skipped
      named => named
    }

    if role is not none and role != Role.skipped and roles.find(role) is some(earlier) {
      fail Problem {
        message: "“{headings[earlier]}” and “{headings[column]}” seem to hold the same thing. Rename or remove one.",
      }
    }

    roles.push(role)
  }

  if not roles.has(Role.name) { return roles }

  // Beside just one part of the name, "Name" may well be the other part.
  if roles.has(Role.first_name) != roles.has(Role.last_name) {
    fail Problem { message: "Use either a “Name” column, or “First name” and “Last name”." }
  }

  roles.map(role => if role is some(:first_name | :last_name) { Role.skipped } else { role })
}

// A column of words, or of large numbers such as birth years, isn't an evaluator's or a skill's.
fn could_be_scores(body: [Row], column: Int) -> Bool {
  body.all(row => is_blank(row.cell(column)))
    or body.any(row => to_number(row.cell(column)) is some(number) and number <= 10.0)
}

fn read_child(row: Row, roles: [Role]) -> Entry {
  parts = [Role.name, :first_name, :last_name].map(role => Text(row.cell(roles.find(role))))
  name = if parts[0].is_empty() { unicode.trim(parts[1..].join(" ")) } else { parts[0] }
  (bib, age) = (row.cell(roles.find(:bib)), row.cell(roles.find(:age)))
  Entry {
    row: row.number,
    name,
    bib: if bib.is_empty() {
      none
    } else {
      to_bib(bib) else fail row.problem("“{bib}” isn’t a bib number.")
    },
    age: if age.is_empty() {
      none
    } else {
      to_age(age) else fail row.problem("“{age}” isn’t an age from 3 to 19.")
    },
    is_keeper: read_keeper(row, roles),
    marks: [],
  }
}

// A dash or the like names no day, wherever it's typed.
pub fn to_day(typed: Str) -> Text? {
  name = unicode.trim(typed)
  if is_blank(name) { none } else { name }
}

fn to_bib(cell: Str) -> Bib? { Bib.of(try (cell.strip_prefix("#") else cell).to_int()) }

fn to_age(cell: Str) -> Age? { Age.of(try cell.to_int()) }

fn read_keeper(row: Row, roles: [Role]) -> Bool? {
  position = row.cell(roles.find(:position))
  if not position.is_empty() { return read_position(row, position) }

  cell = row.cell(roles.find(:keeper))
  if cell.is_empty() { return none }
  to_answer(cell.lower_ascii())
    else fail row.problem("write yes or no for a goalkeeper, not “{cell}”.")
}

// Says whether the position is a goalkeeper's.
fn read_position(row: Row, position: Str) -> Bool {
  key = key_of(position)
  if parts_of(key).any(part => is_keeper_part(part)) { return true }
  if ["goal", "keeper", "gk"].any(word => key.contains(word)) {
    fail row.problem(
      "it’s unclear whether “{position}” is a goalkeeper. If so, write “GK” or “GK/Defender”. If not, leave out goal, keeper and GK."
    )
  }

  if to_number(position) is not none {
    fail row.problem(
      "“{position}” under “Position” might be a mark. Write the position in words, or rename the column if it’s a skill."
    )
  }

  to_answer(key) == true
}

// Slashes, commas, "or" and "and" separate the parts.
fn parts_of(position: Str) -> List<Text> {
  spaced = position.replace("/", " / ").replace(",", " / ")
  slashed = spaced.words().list().map(word => Text(if word is "or" | "and" { "/" } else { word }))
  slashed.join(" ").split('/').list().map(part => Text(part.trim()))
}

fn is_keeper_part(part: Str) -> Bool {
  part is "g" | "gk" | "goal" | "goalie" | "keeper" | "goalkeeper" | "goal keeper"
}

fn to_answer(cell: Str) -> Bool? {
  match cell {
    "yes" | "y" | "x" | "true" | "1" | "✓" | "✔" | "✅" => true
    "g" | "gk" | "keeper" | "goalie" | "goalkeeper" => true
    "no" | "n" | "false" | "0" => false
    else => if is_blank(cell) { false } else { none }
  }
}

// People often write a zero for a child whom they didn't see, so it's read as a blank.
fn read_score(row: Row, column: Int) -> Score? {
  cell = row.cell(column)
  if is_blank(cell) or to_number(cell) == 0.0 { return none }
  to_score(cell) else fail row.problem("“{cell}” isn’t a score from 1 to 10.")
}

fn is_blank(cell: Str) -> Bool { is_nobody(cell) or cell.lower_ascii() == "na" }

// This leaves out "NA", since Na is a name.
pub fn is_nobody(cell: Str) -> Bool {
  cell.lower_ascii() is "" | "-" | "–" | "—" | "n/a" | "absent"
}

fn to_number(cell: Str) -> F64? { cell.replace(",", ".").to_float() }

fn to_score(cell: Str) -> Score? {
  Score.of(try Tenths.from_float(try to_number(cell), :half_up))
}
