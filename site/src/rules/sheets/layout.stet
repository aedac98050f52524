// Works out what each column of a sheet holds. Either each evaluator has a column of scores, or
// else each row has an evaluator, with a "Score" or a column for each skill.
import ../names { Matching, key_of }
import ./cells { is_unfilled, to_evaluator, to_number }
import ./rows { Grid, Problem, Row }

pub type Role =
  | name
  | first_name
  | last_name
  | bib
  | age
  | keeper
  | position
  | evaluator
  | day
  | score
  // The heading is an evaluator's name or a skill's.
  | marks
  | exact_names
  // It holds nothing that we use.
  | skipped
  // The coach has unticked it, so the sheet is read as if it weren't there.
  | left_out

table role_of(heading: Str) -> Role? {
  "name" or "player" or "child" or "player name" or "full name" => :name
  "first name"                     => :first_name
  "last name" or "surname"         => :last_name
  "bib" or "#" or "no" or "no." or "number" or "pinnie" => :bib
  "age"                            => :age
  "goalkeeper" or "keeper" or "gk" => :keeper
  "position"                       => :position
  "evaluator"                      => :evaluator
  "day" or "session"               => :day
  "score"                          => :score
  "exact names"                    => :exact_names
  "" or "id" or "grade" or "notes" or "comments" or "team" => :skipped
  "average" or "avg" or "plain average" or "total" or "rank" or "rating" => :skipped
  else                             => none
}

// A column with this heading isn't read as an evaluator's or a skill's.
pub fn is_reserved(heading: Str) -> Bool { role_of(key_of(heading)) is not none }

// These can mean something else, such as a row's number, so they give way to a plainer heading.
fn is_vague(heading: Str) -> Bool {
  heading is "player" | "child" | "#" | "no" | "no." | "number"
}

pub type Layout {
  pub readonly headings: List<Text>,
  pub readonly roles: List<Role>,
  // The name that stands in for a missing "Evaluator" column.
  pub readonly marked_by: Text?,
  pub readonly has_evaluator_per_row: Bool,
  pub readonly matching: Matching,
  has_scores: Bool,
}

// `marked_by` is as it was typed, and `left_out` has the positions of any score columns to skip.
pub fn Layout.new(grid: Grid, marked_by: Str, left_out: [Int] = []) -> Layout fails Problem {
  named = read_headings(grid.top.cells)
  if not named.any(role => role is some(:name | :first_name | :bib)) {
    fail Problem { message: "The first row needs a “Name” or a “Bib” heading." }
  }

  stand_in = if named.has(Role.evaluator) { none } else { to_evaluator(marked_by) }
  has_evaluator_per_row = named.has(Role.evaluator) or stand_in is not none
  if named.has(Role.score) and not has_evaluator_per_row {
    fail Problem {
      message: "Head each column of scores with its evaluator’s name, or say who gave them, in an “Evaluator” column or in “Marked by”.",
    }
  }

  var roles: List<Role> = List.filled_by(named.size, column => named[column] else {
    if not named.has(Role.score) and could_be_scores(grid.body, column) { :marks } else { :skipped }
  })

  for column in left_out { roles[column] = :left_out }

  Layout {
    headings: grid.top.cells,
    marked_by: stand_in,
    has_evaluator_per_row,
    matching: if roles.has(:exact_names) { :exact } else { :loose },
    has_scores: roles.has(:score) or roles.has(:marks),
    roles,
  }
}

// The role that each heading names, if any. Only one column is read for each role.
fn read_headings(headings: [Text]) -> List<Role?> {
  keys = headings.map(heading => key_of(heading))
  plain = keys.filter(key => not is_vague(key)).filter_map(key => role_of(key))
  var roles = List<Role?>()
  for column, key in keys {
    role: Role? = match role_of(key) {
      some(named) if is_vague(key) and plain.has(named) => :skipped
      some(:position) if plain.has(:keeper) => :skipped
      named => named
    }

    if role is not none and role != Role.skipped and roles.find(role) is some(earlier) {
      fail Problem {
        message: "“{headings[earlier]}” and “{headings[column]}” seem to hold the same thing. Rename or remove one.",
      }
    }

    roles.push(role)
  }

  if not roles.has(Role.name) { return roles }

  // Beside just one part of the name, "Name" may well be the other part.
  if roles.has(Role.first_name) != roles.has(Role.last_name) {
    fail Problem { message: "Use either a “Name” column, or “First name” and “Last name”." }
  }

  roles.map(role => if role is some(:first_name | :last_name) { Role.skipped } else { role })
}

// A column of words, or of large numbers such as birth years, isn't an evaluator's or a skill's.
fn could_be_scores(body: [Row], column: Int) -> Bool {
  body.all(row => is_unfilled(row.cell(column)))
    or body.any(row => to_number(row.cell(column)) is some(number) and number <= 10.0)
}

// The row's cell in the column that has this role. It's empty if there's no such column.
pub fn Layout.cell(self, row: Row, role: Role) -> Str { row.cell(@roles.find(role)) }

pub fn Layout.is_read(self, column: Size) -> Bool {
  match @roles[column] {
    :skipped | :left_out => false
    :evaluator => @has_scores
    else => true
  }
}

// The headings of the columns that aren't read. One that's wholly empty isn't worth a mention.
pub fn Layout.skipped(self, body: [Row]) -> List<Text> {
  var skipped = List<Text>()
  for column, heading in @headings {
    if @is_read(column) { continue }
    if not heading.is_empty() {
      skipped.push(heading)
    } else if body.any(row => not row.cell(column).is_empty()) {
      skipped.push("column {column + 1}")
    }
  }

  skipped
}

pub fn has_evaluator_column(grid: Grid) -> Bool fails Problem {
  read_headings(grid.top.cells).has(Role.evaluator)
}

// A column that's headed by an evaluator's name or a skill's. `repeat` is how many before it have
// that heading.
pub data ScoreColumn { at: Int, heading: Text, repeat: Int, is_unfilled: Bool, is_skill: Bool }

// This doesn't read the scores, so a mistake in one doesn't stop it.
pub fn score_columns(grid: Grid, marked_by: Str = "") -> List<ScoreColumn> fails Problem {
  layout = Layout(grid, marked_by)
  var columns = List<ScoreColumn>()
  for at, heading in layout.headings {
    if layout.roles[at] != :marks { continue }
    columns.push(ScoreColumn {
      at,
      heading,
      repeat: layout.headings[..at].count(earlier => earlier == heading),
      is_unfilled: grid.body.all(row => is_unfilled(row.cell(at))),
      is_skill: layout.has_evaluator_per_row,
    })
  }

  columns
}
