// What one cell of a sheet means. Each `read_` function is none for a cell that gives nothing, and
// fails with the row's number for one that it can't make out.
import unicode
import ../names { key_of }
import ../tryout { Age, Bib, Score, Tenths }
import ./rows { Problem, problem_in }

// What people write in place of a name. This leaves out "NA", since Na is a name.
pub fn is_nobody(cell: Str) -> Bool {
  cell.lower_ascii() is "" | "-" | "–" | "—" | "n/a" | "absent"
}

// What people write in place of a score, a day or a yes.
pub fn is_unfilled(cell: Str) -> Bool { is_nobody(cell) or cell.lower_ascii() == "na" }

pub fn to_evaluator(typed: Str) -> Text? {
  name = unicode.trim(typed)
  if is_nobody(name) { none } else { name }
}

// A dash or the like names no day, wherever it's typed.
pub fn to_day(typed: Str) -> Text? {
  name = unicode.trim(typed)
  if is_unfilled(name) { none } else { name }
}

pub fn to_number(cell: Str) -> F64? { cell.replace(",", ".").to_float() }

pub fn read_bib(cell: Str, row_number: Int) -> Bib? fails Problem {
  if cell.is_empty() { return none }
  to_bib(cell) else fail problem_in(row_number, "“{cell}” isn’t a bib number.")
}

fn to_bib(cell: Str) -> Bib? { Bib.of(try (cell.strip_prefix("#") else cell).to_int()) }

pub fn read_age(cell: Str, row_number: Int) -> Age? fails Problem {
  if cell.is_empty() { return none }
  to_age(cell) else fail problem_in(row_number, "“{cell}” isn’t an age from 3 to 19.")
}

fn to_age(cell: Str) -> Age? { Age.of(try cell.to_int()) }

// People often write a zero for a child whom they didn't see, so it's read as a blank.
pub fn read_score(cell: Str, row_number: Int) -> Score? fails Problem {
  if is_unfilled(cell) or is_zero(cell) { return none }
  to_score(cell) else fail problem_in(row_number, "“{cell}” isn’t a score from 1 to 10.")
}

pub fn is_zero(cell: Str) -> Bool { to_number(cell) == 0.0 }

fn to_score(cell: Str) -> Score? {
  Score.of(try Tenths.from_float(try to_number(cell), :half_up))
}

// Whether a cell under "Goalkeeper" says yes.
pub fn read_keeper(cell: Str, row_number: Int) -> Bool? fails Problem {
  if cell.is_empty() { return none }
  answer = cell.lower_ascii()
  if is_yes(answer) { return true }
  if answer is "no" | "n" | "false" | "0" or is_unfilled(answer) { return false }
  fail problem_in(row_number, "write yes or no for a goalkeeper, not “{cell}”.")
}

// Whether a cell under "Position" is a goalkeeper's.
pub fn read_position(cell: Str, row_number: Int) -> Bool? fails Problem {
  if cell.is_empty() { return none }
  key = key_of(cell)
  if parts_of(key).any(part => is_keepers_position(part)) { return true }
  if ["goal", "keeper", "gk"].any(word => key.contains(word)) {
    fail problem_in(
      row_number,
      "it’s unclear whether “{cell}” is a goalkeeper. If so, write “GK” or “GK/Defender”. If not, leave out goal, keeper and GK.",
    )
  }

  if to_number(cell) is not none {
    fail problem_in(
      row_number,
      "“{cell}” under “Position” might be a mark. Write the position in words, or rename the column if it’s a skill.",
    )
  }

  is_yes(key)
}

// Slashes, commas, "or" and "and" separate the parts.
fn parts_of(position: Str) -> List<Text> {
  spaced = position.replace("/", " / ").replace(",", " / ")
  slashed = spaced.words().list().map(word => Text(if word is "or" | "and" { "/" } else { word }))
  slashed.join(" ").split('/').list().map(part => Text(part.trim()))
}

// These make a goalkeeper under either heading.
fn is_word_for_keeper(word: Str) -> Bool { word is "g" | "gk" | "goalie" | "keeper" | "goalkeeper" }

fn is_yes(answer: Str) -> Bool {
  answer is "yes" | "y" | "x" | "true" | "1" | "✓" | "✔" | "✅" or is_word_for_keeper(answer)
}

// "Position" asks where a child plays, so it takes two more ways to say that. Under "Goalkeeper",
// which asks for a yes or a no, those get the sheet refused like any other unknown answer.
fn is_keepers_position(part: Str) -> Bool {
  is_word_for_keeper(part) or part is "goal" | "goal keeper"
}
