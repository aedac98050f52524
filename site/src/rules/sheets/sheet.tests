import ../helpers { read_text }

fn marks(sheet: Sheet) -> List<Text> {
  sheet.entries.map(entry => {
    entry.marks
      .map(mark => "{mark.evaluator}={mark.score.map(score => "{score}") else "none"}")
      .join(" ")
  })
}

fn problem(text: Str) -> Text {
  _ = read_text(text) catch problem { return problem.message }
  "no problem"
}

test "a blank, a dash, a short row and a zero all mean not seen" {
  sheet = read_text("Name,Age,Gail,Stan\nAva,10,,7\nBen,11,-,0\nCy,11,7.25\n")
  expect marks(sheet) == ["Gail=none Stan=7.0", "Gail=none Stan=none", "Gail=7.3 Stan=none"]
  expect sheet.zeros == 1
}

test "a paste has tabs, and a European file has semicolons and decimal commas" {
  expect marks(read_text("Name\tGail\nO'Neil, Ava\t6.5")) == ["Gail=6.5"]
  expect marks(read_text("\u{feff}Name;Gail\r\nAva;6,5\r\n")) == ["Gail=6.5"]
}

test "a file may have quoted headings after a byte-order mark" {
  expect marks(read_text("\u{feff}\"Name\",\"Gail\"\r\nAva,6\r\n")) == ["Gail=6.0"]
}

test "a sheet may have a row for each score" {
  sheet = read_text("Bib,Evaluator,Score,Station\n7,Gail,6,1\n7,Stan,4,2")
  expect marks(sheet) == ["Gail=6.0", "Stan=4.0"] and sheet.skipped == ["Station"]
}

test "columns that aren't an evaluator's scores are skipped" {
  sheet = read_text(
    "First name,Last name,#,Position,Born,Email,Gail,Average\nAva,Li,#4,GK/DF,2016,a@b,6,6"
  )
  expect sheet.skipped == ["Born", "Email", "Average"]
  expect sheet.entries == [
    Entry {
      row: 2,
      name: "Ava Li",
      bib: 4,
      age: none,
      is_keeper: true,
      marks: [Mark { evaluator: "Gail", score: 6.0 }],
    },
  ]
}

fn is_keeper(heading: Str, cell: Str) -> Bool? {
  read_text("Name,{heading}\nAva,{cell}").entries[0].is_keeper
}

test "a tick, or a position that names a keeper among others, makes a goalkeeper" {
  expect is_keeper("Goalkeeper", "✓") == true
  expect is_keeper("Position", "Keeper/Defender") == true
}

const yeses: List<Text> = ["Yes", "Y", "x", "TRUE", "1", "✓", "✔", "GK", "Goalie", "Keeper"]
const noes: List<Text> = ["No", "N", "FALSE", "0", "-", "n/a"]

test "the usual ways to say yes and no are understood" {
  for cell in yeses { expect is_keeper("Goalkeeper", cell) == true }

  for cell in noes { expect is_keeper("Goalkeeper", cell) == false }
}

test "an answer that's neither is refused, and never guessed at" (more: Text) {
  cell = "{each("sí", "not GK", "maybe", "yes and no")}{more.replace("\"", "")}"
  expect is_keeper("Goalkeeper", "\"{cell}\"") fails Problem { .. }
}

test "a position makes a goalkeeper wherever it names one" {
  (keeper, field) = (each("GK", "Goalie", "Goalkeeper", "Keeper"), each("DF", "Left wing"))
  for cell in [keeper, "{keeper}/{field}", "{field} or {keeper}"] {
    expect is_keeper("Position", cell) == true
  }

  expect is_keeper("Position", field) == false
}

test "a plain heading is preferred to one that could mean something else" {
  sheet = read_text("No.,Name,Bib,Position,Goalkeeper\n1,Ava,7,Defender,yes")
  expect sheet.entries[0].bib == 7 and sheet.entries[0].is_keeper == true
  expect sheet.skipped == ["No.", "Position"]
  expect read_text("First name,Surname,Name\nAva,Li,Ava Li").entries[0].name == "Ava Li"
}

test "a sheet is refused if two columns could hold the same thing" {
  expect problem("Name,Goalkeeper,GK\nAva,,7")
    == "“Goalkeeper” and “GK” seem to hold the same thing. Rename or remove one."
  expect problem("Name,Surname\nSam,Lee")
    == "Use either a “Name” column, or “First name” and “Last name”."
}

test "scores that have no heading are said to be skipped" {
  expect read_text("Name,Gail,,\nAva,6,7,").skipped == ["column 3"]
}

test "an Evaluator column with no scores beside it is said to be skipped" {
  expect read_text("Name,Evaluator,Rating\nAva,Gail,6").skipped == ["Evaluator", "Rating"]
}

table Column | heading: Str | usual: Str | other: Str {
  whole_name | "Name"       | "Ava"      | "Bea"
  player     | "Player"     | "Cy"       | "Di"
  first_name | "First name" | "Eli"      | "Flo"
  surname    | "Surname"    | "Lee"      | "Ode"
  bib        | "Bib"        | "1"        | "2"
  pinnie     | "Pinnie"     | "3"        | "4"
  number     | "No."        | "5"        | "6"
  age        | "Age"        | "9"        | "10"
  keeper     | "Goalkeeper" | "yes"      | "no"
  gk         | "GK"         | "no"       | "yes"
  position   | "Position"   | "GK"       | "Defender"
  evaluator  | "Evaluator"  | "Gail"     | "Stan"
  score      | "Score"      | "5"        | "6"
  day        | "Day"        | "Sat"      | "Sun"
  session    | "Session"    | "1"        | "2"
  marks      | "Gail"       | "7"        | "8"
  notes      | "Notes"      | "Fast"     | "Tall"
  unheaded   | ""           | "7"        | "8"
}

// A sheet with one child, whose cell in the `changed` column isn't the usual one.
fn sheet_of(columns: [Column], changed: Int) -> Text {
  cells = List.filled_by(columns.size, at => {
    Text(if at == changed { columns[at].other } else { columns[at].usual })
  })

  "{columns.map(column => Text(column.heading)).join(",")}\n{cells.join(",")}"
}

test "each column of a sheet that's accepted is either read, or said to be skipped" (
  first: Column,
  second: Column,
  more: List<Column>,
) {
  columns =
    [first, second].list() + more.first_items(3) + [each(Column.whole_name, :first_name, :bib)]
  sheet = read_text(sheet_of(columns, -1)) catch _ { return }
  for at, column in columns {
    is_read = read_text(sheet_of(columns, at)).entries != sheet.entries
    expect is_read or sheet.skipped.has(column.heading) or sheet.skipped.has("column {at + 1}")
  }
}

test "a mistake is reported with its row" {
  expect problem("Name,Gail\nAva,6\n\nBen,11") == "Row 4: “11” isn’t a score from 1 to 10."
  expect problem("Name,Gail\nAva,6\nBen,nan") == "Row 3: “nan” isn’t a score from 1 to 10."
  expect problem("Name,Age\nAva,2016") == "Row 2: “2016” isn’t an age from 3 to 19."
  expect problem("Name,Bib\nAva,red") == "Row 2: “red” isn’t a bib number."
  expect problem("Name,Gail\nAva,6,5") == "Row 2: there are more cells than headings."
  expect problem("Name,Evaluator,Score\nAva,,6") == "Row 2: the evaluator’s name is missing."
}

test "a sheet needs headings" {
  expect problem("").starts_with("The sheet needs a row of headings")
  expect problem("Ava,10\nBen,11").starts_with("The first row needs")
  expect problem("Name,Score\nAva,6").starts_with("Head each column")
}

test "no text makes the reader panic" (rows: Text) { _ = problem("Name,Age,Bib,Gail\n{rows}") }

test "a ditto mark in any column that's read is refused with its row, and changes nothing in another" {
  (separator, ditto) = each(("\t", `"`), ("\t", "”"), (",", "“"), (",", `""""`), (";", "\u{3003}"))
  headings = each(
    "Name,Bib,Age,Position,Evaluator,Day,Score,Notes",
    "Surname,First name,Age,GK,Session,Team,Gail,Notes",
  )
    .split(',')
    .list()
  cells: List<Text> = ["Ava", "1", "10", "no", "Stan", "Sat", "7", "fast"]
  (first, second) = (each(0..8), each(0..8))
  dittoed =
    List.filled_by(8, at => if at == first or at == second { Text(ditto) } else { cells[at] })
  top = "{headings.join(separator)}\n{cells.join(separator)}"
  text = "{top}\n{dittoed.join(separator)}"
  if [first, second].all(at => headings[at] is "Notes" | "Team") {
    expect read_text(text) == read_text("{top}\n{cells.join(separator)}")
  } else {
    expect problem(text).starts_with("Row 3: there’s a ditto mark")
  }
}

test "a ditto mark that ends a row doesn't pair with one that starts the next" {
  expect problem("Name\tGail\tNotes\nAva\t6\t\"\n\"\t7\tok").starts_with("Row 3: there’s a ditto")
}

test "between tabs, a quoted cell with no tab in it loses its quotes" {
  sheet = read_text("Name\tGail\n\"Ava \"\"Ace\"\" Li\"\t\"6\"\n\"Bo\" Li\t7")
  expect sheet.entries.map(entry => entry.name) == [`Ava "Ace" Li`, `"Bo" Li`]
  expect marks(sheet) == ["Gail=6.0", "Gail=7.0"]
}

test "between commas, a quoted cell may hold a tab, or just a comma" {
  sheet = read_text("Name,Notes,Gail\nAva,\"a\tb\",6\nBo,\"a\tb\",7\nCy,\",\",8")
  expect marks(sheet) == ["Gail=6.0", "Gail=7.0", "Gail=8.0"]
}

test "each row with a cell of several lines is noted, even the headings" {
  sheet = read_text("Name,\"Notes\nAva,\"\nBo,ok\nCy,\"\nDi,\"\nEd,\"a\r\nb\"")
  expect sheet.run_on_rows == [1, 3, 4]
}

test "no text between tabs makes the reader panic" (cells: List<Text>) {
  _ = problem("Name\tAge\tGail\n{cells.join(each("\t", "\"", "\t\"", "\"\n", "\r\""))}")
}

type Meaning = keeper | field | unclear

table Part   | typed: Str          | meaning: Meaning {
  g          | "G"                 | :keeper
  gk         | "GK"                | :keeper
  goal       | "Goal"              | :keeper
  goalie     | "goalie"            | :keeper
  keeper     | "Keeper"            | :keeper
  goalkeeper | "Goalkeeper"        | :keeper
  two_words  | "Goal  keeper"      | :keeper
  d          | "D"                 | :field
  forward    | "Forward"           | :field
  wing       | "Left wing"         | :field
  has_g      | "Group G"           | :field
  has_or     | "Gor"               | :field
  has_and    | "Gand"              | :field
  anywhere   | "Anywhere but goal" | :unclear
  scorer     | "Goalscorer"        | :unclear
  not_gk     | "Defender (not GK)" | :unclear
  no_goalie  | "no goalie please"  | :unclear
  sweeper    | "Sweeper-keeper"    | :unclear
}

test "a position makes a goalkeeper just if a whole part does, and any other mention is refused" (
  first: Part,
  more: List<Part>,
  is_upper: Bool,
) {
  parts = [first].list() + more.first_items(2)
  joined = parts
    .map(part => Text(part.typed))
    .join(each("/", " / ", ",", ", ", " or ", " and ", " and/or ", ", or "))
  cell = "\"{if is_upper { joined.upper_ascii() } else { joined }}\""
  if parts.any(part => part.meaning == :keeper) {
    expect is_keeper("Position", cell) == true
  } else if parts.any(part => part.meaning == :unclear) {
    expect problem("Name,Position\nAva,{cell}").starts_with("Row 2: it’s unclear")
  } else {
    expect is_keeper("Position", cell) == false
  }
}

test "no number is taken for a position" (whole: u8, tenths: u8) {
  cell = each("{whole}", "{whole}.{tenths}", "{whole},{tenths}")
  expect problem("Name;Position\nAva;{cell}").contains("might be a mark")
}

test "a tick or a dash under Position is an answer" {
  expect is_keeper("Position", each("Yes", "x", "✓")) == true
  expect is_keeper("Position", each("No", "-", "?")) == false
  expect is_keeper("Position", "") is none
}
