import random { Rng }
import ../helpers { merge_all, read_text, roster, with_sheet }
import ../marks { plain_slot }
import ../tryout { Score }
import ./export { scores_csv }
import ./layout { score_columns }
import ./rows { Grid }

fn lines(merged: Merged) -> List<Text> {
  scores_csv(merged.tryout).lines()[1..].map(line => Text(line.trim()))
}

fn refusal(texts: [Str]) -> Text {
  _ = merge_all(texts) catch refused { return refused.message }
  "accepted"
}

test "volunteers' sheets join the roster by bib or by name" {
  merged = merge_all([roster, "Bib,Gail\n1,8", "Name,Bib,Stan,gail\nAVA,,6,\nben,2,5,7"])
  expect lines(merged) == ["Ava,1,10,yes,8.0,6.0", "Ben,2,11,,7.0,5.0"]
  expect (merged.marks, merged.replaced) == (3, 0)
}

test "a score that's replaced is counted, and one that's repeated isn't" {
  merged = merge_all([roster, "Name,Gail\nAva,8\nBen,5", "Name,Gail\nAva,8\nBen,6"])
  expect (merged.marks, merged.replaced) == (2, 1)
}

test "two children of one name are kept apart by their bibs" {
  twins = "Name,Bib,Age,Gail\nSam,1,10,4\nSam,2,11,9"
  expect lines(merge_all([twins])) == ["Sam,1,10,,4.0", "Sam,2,11,,9.0"]
  expect refusal([twins, "Name,Stan\nSam,5"]).contains("more than one child is called Sam")
  expect refusal(["Name,Age\nSam,10\nSam,11"]).starts_with("Row 3: this child is listed twice")
}

test "two children of one name and different ages aren't taken for one" {
  expect refusal(["Name,Age,Evaluator,Score\nSam,12,Gail,9\nSam,10,Stan,3"])
    .starts_with("Row 2: a later row gives Sam")
}

test "a child's scores don't go to whichever namesake the sheet lists first" {
  expect refusal(["Name,Age,Gail\nSam,12,9", "Name,Bib,Age\nSam,1,10\nSam,2,12"])
    .starts_with("Row 2: more than one child is called Sam")
}

// A row with a score from an evaluator of its own, so that the score shows whom the row went to.
fn draw_row(edit rng: Rng, number: Int) -> Text {
  name = ["Sam", "Sam", "Ava"][rng.below(3)]
  (bib, age) = (["", "1", "2"][rng.below(3)], ["10", "10", "12"][rng.below(3)])
  keeper = ["", "", "yes", "no"][rng.below(4)]
  "{name},{bib},{age},{keeper},Coach {number},5"
}

// Says which child has each evaluator's score, or is none if a sheet is refused.
fn owners(earlier: Str, rows: [Text]) -> Map<Text, Child>? {
  headings = "Name,Bib,Age,GK,Evaluator,Score"
  merged = merge_all(["{headings}\n{earlier}", "{headings}\n{rows.join("\n")}"]) catch _ {
    return none
  }

  var found = Map<Text, Child>()
  for evaluator in merged.tryout.evaluators {
    for player in merged.tryout.players {
      if player.scores.has(evaluator.id) { found[evaluator.name] = player.child }
    }
  }

  found
}

test "who gets a score never depends on the order of the rows" {
  var rng = random.new(1), accepted = 0
  for _ in 0..3000 {
    earlier = draw_row(edit rng, 0)
    var rows = List.filled_by(rng.between(2, 4), at => draw_row(edit rng, at + 1))
    before = owners(earlier, rows) else continue
    rng.shuffle(edit rows)
    expect (owners(earlier, rows) else continue) == before
    accepted += 1
  }

  expect accepted >= 300
}

test "a row that might be another child's is refused" {
  expect refusal([roster, "Name,Bib,Gail\nBen,1,5"])
    == "Row 2: bib 1 belongs to Ava, and not to Ben."
  expect refusal([roster, "Bib,Gail\n9,5"]).contains("no bib that’s already entered")
  expect refusal([roster, "Name,Gail\nAvva,5"]) == "Row 2: Avva is new, and needs an age."
  expect refusal([roster, "Bib,Evaluator,Score\n1,Gail,5\n1,Gail,6"])
    == "Row 3: Gail has two scores for this child."
}

table Stray | cell: Str {
  blank     | ""
  zero      | "0"
  score     | "3"
  too_high  | "23"
  negative  | "-1"
  word      | "tall"
}

// The last row has nothing but the stray cell.
test "a sheet with a column left out is read as if it didn't have it" (
  a: Stray,
  b: Stray,
  c: Stray,
) {
  plain: List<List<Text>> = [
    ["Name", "Age", "Gail"],
    ["Ann", "10", "8"],
    ["Bo", "11", "0"],
    ["Cy", "9", "5"],
    ["", "", ""],
  ]

  (at, heading) = (each(0..=3), each("Jersey", "Gail"))
  strays: List<Text> = [heading, a.cell, "7", b.cell, c.cell]
  var rows = copy plain
  for number, cell in strays { rows[number].insert(at, cell) }

  text = rows.map(row => row.join(",")).join("\n")
  expect score_columns(Grid(text)).any(column => column.at == at)
  sheet = read_text(text, left_out: [at])
  expect sheet.skipped == [heading] and sheet.zeros == 1
  expect merge(Tryout("Test"), sheet) == merge_all([plain.map(row => row.join(",")).join("\n")])
}

fn scores_of(merged: Merged) -> List<Score> {
  merged.tryout.players.flat_map(player => player.scores.values())
}

test "either of the plain layouts may list a child again for another day" {
  merged = merge_all([
    each(
      "Name,Age,Day,Gail\nAva,10,Mon,4\nAva,10,Tue,6.5\nAva,10,-,9",
      "Name,Age,Session,Evaluator,Score\nAva,10,1,Gail,4\nAva,10,2,Gail,6.5\nAva,10,,Gail,9",
    ),
  ])
  expect scores_of(merged) == [6.5] and merged.tryout.days.size == 2
  expect merged.tryout.players[0].mark(merged.tryout.evaluators[0].id, plain_slot) == 9.0
}

test "two marks for one day are refused, however the day is spelled" {
  expect refusal([roster, "Name,Day,Gail\nAva,Mon,4\nAva,MON,6"])
    .starts_with("Row 3: this child is listed twice for MON.")
  expect refusal([roster, "Name,Day,Evaluator,Score\nAva,Mon,Gail,4\nAva,mon,gail,4"])
    == "Row 3: gail has two scores for this child for mon."
}

test "the day that's given for a sheet serves only the rows that have none" {
  start = merge_all([roster]).tryout
  merged = merge(start, read_text("Name,Day,Gail\nAva,Sat,4\nAva,,6", day: " Sun "))
  expect merged.tryout.days == ["Sat", "Sun"] and scores_of(merged) == [5.0]
  expect merge(start, read_text("Name,Day,Gail\nAva,Sat,4\nAva,,6", day: "sat")) fails Problem {
    ..,
  }
}

test "a blank or a zero leaves the day's mark" {
  merged =
    merge_all([roster, "Name,Day,Gail\nAva,Sat,4\nBen,Sat,5", "Name,Day,Gail\nAva,Sat,0\nBen,Sat,"])
  expect scores_of(merged) == [4.0, 5.0] and merged.replaced == 0
}

test "with an evaluator on each row, the other columns of scores are skills" {
  merged = merge_all([
    "Name,Age,Evaluator,Passing,Notes,overall\nAva,10,Gail,4,Fast,7\nBen,11,,,,",
    "Name,Evaluator,PASSING,Pace\nAva,Gail,0,10",
  ])
  expect merged.tryout.skills.map(skill => skill.name) == ["Overall", "Passing", "Pace"]
  expect merged.tryout.evaluators.size == 1 and merged.tryout.players.size == 2
  expect scores_of(merged) == [7.0] and merged.replaced == 0
}

test "a skill's mark needs an evaluator, and can't be given twice" {
  expect refusal([roster, "Name,Evaluator,Passing\nAva,,6"])
    == "Row 2: the evaluator’s name is missing."
  for twice in ["Passing\nAva,Gail,6\nAva,Gail,7", "Passing,Passing\nBen,Gail,,\nAva,Gail,6,7"] {
    expect refusal([roster, "Name,Evaluator,{twice}"])
      == "Row 3: Gail has two Passing marks for this child."
  }
}

test "a name for who marked a sheet acts as its Evaluator column, if it has none" {
  (headings, cells) = each(("Score", "6"), ("Passing,Pace", "6,7"), ("Day,Gail", "Sat,6"))
  with_column = "Name,{headings},Evaluator\nAva,{cells},Stan"
  expected = read_text(with_column)
  expect read_text("Name,{headings}\nAva,{cells}", marked_by: " Stan ")
    == Sheet { ..expected, marked_by: "Stan" }
  expect read_text(with_column, marked_by: "Vic") == expected
}

test "a skill's name doesn't become a new evaluator, but may be one already" {
  with_skill = "Name,Evaluator,Passing\nAva,Gail,6"
  expect refusal([roster, with_skill, "Name,Stan,passing\nAva,5,5"])
    == "“passing” is a skill. Who marked this sheet? Put their name in “Marked by”."
  expect refusal([roster, "Name,Overall\nAva,5"]).starts_with("“Overall” is a skill.")

  as_evaluator = "Name,Passing\nAva,5"
  var tryout = merge_all([roster, as_evaluator]).tryout
  tryout.add_skill("Passing")
  tryout = with_sheet(tryout, with_skill)
  expect scores_of(merge(tryout, read_text(as_evaluator))) == [5.0, 6.0]
}

test "in an older tryout with two spellings, an evaluator's is followed and a child's isn't guessed" {
  var tryout = merge_all([roster]).tryout
  for name in ["D'Arcy", "D’Arcy"] {
    tryout.add_evaluator(name)
    tryout.add_player(Child { name, age: 10 })
  }

  expect lines(merge(tryout, read_text("Name,D’Arcy,d'arcy\nAva,4,7")))[0] == "Ava,1,10,yes,7.0,4.0"
  expect merge(tryout, read_text("Name,Gail\nD’Arcy,4")) fails Problem {
    message: "Row 2: more than one child is called D’Arcy, so the row needs a bib.",
  }
}

// What comes of a sheet, or the reason that it's refused.
fn outcome(text: Str, marked_by: Str = "") -> Text {
  merged = merge(merge_all([roster]).tryout, read_text(text, marked_by: marked_by)) catch refused {
    return refused.message
  }

  scores_csv(merged.tryout)
}

test "a word for nobody does just what an empty cell does, wherever an evaluator is named" (
  cell: Stray,
) {
  nobody = each("-", "–", "—", "n/a", "N/A", "absent", " Absent ")
  heading = each("Score", "Passing")
  with_column = "Name,Evaluator,{heading}\nAva,Gail,6\nBen,@,{cell.cell}\n,@,"
  expect outcome(with_column.replace("@", nobody)) == outcome(with_column.replace("@", ""))
  without = "Name,{heading}\nAva,6\nBen,{cell.cell}"
  expect outcome(without, marked_by: nobody) == outcome(without)
}

test "an evaluator may be called Na" {
  expect merge_all([roster, "Name,Evaluator,Score\nAva,Na,6"]).tryout.evaluators[0].name == "Na"
}

test "a sheet is refused just if a ticked column would be a new skill with an evaluator's name" {
  var tryout = merge_all([roster, "Name,Jo D'Arcy,Walt\nAva,5,5"]).tryout
  tryout.add_skill("Walt")
  heading = each("jo d’arcy", "Stan", "Walt", "Passing")
  (by, has_column, is_ticked) =
    (each("STAN", "Jo D'Arcy", "Walt"), each(true, false), each(true, false))
  text = if has_column { "Name,{heading},Evaluator\nAva,6,{by}" } else { "Name,{heading}\nAva,6" }
  left_out: List<Int> = if is_ticked { [] } else { [1] }
  sheet = read_text(text, left_out: left_out, marked_by: by)
  is_taken = heading == "jo d’arcy" or (heading == "Stan" and by == "STAN" and not has_column)
  if is_ticked and is_taken {
    expect merge(tryout, sheet) fails Problem { .. }
  } else {
    expect merge(tryout, sheet).marks == if is_ticked { 1 } else { 0 }
  }
}

test "with exact names, a skill and an evaluator still aren't confused for another spelling" {
  marked = "Name,Evaluator,Keeper's hands\nAva,Jo D'Arcy,6"
  expect refusal([roster, marked, "Name,Keeper’s hands,Exact names\nAva,5"])
    .starts_with("“Keeper’s hands” is a skill.")
  expect refusal([roster, marked, "Name,Evaluator,Jo D’Arcy,Exact names\nAva,Gail,5"])
    .starts_with("“Jo D’Arcy” is an evaluator")
}
