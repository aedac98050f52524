// Writes the rosters and the scores as CSV files for a spreadsheet.
import csv
import ../marks { Slot, days_of, overall }
import ../names { are_same, key_of }
import ../standings { Standings }
import ../tryout { Child, Score, Tryout, could_be_confused }
import ./cells { is_nobody }
import ./layout { is_reserved }
import ./quotes { is_ditto }

// Excel needs this mark to read accents rightly.
const byte_order_mark = "\u{feff}"

const child_headings: List<Text> = ["Name", "Bib", "Age", "Goalkeeper"]

fn child_cells(child: Child) -> List<Text> {
  [
    child.name,
    child.bib.map(bib => "{bib}") else "",
    "{child.age}",
    if child.is_keeper { "yes" } else { "" },
  ]
}

pub fn rosters_csv(standings: Standings) -> Text {
  var writer = csv.Writer.for_people(',')
  writer.write_row(["Team"] + child_headings + ["Rating"])
  for column, children in standings.columns() {
    for child in children {
      rating = standings.ratings.by_child[child]?.value.to_fixed(1) else ""
      writer.write_row(
        [standings.board.column_name(column)]
          + child_cells(standings.board.players[child].child)
          + [rating]
      )
    }
  }

  "{byte_order_mark}{writer.take_text()}"
}

// An import reads either layout, so this also serves as a blank sheet to fill in.
pub fn scores_csv(tryout: Tryout) -> Text {
  // This heading has no cells below it.
  extra: List<Text> = if needs_exact_names(tryout) { ["Exact names"] } else { [] }

  // A column for an evaluator called Day or Overall wouldn't be read back as theirs.
  is_misread = tryout.evaluators.any(
    evaluator => is_reserved(evaluator.name) or are_same(evaluator.name, overall.name)
  )
  has_breakdowns = tryout.players.any(player => not player.breakdowns.is_empty())
  if has_breakdowns or is_misread { by_skill(tryout, extra) } else { by_evaluator(tryout, extra) }
}

// A tryout may have names that an import wouldn't take as they are: a ditto mark, an evaluator
// called n/a, or, if it's an older one, two spellings of one name.
fn needs_exact_names(tryout: Tryout) -> Bool {
  children = tryout.players.map(player => player.child)
  evaluators = tryout.evaluators.map(evaluator => evaluator.name)
  lists = [evaluators, tryout.skills.map(skill => skill.name), tryout.days]

  children.any(child => is_ditto(child.name))
    or lists.any(names => names.any(name => is_ditto(name)))
    or evaluators.any(name => is_nobody(name))
    or lists.any(names => Set.of(names.map(name => key_of(name))).size < names.size)
    or any at, child in children { children[..at].any(other => could_be_confused(other, child)) }
}

fn score_cell(score: Score?) -> Text { score.map(given => "{given}") else "" }

fn by_evaluator(tryout: Tryout, extra: [Text]) -> Text {
  var writer = csv.Writer.for_people(',')
  writer.write_row(child_headings + tryout.evaluators.map(evaluator => evaluator.name) + extra)
  for player in tryout.players {
    scores = tryout.evaluators.map(evaluator => score_cell(player.scores.get(evaluator.id)))
    writer.write_row(child_cells(player.child) + scores)
  }

  "{byte_order_mark}{writer.take_text()}"
}

// There's a row for each child, evaluator and day.
fn by_skill(tryout: Tryout, extra: [Text]) -> Text {
  var writer = csv.Writer.for_people(',')
  skills = tryout.skills.map(skill => skill.name)
  writer.write_row(child_headings + ["Evaluator", "Day"] + skills + extra)
  for player in tryout.players {
    if player.scores.is_empty() {
      writer.write_row(child_cells(player.child) + ["", ""] + tryout.skills.map(_ => Text("")))
    }

    for evaluator in tryout.evaluators {
      given = player.marks_from(evaluator.id)
      for day in days_of(given) {
        cells = tryout.skills.map(skill => score_cell(given.get(Slot { skill: skill.id, day })))
        writer.write_row(
          child_cells(player.child) + [evaluator.name, tryout.day_name(day) else ""] + cells
        )
      }
    }
  }

  "{byte_order_mark}{writer.take_text()}"
}
