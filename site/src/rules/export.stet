// Writes the rosters and the scores as CSV files for a spreadsheet.
import csv
import ./standings { Standings }
import ./tryout { Child, Tryout }

// Excel needs this mark to read accents rightly.
const byte_order_mark = "\u{feff}"

const child_headings: List<Text> = ["Name", "Bib", "Age", "Goalkeeper"]

fn child_cells(child: Child) -> List<Text> {
  [
    child.name,
    child.bib.map(bib => "{bib}") else "",
    "{child.age}",
    if child.is_keeper { "yes" } else { "" },
  ]
}

pub fn rosters_csv(standings: Standings) -> Text {
  var writer = csv.Writer.for_people(',')
  writer.write_row(["Team"] + child_headings + ["Rating"])
  for column, children in standings.columns() {
    for child in children {
      rating = standings.ratings.by_child[child]?.value.to_fixed(1) else ""
      writer.write_row(
        [standings.board.column_name(column)]
          + child_cells(standings.board.players[child].child)
          + [rating]
      )
    }
  }

  "{byte_order_mark}{writer.take_text()}"
}

// This is the layout that an import reads, so it also serves as a blank sheet to fill in.
pub fn scores_csv(tryout: Tryout) -> Text {
  var writer = csv.Writer.for_people(',')
  writer.write_row(child_headings + tryout.evaluators.map(evaluator => evaluator.name))
  for player in tryout.players {
    scores = tryout.evaluators.map(
      evaluator => player.scores.get(evaluator.id).map(score => "{score}") else ""
    )
    writer.write_row(child_cells(player.child) + scores)
  }

  "{byte_order_mark}{writer.take_text()}"
}
