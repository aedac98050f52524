// Every score, in a grid with a row for each child and a column for each evaluator.
import fields
import icons { Icon }
import extra/data_table { Column }
import ../rules/standings { Standings }
import ../rules/tryout { Evaluator, Tenths }
import ../state
import ./dialogs
import ./score_field { ScoreField }
import ./words

data Row { id: Int, bib: Int?, name: Text, age: Int, rating: Tenths?, team: Text }
Row is fields.Fields

fn rows_of(standings: Standings) -> List<Row> {
  board = standings.board
  List.filled_by(board.players.size, at => {
    (id, child) = (board.players[at].id, board.players[at].child)
    rating = Tenths.read(words.points(standings.ratings.by_child[at]?.value))
    Row {
      id,
      bib: child.bib,
      name: child.name,
      age: child.age,
      rating,
      team: board.column_name(board.places[at]),
    }
  })
}

fn field_of(evaluator: Evaluator) -> Text { "evaluator_{evaluator.id}" }

fn columns_for(evaluators: [Evaluator]) -> List<Column> {
  before: List<Column> = [
    data_table.column("name", "Name", width: 170),
    data_table.column("bib", "Bib", width: 72),
    data_table.column("age", "Age", width: 72, searchable: false),
  ]
  scores = evaluators.map(evaluator => {
    data_table.column(
      field_of(evaluator),
      evaluator.name,
      width: 92,
      numeric: true,
      has_data: false,
    )
  })

  before + scores + [
    data_table.column("rating", "Rating", width: 92, searchable: false),
    data_table.column("team", "Team"),
  ]
}

pub view ScoresScreen() {
  live columns = columns_for(state.tryout.evaluators)
  live table = data_table.table(
    rows_of(state.standings),
    row => "{row.id}",
    @columns,
    default_sort: "bib",
    is_paged: false,
  )

  <div class="stack">
    <header class="intro">
      <hgroup>
        <h2>"Every score"</h2>
        <p>
          "Scores run from 1 to 10. Leave a box blank if that evaluator didn’t see the child: it never counts as zero."
        </p>
      </hgroup>
      <data_table.Search table={@table} label="Find a child"/>
      <button on.click={dialogs.open(:new_child)}><Icon name={icons.user_plus}/>"Add child"</button>
      <button on.click={dialogs.open(:new_evaluator)}>
        <Icon name={icons.plus}/>"Add evaluator"
      </button>
    </header>
    <data_table.Table
      table={@table}
      label="Scores"
      empty="There are no children yet."
      cards={false}
      class="pin-first score-grid"
    >
      view cell(row, field) {
        if field == "name" {
          <button class="link" on.click={dialogs.open(:player(row.id))}>{row.name}</button>
        } else if state.tryout.evaluators.first_where(evaluator => field_of(evaluator) == field)
            is some(evaluator) {
          if state.tryout.player(row.id) is some(player) {
            <ScoreField player={player} evaluator={evaluator}/>
          }
        } else {
          {@table.cell_text(row, field)}
        }
      }
    </data_table.Table>
  </div>
}
