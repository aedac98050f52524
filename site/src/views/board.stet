// The columns, from the most competitive team down.
import icons { Icon }
import extra/sortable
import widgets/toasts
import ../rules/board { Board }
import ../rules/pins
import ../rules/proposal { propose }
import ../rules/standings { Standings }
import ../rules/tryout { Tryout }
import ../state
import ./cards { PlayerCard, card_of }
import ./column_header { ColumnHeader }
import ./dialogs
import ./lineup { Lineup }
import ./method { Method }
import ./words

pub view BoardScreen() {
  live board = state.standings.board
  live lists =
    state.standings.columns().map(column => column.map(child => card_of(state.standings, child)))
  live sorter =
    sortable.board(@lists, card => card.id, card => card.child.name, on.move: drop(value))

  // While a card is held, the headers show the board that dropping it would give.
  live held = @sorter.planned.map(move => (move.id, move.to.list))
  live preview = if @held is some((id, column)) {
    preview_drop(state.tryout, state.standings, id, column)
  } else {
    none
  }

  <Lineup standings={state.standings}/>
  <div class="row toolbar screen-only">
    <p class="muted">
      "Drag a card to pin a child to another team, or click a name to see why they’re there."
    </p>
    <button class="small end" on.click={dialogs.open(:new_child)}>
      <Icon name={icons.user_plus}/>"Add child"
    </button>
    <button class="small" on.click={dialogs.open(:new_team)}>
      <Icon name={icons.plus}/>"Add team"
    </button>
  </div>
  <div class="tiers">
    for column in 0..@lists.size {
      name = @board.column_name(column)
      <section class="tier" data-tier={words.tier(@board, column)} aria-label={name}>
        <ColumnHeader board={@preview?.board else @board} column={column}/>
        <sortable.Column board={@sorter} index={column} label={name}>
          view row(card) { <PlayerCard card={card}/> }
        </sortable.Column>
      </section>
    }
  </div>
  <Method/>
  if @preview is some(shown) {
    <p class="forecast" class.refused={shown.is_refused} role="status">{shown.outcome}</p>
  }
}

fn drop(move: sortable.Move<Int>) {
  if move.to.list == move.from.list {
    toasts.show("A column stays in order of rating. Drag a card to another column to pin it there.")
  } else {
    state.pin(move.id, move.to.list)
  }
}

data Preview { board: Board, outcome: Text, is_refused: Bool = false }

fn preview_drop(tryout: Tryout, standings: Standings, player_id: Int, column: Size) -> Preview? {
  now = standings.board
  child = try now.position_of(player_id)
  if now.places[child] == column { return none }
  if pins.refusal(now, child, column) is some(refusal) {
    return Preview {
      board: now,
      outcome: words.refusal(now, child, column, refusal),
      is_refused: true,
    }
  }

  var pinned = copy tryout
  pinned.set_pin(player_id, pins.pin_for(now, column))
  board = propose(pinned, standings.strengths).board

  // The child's partner is named first.
  others = pins.moves_between(now, board)
    .filter(move => move.player_id != player_id)
    .sorted_by(move => move.player_id != now.players[child].goes_with)
  Preview {
    board,
    outcome: if others.is_empty() { "Nobody else moves." } else { words.moves(others) },
  }
}
