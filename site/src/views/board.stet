// The columns, from the most competitive team down.
import icons { Icon }
import ../rules/board { Board }
import ../state
import ./cards { PlayerCard, card_of }
import ./words

pub view BoardScreen() {
  live board = state.standings.board
  live lists = state.standings.columns()
    .map(column => { column.map(child => card_of(state.standings, child)) })

  <div class="tiers">
    for column, cards in @lists key column {
      <section
        class="tier"
        data-tier={words.tier(@board, column)}
        aria-label={@board.column_name(column)}
      >
        <ColumnHeader board={@board} column={column}/>
        <ul>
          for card in cards key card.id { <li><PlayerCard card={card}/></li> }
        </ul>
      </section>
    }
  </div>
}

view ColumnHeader(board: Board, column: Size) {
  count = board.head_count(column)

  <header>
    <h2>{board.column_name(column)}</h2>
    if board.teams.get(column) is some(team) {
      <span class="count">"{count} of {team.limits.size}"</span>
      <p class="limits">
        <span>{words.age_limit(team.limits)}</span>
        <Keepers count={board.keeper_count(column)} wanted={team.limits.keepers}/>
      </p>
    } else {
      <span class="count">"{count}"</span>
      <p class="limits">"Waiting for a place or a score"</p>
    }
  </header>
}

view Keepers(count: Int, wanted: Int) {
  <span class="keepers" class.short={count < wanted}>
    if count < wanted {
      <Icon name={icons.triangle_alert}/>
      "{count} of {wanted} GK"
    } else {
      <Icon name={icons.hand}/>
      "{count} GK"
    }
  </span>
}
