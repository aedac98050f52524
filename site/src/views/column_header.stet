// What a coach watches while dragging: a team's size, its goalkeepers and its age limit.
import icons { Icon }
import widgets/menus
import ../rules/board { Board }
import ../rules/tryout { Team }
import ../state
import ./dialogs
import ./words

pub view ColumnHeader(board: Board, column: Size) {
  count = board.head_count(column)

  <header>
    <h2>{board.column_name(column)}</h2>
    if board.teams.get(column) is some(team) {
      <span class="count">"{count} of {team.limits.size}"</span>
      <TeamMenu team={team} is_first={column == 0} below={board.teams.get(column + 1)?.id}/>
      <p class="limits">
        <span>{words.age_limit(team.limits)}</span>
        <Keepers count={board.keeper_count(column)} wanted={team.limits.keepers}/>
      </p>
    } else {
      <span class="count">"{count}"</span>
      <p class="limits">"Waiting for a place or a score"</p>
    }
  </header>
}

view Keepers(count: Int, wanted: Int) {
  <span class="keepers" class.short={count < wanted}>
    if count < wanted {
      <Icon name={icons.triangle_alert}/>
      "{count} of {wanted} GK"
    } else {
      <Icon name={icons.hand}/>
      "{count} GK"
    }
  </span>
}

// `below` is the id of the next team down.
view TeamMenu(team: Team, is_first: Bool, below: Int?) {
  <menus.Menu class="ghost icon small" aria-label="Options for {team.name}">
    view label() { <Icon name={icons.ellipsis_vertical}/> }
    <menus.MenuItem on.click={dialogs.open(:edit_team(team.id))}>
      "Edit name and limits"
    </menus.MenuItem>
    <menus.MenuItem disabled={is_first} on.click={raise(team.id)}>"Move up a tier"</menus.MenuItem>
    <menus.MenuItem disabled={below is none} on.click={raise(below else return)}>
      "Move down a tier"
    </menus.MenuItem>
    <menus.MenuItem on.click={remove(team.id, team.name)}>"Remove team"</menus.MenuItem>
  </menus.Menu>
}

fn raise(id: Int) { state.change(tryout => tryout.raise_team(id)) }

fn remove(id: Int, name: Str) {
  state.change(tryout => tryout.remove_team(id), news: "{name} is removed.")
}
