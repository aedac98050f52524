// One child's scores, and the reason for their place.
import icons { Icon }
import widgets/dialog
import ../rules/board { Board }
import ../rules/pins
import ../rules/tryout { Player, points }
import ../state
import ./cards { DoubtTag, RiseTag, Shirt }
import ./child_marks { AddMark, MarkGrid, SkillAverages }
import ./dialogs
import ./partner_field { PartnerField }
import ./score_field { ScoreField }
import ./words

pub view PlayerSheet(child: Size, on.close) {
  live board = state.standings.board
  live player = @board.players[child]
  live column = @board.places[child]

  fn remove() {
    (id, name) = (@player.id, copy @player.child.name)
    on.close()
    state.change(tryout => tryout.remove_player(id), news: "{name} is removed.")
  }

  <dialog.Sheet side={:right} aria-label={@player.child.name} on.close={on.close()}>
    <div class="stack sheet-body" data-tier={words.tier(@board, @column)}>
      <header>
        <Shirt child={@player.child}/>
        <hgroup>
          <h2>{@player.child.name}</h2>
          <p>"{words.about(@player.child)} · {@board.column_name(@column)}"</p>
        </hgroup>
        <button class="ghost icon" aria-label="Close" on.click={on.close()}>
          <Icon name={icons.x}/>
        </button>
      </header>
      <Figures player={@player} child={child}/>
      <p class="muted">
        {words.without_correction(@board.column_name(state.standings.uncorrected.places[child]))}
      </p>
      <p class="reason">
        if state.standings.doubts[child] is some(doubt) {
          <DoubtTag doubt={doubt}/>" {words.doubt_reason(state.standings, child, doubt)}"
        } else {
          {words.settled_reason(state.standings, child)}
        }
        if state.standings.may_rise_to[child] is some(team) {
          " "
          if state.standings.doubts[child] is none { <RiseTag/>" " }
          {words.rise_reason(@board, team)}
        }
      </p>
      <Placement board={@board} child={child}/>
      <PartnerField player={@player}/>
      <SkillAverages player={@player}/>
      <Scores player={@player}/>
      <footer class="row">
        <button on.click={dialogs.open(:edit_child(@player.id))}>"Edit details"</button>
        <button class="ghost danger end" on.click={remove()}>"Remove child"</button>
      </footer>
    </div>
  </dialog.Sheet>
}

view Figures(player: Player, child: Size) {
  ratings = state.standings.ratings

  <dl class="figures">
    <div>
      <dt>"Rating"</dt>
      <dd>
        {words.points(ratings.by_child[child]?.value)}
        if ratings.by_child[child] is some(rating) {
          <small>" ± {words.points(ratings.margin(rating))}"</small>
        }
      </dd>
    </div>
    <div><dt>"Plain average"</dt><dd>{words.points(player.average())}</dd></div>
    <div><dt>"Seen by"</dt><dd>"{player.scores.size}"</dd></div>
  </dl>
}

view Placement(board: Board, child: Size) {
  live player = board.players[child]
  live pinned_to: Int? = if @player.pin is none { none } else { board.places[child] }

  <label>
    "Placement"
    <select value={@pinned_to} on.change={place(@player.id, value)}>
      <option value="">"Let the ratings decide"</option>
      for column in 0..=board.teams.size {
        refusal = pins.refusal(board, child, column)
        <option value="{column}" disabled={refusal is not none}>
          "Pin to {board.column_name(column)}"
          match refusal {
            some(:too_old) => " (too old)"
            some(:all_pinned) => " (every place is pinned)"
            some(:partner_too_old(partner)) => " ({board.players[partner].child.name} is too old)"
            some(:one_place(_)) => " (no room for both)"
            none => ""
          }
        </option>
      }
    </select>
  </label>
  if words.age_bar(board, child) is some(note) { <p class="muted age-bar">{note}</p> }
}

fn place(player_id: Int, column: Int?) {
  if column is some(chosen) { state.pin(player_id, chosen) } else { state.unpin(player_id) }
}

view Scores(player: Player) {
  <section>
    <h3>"Scores"</h3>
    <p class="muted">"From 1 to 10. A blank means not seen, and doesn’t count."</p>
    if not state.tryout.evaluators.is_empty() { <AddMark player={player}/> }
    <ul class="marks">
      for evaluator in state.tryout.evaluators {
        <li>
          <div>
            <span>{evaluator.name}</span>
            if player.scores.get(evaluator.id) is some(score) {
              <small class="correction">
                if state.standings.ratings.lean(evaluator.id) is some(lean) {
                  "{words.lean(lean.value)}, so counts as {words.points(points(score) - lean.value)}"
                } else {
                  "can’t be corrected yet"
                }
              </small>
            }
            <ScoreField player={player} evaluator={evaluator}/>
          </div>
          if player.breakdowns.has(evaluator.id) {
            <MarkGrid player={player} evaluator={evaluator}/>
          }
        </li>
      }
    </ul>
  </section>
}
