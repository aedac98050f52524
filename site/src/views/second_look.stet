// The children in doubt, listed under the evaluators who are to watch them.
import icons { Icon }
import widgets/toasts
import ../rules/standings { Standings }
import ../rules/tryout { Caution, Evaluator, Player, Score, Tryout }
import ../state
import ./cards { DoubtTag, Shirt }
import ./dialogs
import ./slips { Slips }
import ./words

fn save_pending() {
  count = state.tryout.pending_count()
  if count == 0 {
    return toasts.show("Type the new scores beside the names first.")
  }

  state.change(tryout => tryout.save_pending(), news: "Saved {count.with_noun("score", "scores")}.")
}

fn print_slips() {
  state.mark_printed()
  Window.print()
}

pub view SecondLookScreen() {
  live unpaired = state.standings.to_watch(none)
  live typed = state.tryout.pending_count()

  <div class="stack screen-only">
    <header class="intro">
      <hgroup>
        <h2>"Who needs another look"</h2>
        <p>
          "Each child is paired with an evaluator who hasn’t scored them. Print the slips, then type in what comes back."
        </p>
      </hgroup>
      <CautionPicker/>
      if state.tryout.has_printed() {
        <button on.click={state.start_new_list()}>"Start a new list"</button>
      }
      <button
        class="primary"
        disabled={state.standings.pairing.all(id => id is none)}
        on.click={print_slips()}
      >
        <Icon name={icons.printer}/>"Print slips"
      </button>
    </header>
    if state.standings.listed_count() == 0 and @typed == 0 {
      <p class="empty">"Nobody needs a second look."</p>
    } else {
      <div class="assignments">
        if not @unpaired.is_empty() { <Assignment evaluator={none} watched={@unpaired}/> }
        for evaluator in state.tryout.evaluators {
          watched = state.standings.to_watch(evaluator.id)
          if not watched.is_empty() { <Assignment evaluator={evaluator} watched={watched}/> }
        }
        <EarlierPending/>
      </div>
      <footer class="row">
        <button class.primary={@typed > 0} on.click={save_pending()}>"Save new scores"</button>
        <span class="muted">
          if @typed > 0 { "{@typed} typed and not saved yet. " }
          "Saving works out the teams again, and whatever isn’t on a printed slip."
        </span>
      </footer>
    }
  </div>
  <Slips/>
}

view CautionPicker() {
  fn choose(caution: Caution) { state.change(tryout => tryout.caution = caution) }

  <label class="caution">
    "Flag a chance of error from"
    <select value={state.tryout.caution} on.change={choose(value)}>
      for caution in Caution.all { <option value={caution.name}>{caution.label}</option> }
    </select>
  </label>
}

view Assignment(evaluator: Evaluator?, watched: [Size]) {
  <section class="card assignment">
    <h3>
      {evaluator?.name else "No fresh evaluator"}" "<small>{words.children(watched.size)}</small>
    </h3>
    if evaluator is none {
      <p class="alert warning">
        "Nobody who’s available is new to these children. Add an evaluator, or mark one as available."
      </p>
    }
    <ul>
      for child in watched key state.tryout.players[child].id {
        <Look child={child} evaluator={evaluator}/>
      }
    </ul>
  </section>
}

view Look(child: Size, evaluator: Evaluator?) {
  board = state.standings.board
  player = board.players[child]
  doubt = state.standings.doubts[child]

  <li data-tier={words.tier(board, board.places[child])}>
    <Shirt child={player.child}/>
    <div>
      <button class="plain name" on.click={dialogs.open(:player(player.id))}>
        {player.child.name}
      </button>
      <small>
        {board.column_name(board.places[child])}" · "
        if doubt is some(open) {
          <DoubtTag doubt={open}/>
        } else {
          <b class="mark">"No longer in doubt"</b>
        }
        if player.printed_for is none and state.tryout.has_printed() {
          " · "<b class="mark">"Not printed yet"</b>
        }
      </small>
      if doubt is some(open) { <p>{words.doubt_reason(state.standings, child, open)}</p> }
    </div>
    if evaluator is some(fresh) { <PendingField player={player} evaluator={fresh}/> }
  </li>
}

data PendingScore { player: Player, evaluator: Evaluator }

// The pending scores whose child has since been paired with someone else, or is no longer in doubt.
fn off_the_list(tryout: Tryout, standings: Standings) -> List<PendingScore> {
  var found = List<PendingScore>()
  for child, player in tryout.players {
    for evaluator in tryout.evaluators {
      if player.pending.has(evaluator.id) and standings.pairing[child] != evaluator.id {
        found.push(PendingScore { player, evaluator })
      }
    }
  }

  found
}

view EarlierPending() {
  live pending = off_the_list(state.tryout, state.standings)

  if @pending.is_empty() { return }

  <section class="card assignment">
    <h3>"Typed before the list changed"</h3>
    <ul>
      for typed in @pending key (typed.player.id, typed.evaluator.id) {
        <li>
          <div>{typed.player.child.name}" "<small>"from {typed.evaluator.name}"</small></div>
          <PendingField player={typed.player} evaluator={typed.evaluator}/>
        </li>
      }
    </ul>
  </section>
}

view PendingField(player: Player, evaluator: Evaluator) {
  live score: Score? = player.pending.get(evaluator.id)

  <input
    key={state.tryout.id}
    class="score"
    inputmode="decimal"
    autocomplete="off"
    placeholder="–"
    aria-label="New score for {player.child.name} from {evaluator.name}"
    value={@score}
    on.change={set_pending(player.id, evaluator.id, value)}
  />
}

fn set_pending(player_id: Int, evaluator_id: Int, score: Score?) {
  state.change(tryout => tryout.set_pending(player_id, evaluator_id, score))
}
