// The children in doubt, listed under the evaluators who are to watch them.
import icons { Icon }
import widgets/toasts
import ../rules/tryout { Caution, Evaluator, Score }
import ../state
import ./cards { DoubtTag, Shirt }
import ./dialogs
import ./slips { Slips }
import ./words

// Scores that are typed but not saved, by the ids of the child and the evaluator. They're saved
// together, since each one can change the list that people are copying from paper.
var drafts = Map<(Int, Int), Score>()

// The ones whose fields are on the list.
live ready = @drafts.filter((ids, _) => {
  state.standings.board.position_of(ids.0) is some(child)
    and state.standings.pairing[child] == ids.1
})

fn set_draft(ids: (Int, Int), score: Score?) {
  if score is some(given) { @drafts[ids] = given } else { @drafts.swap_remove(ids) }
}

fn save_drafts() {
  scores = copy @ready
  if scores.is_empty() {
    return toasts.show("Type the new scores beside the names first.")
  }

  @drafts.clear()
  state.change(
    tryout => {
      for ids, score in scores { tryout.set_score(ids.0, ids.1, score) }
    },
    news: "Saved {scores.size.with_noun("score", "scores")}.",
  )
}

pub view SecondLookScreen() {
  live unpaired = state.standings.to_watch(none)

  <div class="stack screen-only">
    <header class="intro">
      <hgroup>
        <h2>"Who needs another look"</h2>
        <p>
          "Each child is paired with an evaluator who hasn’t scored them. Print the slips, then type in what comes back."
        </p>
      </hgroup>
      <CautionPicker/>
      <button
        class="primary"
        disabled={state.standings.pairing.all(id => id is none)}
        on.click={Window.print()}
      >
        <Icon name={icons.printer}/>"Print slips"
      </button>
    </header>
    if state.standings.doubt_count() == 0 {
      <p class="empty">"Nobody needs a second look."</p>
    } else {
      <div class="assignments">
        if not @unpaired.is_empty() { <Assignment evaluator={none} watched={@unpaired}/> }
        for evaluator in state.tryout.evaluators {
          watched = state.standings.to_watch(evaluator.id)
          if not watched.is_empty() { <Assignment evaluator={evaluator} watched={watched}/> }
        }
      </div>
      <footer class="row">
        <button class.primary={not @ready.is_empty()} on.click={save_drafts()}>
          "Save new scores"
        </button>
        <span class="muted">
          if not @ready.is_empty() { "{@ready.size} typed and not saved yet. " }
          "Saving works out the teams and this list again."
        </span>
      </footer>
    }
  </div>
  <Slips/>
}

view CautionPicker() {
  fn choose(caution: Caution) { state.change(tryout => tryout.caution = caution) }

  <label class="caution">
    "Flag a chance of error from"
    <select value={state.tryout.caution} on.change={choose(value)}>
      for caution in Caution.all { <option value={caution.name}>{caution.label}</option> }
    </select>
  </label>
}

view Assignment(evaluator: Evaluator?, watched: [Size]) {
  <section class="card assignment">
    <h3>
      {evaluator?.name else "No fresh evaluator"}" "<small>{words.children(watched.size)}</small>
    </h3>
    if evaluator is none {
      <p class="alert warning">
        "Nobody who’s available is new to these children. Add an evaluator, or mark one as available."
      </p>
    }
    <ul>
      for child in watched key state.tryout.players[child].id {
        <Look child={child} evaluator={evaluator}/>
      }
    </ul>
  </section>
}

view Look(child: Size, evaluator: Evaluator?) {
  board = state.standings.board
  player = board.players[child]
  doubt = state.standings.doubts[child] else return

  <li data-tier={words.tier(board, board.places[child])}>
    <Shirt child={player.child}/>
    <div>
      <button class="plain name" on.click={dialogs.open(:player(player.id))}>
        {player.child.name}
      </button>
      <small>{board.column_name(board.places[child])}" · "<DoubtTag doubt={doubt}/></small>
      <p>{words.doubt_reason(state.standings, child, doubt)}</p>
    </div>
    if evaluator is some(fresh) {
      draft: Score? = @drafts.get((player.id, fresh.id))
      <input
        class="score"
        inputmode="decimal"
        autocomplete="off"
        placeholder="–"
        aria-label="New score for {player.child.name} from {fresh.name}"
        value={draft}
        on.change={set_draft((player.id, fresh.id), value)}
      />
    }
  </li>
}
