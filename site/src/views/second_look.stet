// The children in doubt, listed under the evaluators who are to watch them.
import icons { Icon }
import widgets/toasts
import ../rules/standings { Standings }
import ../rules/tryout { Caution, Child, Evaluator, Score }
import ../state
import ./cards { DoubtTag, Shirt }
import ./dialogs
import ./slips { Slips }
import ./words

// One field on the list. Another tryout may use the same ids, so it has the child's details too.
data Entry { player_id: Int, child: Child, evaluator_id: Int }

// Scores that are typed but not saved. They're saved together, since each one can change the list
// while someone is still copying from the slips.
var drafts = Map<Entry, Score>()

live ready = @drafts.filter((entry, _) => is_listed(state.standings, entry))

fn is_listed(standings: Standings, entry: Entry) -> Bool {
  at = standings.board.position_of(entry.player_id) else return false
  standings.board.players[at].child == entry.child and standings.pairing[at] == entry.evaluator_id
}

fn set_draft(entry: Entry, score: Score?) {
  if score is some(given) { @drafts[entry] = given } else { @drafts.swap_remove(entry) }
}

fn save_drafts() {
  scores = copy @ready
  if scores.is_empty() {
    return toasts.show("Type the new scores beside the names first.")
  }

  @drafts.clear()
  news = "Saved {scores.size.with_noun("score", "scores")}."
  state.change(tryout => {
    for entry, score in scores { tryout.set_score(entry.player_id, entry.evaluator_id, score) }
  }, news: news)
}

pub view SecondLookScreen() {
  live unpaired = state.standings.to_watch(none)

  <div class="stack screen-only">
    <header class="intro">
      <hgroup>
        <h2>"Who needs another look"</h2>
        <p>
          "Each child is paired with an evaluator who hasn’t scored them. Print the slips, then type in what comes back."
        </p>
      </hgroup>
      <CautionPicker/>
      <button
        class="primary"
        disabled={state.standings.pairing.all(id => id is none)}
        on.click={Window.print()}
      >
        <Icon name={icons.printer}/>"Print slips"
      </button>
    </header>
    if state.standings.doubt_count() == 0 {
      <p class="empty">"Nobody needs a second look."</p>
    } else {
      <div class="assignments">
        if not @unpaired.is_empty() { <Assignment evaluator={none} watched={@unpaired}/> }
        for evaluator in state.tryout.evaluators {
          watched = state.standings.to_watch(evaluator.id)
          if not watched.is_empty() { <Assignment evaluator={evaluator} watched={watched}/> }
        }
      </div>
      <footer class="row">
        <button class.primary={not @ready.is_empty()} on.click={save_drafts()}>
          "Save new scores"
        </button>
        <span class="muted">
          if not @ready.is_empty() { "{@ready.size} typed and not saved yet. " }
          "Saving works out the teams and this list again."
        </span>
      </footer>
    }
  </div>
  <Slips/>
}

view CautionPicker() {
  fn choose(caution: Caution) { state.change(tryout => tryout.caution = caution) }

  <label class="caution">
    "Flag a chance of error from"
    <select value={state.tryout.caution} on.change={choose(value)}>
      for caution in Caution.all { <option value={caution.name}>{caution.label}</option> }
    </select>
  </label>
}

view Assignment(evaluator: Evaluator?, watched: [Size]) {
  <section class="card assignment">
    <h3>
      {evaluator?.name else "No fresh evaluator"}" "<small>{words.children(watched.size)}</small>
    </h3>
    if evaluator is none {
      <p class="alert warning">
        "Nobody who’s available is new to these children. Add an evaluator, or mark one as available."
      </p>
    }
    <ul>
      for child in watched key state.tryout.players[child].id {
        <Look child={child} evaluator={evaluator}/>
      }
    </ul>
  </section>
}

view Look(child: Size, evaluator: Evaluator?) {
  board = state.standings.board
  player = board.players[child]
  doubt = state.standings.doubts[child] else return

  <li data-tier={words.tier(board, board.places[child])}>
    <Shirt child={player.child}/>
    <div>
      <button class="plain name" on.click={dialogs.open(:player(player.id))}>
        {player.child.name}
      </button>
      <small>{board.column_name(board.places[child])}" · "<DoubtTag doubt={doubt}/></small>
      <p>{words.doubt_reason(state.standings, child, doubt)}</p>
    </div>
    if evaluator is some(fresh) {
      entry = Entry { player_id: player.id, child: player.child, evaluator_id: fresh.id }
      draft: Score? = @drafts.get(entry)
      <input
        class="score"
        inputmode="decimal"
        autocomplete="off"
        placeholder="–"
        aria-label="New score for {player.child.name} from {fresh.name}"
        value={draft}
        on.change={set_draft(entry, value)}
      />
    }
  </li>
}
