import ../rules/marks { Slot, plain_slot }
import ../rules/tryout { Evaluator, Player, Score }
import ../state
import ./dialogs

// One evaluator's score for one child. Leaving it blank means that they didn't see the child. One
// that's worked out from other marks leads to those instead.
pub view ScoreField(player: Player, evaluator: Evaluator) {
  live label = "{evaluator.name}’s score for {player.child.name}"

  fn show_marks() {
    dialogs.open(:player(player.id))
    Window.focus("marks-{evaluator.id}")
  }

  if player.breakdowns.has(evaluator.id) and player.scores.get(evaluator.id) is some(score) {
    <button class="score" aria-label="{@label} is {score}. Show the marks" on.click={show_marks()}>
      "{score}"
    </button>
  } else {
    <MarkField player={player} evaluator={evaluator} slot={plain_slot} label={@label}/>
  }
}

pub view MarkField(player: Player, evaluator: Evaluator, slot: Slot, label: Str) {
  live mark: Score? = player.mark(evaluator.id, slot)

  // What's being typed isn't for whoever has these ids in another tryout.
  <input
    key={state.tryout.id}
    class="score"
    inputmode="decimal"
    autocomplete="off"
    placeholder="–"
    aria-label={label}
    value={@mark}
    on.change={set_mark(player.id, evaluator.id, slot, value)}
  />
}

fn set_mark(player_id: Int, evaluator_id: Int, slot: Slot, mark: Score?) {
  state.change(tryout => tryout.set_mark(player_id, evaluator_id, slot, mark))
}
