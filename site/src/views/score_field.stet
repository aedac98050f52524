import ../rules/tryout { Evaluator, Player, Score }
import ../state

// One evaluator's score for one child. Leaving it blank means that they didn't see the child.
pub view ScoreField(player: Player, evaluator: Evaluator) {
  live score: Score? = player.scores.get(evaluator.id)

  <input
    class="score"
    inputmode="decimal"
    autocomplete="off"
    placeholder="–"
    aria-label="{evaluator.name}’s score for {player.child.name}"
    value={@score}
    on.change={set_score(player.id, evaluator.id, value)}
  />
}

fn set_score(player_id: Int, evaluator_id: Int, score: Score?) {
  state.change(tryout => tryout.set_score(player_id, evaluator_id, score))
}
