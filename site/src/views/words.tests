import random
import ../rules/helpers { draw_crowded_tryout, draw_tryout, ranking_of }
import ../rules/model
import ../rules/tryout { Tryout }

// The model records what happened to each goalkeeper as the teams picked.
fn expect_true_reasons(tryout: Tryout) {
  (standings, outcome) = (Standings(tryout), model.draft(tryout))
  board = standings.board
  keepers = ranking_of(tryout).filter(child => board.is_keeper(child))
  for at, keeper in keepers {
    if not board.is_placed(keeper) { continue }
    (team, reason) = (board.places[keeper], settled_reason(standings, keeper))
    if outcome.held_from[keeper] is some(earned) {
      expect reason.starts_with("Team {team} needs a goalkeeper.") != outcome.extras.has(keeper)
      expect reason.contains("earned a place on Team {earned},")
    } else if outcome.extras.any(extra => board.places[extra] == team) {
      expect reason.starts_with("Placed by rating")
    } else {
      stronger = keepers[..at]
        .filter(other => board.places[other] > team and board.is_young_enough(other, team))
        .map(other => "Child {other}")
      expect reason.starts_with("Team {team} needs a goalkeeper, and this is the strongest")
      expect reason.contains("held back") == not stronger.is_empty()
      expect reason.contains(listed(stronger))
    }
  }
}

test "the reason for a goalkeeper's place is true of it" (seed: u32) {
  var rng = random.new(seed)
  for _ in 0..20 {
    expect_true_reasons(draw_tryout(edit rng))
    expect_true_reasons(draw_crowded_tryout(edit rng, most_children: 7))
  }
}
