import random
import ./helpers { draw_larger_tryout, pinned_board }
import ./standings { Standings }
import ./tryout { Tryout }

// The teams as the search first picks them, from the least allowance that it accepts. pick_teams
// would get past advice that leads nowhere, so only this would notice it.
pub fn first_board(tryout: Tryout) -> Board {
  strengths = tryout.players.map(player => player.scores.values().first().map(it => Int(it.units)))
  var guided = Picking(pinned_board(tryout), strengths), search = Search()
  while not search.can_finish(copy guided.draft) {
    guided.draft = guided.draft.with_allowance(guided.draft.allowance + 1)
  }

  expect guided.follow(edit search)
  expect guided.draft.allowance == 0
  guided.board
}

test "the search's advice is followed, unless it leaves goalkeepers out of order" (seed: u32) {
  var rng = random.new(seed)
  for _ in 0..10 {
    tryout = draw_larger_tryout(edit rng, 24)
    (first, standings) = (first_board(tryout), Standings(tryout))
    expect (first.places == standings.board.places)
      == are_keepers_in_order(first, standings.strengths)
  }
}
