import random
import ./helpers { draw_larger_tryout, pinned_board }
import ./standings { Standings }

// pick_teams would get past advice that leads nowhere, so only this would notice it.
test "the search's advice can be followed, from the least allowance that it accepts" (seed: u32) {
  var rng = random.new(seed)
  for _ in 0..10 {
    tryout = draw_larger_tryout(edit rng, 24)
    standings = Standings(tryout)
    var guided = Picking(pinned_board(tryout), standings.strengths), search = Search()
    while not search.can_finish(copy guided.draft) {
      guided.draft = guided.draft.with_allowance(guided.draft.allowance + 1)
    }

    expect guided.follow(edit search)
    expect guided.draft.allowance == 0
    expect guided.board.places == standings.board.places
  }
}
