part of picking

// The second picking, which is needed only if the search leaves two goalkeepers out of order.

// The search can hold back a stronger goalkeeper and then take a weaker one. Just swapping the two
// could put the weaker ahead of others, so the teams pick again from the start. They fill the same
// goalkeepers' places, or else all that they can, if that would leave an extra whom a team needs.
fn Picking.put_in_order(edit self, start: Picking, strengths: [Int?]) -> Bool {
  require strengths.size == @board.players.size
  proved require @draft.is_complete() and is_same_tryout(self, start)
  claim is_same_tryout(self, old self) and @draft.is_complete()
  claim if result { keeps_keeper_order(@board, strengths) }

  if are_keepers_in_order(@board, strengths) { return true }
  for goals in [filled_on(start.draft, @board), start.draft.openings] {
    var again = copy start
    if again.pick_to_fill(goals) and are_keepers_in_order(again.board, strengths) {
      self = again
      return true
    }
  }

  false
}

// Picks every team, and lets a goalkeeper go by only if these places need them. That doesn't depend
// on whose turn has come, so nobody gives way to a weaker goalkeeper who could do the same job.
fn Picking.pick_to_fill(edit self, goals: [Opening]) -> Bool {
  claim is_same_tryout(self, old self)
  claim if result { @draft.is_complete() }

  while not @draft.is_done() {
    decreases (@draft.steps_left(), @draft.not_yet_held())

    if next_keeper(@draft) is some(pick) {
      @make(if can_spare(@draft, pick, goals) { pick } else { Choice { ..pick, step: :hold_back } })
    } else if @draft.choices().is_empty() {
      @advance()
    } else {
      return false
    }
  }

  @draft.is_complete()
}

// The team's next pick, if that's a goalkeeper, leaving out only those whom it has itself let go
// by.
fn next_keeper(draft: Draft) -> Choice? {
  proved require not draft.is_done()
  claim if result is some(pick) {
    draft.allows(pick)
      and pick.step != :hold_back
      and draft.waiting[pick.at].held_by != draft.openings[0].team
  }

  opening = draft.openings[0]
  if opening.room == 0 { return none }
  at = try draft.waiting.find_where(next => {
    next.held_by != opening.team
      and next.age <= opening.max_age
      and (next.role != :field_player or opening.wanted == 0)
  })

  if draft.waiting[at].role == :field_player { return none }
  Choice { step: if opening.wanted > 0 { :put_in_goal } else { :take_extra }, at }
}

// The openings, with just the goalkeepers' places that this board fills.
fn filled_on(draft: Draft, board: Board) -> List<Opening> {
  keepers = draft.waiting.filter(next => next.role != :field_player)
  draft.openings.map(opening => {
    filled = keepers.count(keeper => board.places.get(keeper.child) == opening.team)
    Opening { ..opening, wanted: min(opening.wanted, filled) }
  })
}

// Whether as many of the lower teams' goals can be filled after this pick, going by age alone.
fn can_spare(draft: Draft, pick: Choice, goals: [Opening]) -> Bool {
  proved require draft.allows(pick) and pick.step != :hold_back

  below = goals.filter(goal => goal.team > draft.openings[0].team)
  taken = (copy draft).after(pick)
  least_unfilled([taken.openings[0]] + below, taken.keeper_ages())
    <= least_unfilled([draft.openings[0]] + below, draft.keeper_ages())
}

fn are_keepers_in_order(board: Board, strengths: [Int?]) -> Bool {
  require strengths.size == board.players.size
  claim result == keeps_keeper_order(board, strengths)

  for child, place in board.places {
    if not board.is_keeper(child) or not board.is_placed(child) { continue }
    for rival, team in board.places {
      if team >= place or not board.is_keeper(rival) { continue }
      if board.players[child].pin is not none or board.players[rival].pin is not none { continue }
      if not board.is_young_enough(child, team) or not board.is_young_enough(rival, place) {
        continue
      }

      (some(lower), some(upper)) = (strengths[child], strengths[rival]) else continue
      if lower > upper or (lower == upper and child < rival) { return false }
    }
  }

  true
}
