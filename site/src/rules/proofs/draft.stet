part of draft

// What's true of a Picking between any two steps.

spec fn is_same_tryout(picking: Picking, before: Picking) -> Bool {
  identical(picking.board.players, before.board.players)
    and picking.board.teams == before.board.teams
    and picking.strengths == before.strengths
}

// The teams can pick a child whose pin couldn't be followed, too.
spec fn is_free(board: Board, strengths: [Int?], child: Size) -> Bool {
  child < board.players.size
    and strengths.get(child) is some(some(_))
    and not board.is_placed(child)
    and board.players[child].pin != Pin.not_placed
}

spec fn are_waiting_on(board: Board, strengths: [Int?], waiting: [Waiting]) -> Bool {
  every next in waiting {
    is_free(board, strengths, next.child) and next.describes(board)
  }
}

spec fn are_in_order(strengths: [Int?], waiting: [Waiting]) -> Bool {
  every later in 0..waiting.size {
    every earlier in 0..later {
      outranks(strengths, waiting[earlier].child, waiting[later].child)
    }
  }
}

spec fn misses_nobody(board: Board, strengths: [Int?], waiting: [Waiting]) -> Bool {
  every child in 0..board.players.size {
    every team in 0..board.teams.size {
      if is_ranked(board, strengths, child)
          and not board.is_placed(child)
          and board.is_young_enough(child, team) {
        waiting.any(next => next.child == child)
      }
    }
  }
}

// No team has picked before its turn, or stopped while it could have had someone who isn't held.
spec fn has_taken_turns(board: Board, strengths: [Int?], draft: Draft) -> Bool {
  turn = board.teams.size - draft.openings.size
  (every child, place in board.places {
    if is_ranked(board, strengths, child) and board.is_placed(child) { place <= turn }
  })
    and every next in draft.waiting {
      every team in 0..turn {
        next.role == :held_keeper
          or (next.child < board.players.size and not board.can_join(next.child, team))
      }
    }
}

// How many of the waiting children the team that's picking hasn't held back.
spec fn not_yet_offered(draft: Draft) -> Int {
  some(opening) = draft.openings.first() else return 0
  draft.waiting.count(next => next.held_by != opening.team)
}

// A team wants as many goalkeepers as it has unfilled places, until none is left who fits it.
spec fn wants_its_empty_goals(board: Board, draft: Draft) -> Bool {
  every at, opening in draft.openings {
    opening.wanted == empty_goals(board, opening.team)
      or (at == 0 and opening.wanted == 0 and every next in draft.waiting {
        next.role == :field_player or next.age > opening.max_age
      })
  }
}

// The teams that have finished keep the promise of fills_goals.
spec fn has_filled_goals(board: Board, strengths: [Int?], draft: Draft) -> Bool {
  every team in 0..board.teams.size - draft.openings.size {
    empty_goals(board, team) == 0 or has_no_keeper_below(board, strengths, team)
  }
}

spec fn passes_only_held_keepers(board: Board, strengths: [Int?], waiting: [Waiting]) -> Bool {
  every next in waiting {
    next.role != :keeper or has_nobody_weaker_placed(board, strengths, next.child)
  }
}

// How each team's numbers change when one more child is placed.
proof fn one_is_placed(before: Board, after: Board, child: Size, team: Size) {
  require identical(after.players, before.players) and after.teams == before.teams
  require child < before.players.size and team < before.teams.size and not before.is_placed(child)
  require after.places == before.places.with_item_at(child, team)
    and not is_pinned_to(before, child, team)
  claim every other in 0..before.teams.size {
    gained = Int(other == team and before.is_keeper(child))
    keepers_on(after, other) == keepers_on(before, other) + gained
      and empty_goals(after, other) == max(0, empty_goals(before, other) - gained)
  } by {
    count_differs_at(
      range_list(0, before.players.size),
      child,
      it => is_keeper_on(after, it, other),
      it => is_keeper_on(before, it, other),
    )
    count_differs_at(
      range_list(0, before.players.size),
      child,
      it => is_field_pick_on(after, it, other),
      it => is_field_pick_on(before, it, other),
    )
  }
}
