part of draft

// What's true of a Picking between any two steps.

spec fn is_same_tryout(picking: Picking, before: Picking) -> Bool {
  identical(picking.board.players, before.board.players)
    and picking.board.teams == before.board.teams
    and picking.strengths == before.strengths
}

// The teams can pick a child whose pin couldn't be followed, too.
spec fn is_free(board: Board, strengths: [Int?], child: Size) -> Bool {
  child < board.players.size
    and strengths.get(child) is some(some(_))
    and not board.is_placed(child)
    and board.players[child].pin != Pin.not_placed
}

spec fn are_waiting_on(board: Board, strengths: [Int?], waiting: [Waiting]) -> Bool {
  every next in waiting {
    is_free(board, strengths, next.child) and next.describes(board)
  }
}

spec fn are_in_order(strengths: [Int?], waiting: [Waiting]) -> Bool {
  every later in 0..waiting.size {
    every earlier in 0..later {
      outranks(strengths, waiting[earlier].child, waiting[later].child)
    }
  }
}

spec fn misses_nobody(board: Board, strengths: [Int?], waiting: [Waiting]) -> Bool {
  every child in 0..board.players.size {
    every team in 0..board.teams.size {
      if is_ranked(board, strengths, child)
          and not board.is_placed(child)
          and board.is_young_enough(child, team) {
        waiting.any(next => next.child == child)
      }
    }
  }
}

// No team has picked before its turn, or stopped while it could have had someone who isn't held.
spec fn has_taken_turns(board: Board, strengths: [Int?], draft: Draft) -> Bool {
  turn = board.teams.size - draft.openings.size
  (every child, place in board.places {
    if is_ranked(board, strengths, child) and board.is_placed(child) { place <= turn }
  })
    and every next in draft.waiting {
      every team in 0..turn {
        next.role == :held_keeper
          or (next.child < board.players.size and not board.can_join(next.child, team))
      }
    }
}

// How many of the waiting children the team that's picking hasn't held back.
spec fn not_yet_offered(draft: Draft) -> Int {
  some(opening) = draft.openings.first() else return 0
  draft.waiting.count(next => next.held_by != opening.team)
}
