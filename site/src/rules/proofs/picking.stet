part of picking

// What's true of a Picking between any two steps.

spec fn is_same_tryout(picking: Picking, before: Picking) -> Bool {
  identical(picking.board.players, before.board.players)
    and picking.board.teams == before.board.teams
    and picking.strengths == before.strengths
    and picking.history.allowance == before.history.allowance
}

// The teams can pick a child whose pin couldn't be followed, too.
spec fn is_free(board: Board, strengths: [Int?], child: Size) -> Bool {
  child < board.players.size
    and strengths.get(child) is some(some(_))
    and not board.is_placed(child)
    and board.players[child].pin != Pin.not_placed
}

spec fn are_waiting_on(board: Board, strengths: [Int?], waiting: [Waiting]) -> Bool {
  every next in waiting {
    is_free(board, strengths, next.child) and next.describes(board)
  }
}

spec fn are_in_order(strengths: [Int?], waiting: [Waiting]) -> Bool {
  every later in 0..waiting.size {
    every earlier in 0..later {
      outranks(strengths, waiting[earlier].child, waiting[later].child)
    }
  }
}

spec fn misses_nobody(board: Board, strengths: [Int?], waiting: [Waiting]) -> Bool {
  every child in 0..board.players.size {
    every team in 0..board.teams.size {
      if is_ranked(board, strengths, child)
          and not board.is_placed(child)
          and board.is_young_enough(child, team) {
        waiting.any(next => next.child == child)
      }
    }
  }
}

// No team has picked before its turn, or stopped while it could have had someone who isn't held.
spec fn has_taken_turns(board: Board, strengths: [Int?], draft: Draft) -> Bool {
  turn = board.teams.size - draft.openings.size
  (every child, place in board.places {
    if is_ranked(board, strengths, child) and board.is_placed(child) { place <= turn }
  })
    and every next in draft.waiting {
      every team in 0..turn {
        next.role == :held_keeper
          or (next.child < board.players.size and not board.can_join(next.child, team))
      }
    }
}

// A team wants as many goalkeepers as it has unfilled places, until none is left who fits it.
spec fn wants_its_empty_goals(board: Board, draft: Draft) -> Bool {
  every at, opening in draft.openings {
    opening.wanted == empty_goals(board, opening.team)
      or (at == 0 and opening.wanted == 0 and every next in draft.waiting {
        next.role == :field_player or next.age > opening.max_age
      })
  }
}

// The teams that have finished keep the promise of fills_goals.
spec fn has_filled_goals(board: Board, strengths: [Int?], draft: Draft) -> Bool {
  every team in 0..board.teams.size - draft.openings.size {
    empty_goals(board, team) == 0 or has_no_keeper_below(board, strengths, team)
  }
}

spec fn passes_only_held_keepers(board: Board, strengths: [Int?], waiting: [Waiting]) -> Bool {
  every next in waiting {
    next.role != :keeper or has_nobody_weaker_placed(board, strengths, next.child)
  }
}

// What has happened in a draft, beyond what the code keeps.
spec data History {
  // The allowance that it began with.
  allowance: Int = 0,
  has_held: Bool = false,
  youngest_extra: Waiting? = none,
  // An extra goalkeeper, and a team that went short though they'd have fitted it.
  waste: (Size, Size)? = none,
}

spec fn is_straight_so_far(board: Board, strengths: [Int?], draft: Draft) -> Bool {
  not draft.holds_anyone()
    and fills_from_the_top(board, strengths, board.teams.size - draft.openings.size)
    and passes_nobody_over(board, strengths)
}

// Each goal that has been given up on cost 1 of the allowance, or more if a goalkeeper was wasted.
spec fn pays_for_empty_goals(board: Board, draft: Draft, history: History) -> Bool {
  given_up = all_empty_goals(board) - draft.openings.sum(opening => opening.wanted)
  spent = history.allowance - draft.allowance
  if history.waste is some((child, team)) {
    spent >= given_up and is_wasted_on(board, child, team) and not is_choosing_keepers(draft, team)
  } else {
    spent == given_up
  }
}

spec fn knows_youngest_extra(board: Board, draft: Draft, history: History) -> Bool {
  some(extra) = history.youngest_extra else return draft.youngest_extra is none
  draft.youngest_extra == extra.age
    and extra.describes(board)
    and is_spare(board, extra.child)
    and not is_choosing_keepers(draft, board.places[extra.child])
}

// Whether the team has yet to start picking by rating.
spec fn is_choosing_keepers(draft: Draft, team: Int) -> Bool {
  some(opening) = draft.openings.first() else return false
  team > opening.team or (team == opening.team and opening.wanted > 0)
}

spec fn History.after(self, draft: Draft, choice: Choice) -> History {
  keeper = draft.waiting.get(choice.at) else return self
  match choice.step {
    :put_in_goal => self
    :take_extra if draft.youngest_extra is some(age) and age <= keeper.age => self
    :take_extra => History { ..self, youngest_extra: keeper }
    :hold_back => History { ..self, has_held: true }
  }
}

spec fn History.after_advance(self, draft: Draft) -> History {
  some(opening) = draft.openings.first() else return self
  some(extra) = @youngest_extra else return self
  is_needless = opening.wanted > 0 and extra.age <= opening.max_age
  if is_needless { History { ..self, waste: (extra.child, opening.team) } } else { self }
}

proof fn all_goals_are_wanted(board: Board, openings: [Opening]) {
  require openings.size == board.teams.size
  require every team, opening in openings { opening.wanted == empty_goals(board, team) }
  claim all_empty_goals(board) == openings.sum(opening => opening.wanted)
}

// How each team's numbers change when one more child is placed.
spec fn counts_one_more(
  before: Board,
  after: Board,
  strengths: [Int?],
  placed: Size,
  team: Size,
) -> Bool {
  require placed < before.players.size

  all_empty_goals(after) - empty_goals(after, team)
      == all_empty_goals(before) - empty_goals(before, team)
    and every other in 0..before.teams.size {
      gained = Int(other == team and before.is_keeper(placed))
      keepers_on(after, other) == keepers_on(before, other) + gained
        and empty_goals(after, other) == max(0, empty_goals(before, other) - gained)
        and every child in 0..before.players.size {
          counts_one_ahead(before, after, strengths, placed, child, other)
        }
    }
}

spec fn counts_one_ahead(
  before: Board,
  after: Board,
  strengths: [Int?],
  placed: Int,
  child: Int,
  team: Int,
) -> Bool {
  ahead = keepers_ahead_of(after, strengths, child, team)
  gained = Int(goes_ahead_of(after, strengths, placed, child, team))
  ahead <= keepers_on(after, team)
    and ahead == keepers_ahead_of(before, strengths, child, team) + gained
}

proof fn one_is_placed(before: Board, after: Board, strengths: [Int?], placed: Size, team: Size) {
  require identical(after.players, before.players) and after.teams == before.teams
  require placed < before.players.size and team < before.teams.size and not before.is_placed(placed)
  require after.places == before.places.with_item_at(placed, team)
    and not is_pinned_to(before, placed, team)
  claim counts_one_more(before, after, strengths, placed, team)

  children = range_list(0, before.players.size)
  prove every other in 0..before.teams.size {
    gained = Int(other == team and before.is_keeper(placed))
    keepers_on(after, other) == keepers_on(before, other) + gained
      and empty_goals(after, other) == max(0, empty_goals(before, other) - gained)
  } by {
    count_differs_at(
      children,
      placed,
      it => is_keeper_on(after, it, other),
      it => is_keeper_on(before, it, other),
    )
    count_differs_at(
      children,
      placed,
      it => is_field_pick_on(after, it, other),
      it => is_field_pick_on(before, it, other),
    )
  }

  sum_differs_at(
    range_list(0, before.teams.size),
    team,
    it => empty_goals(after, it),
    it => empty_goals(before, it),
  )
  prove every other in 0..before.teams.size {
    every child in 0..before.players.size {
      counts_one_ahead(before, after, strengths, placed, child, other)
    }
  } by {
    count_differs_at(
      children,
      placed,
      it => goes_ahead_of(after, strengths, it, child, other),
      it => goes_ahead_of(before, strengths, it, child, other),
    )
  }
}
