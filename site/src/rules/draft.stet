// Each team picks in turn from the top: first the goalkeepers that it asks for, and then the
// strongest children who are left. keepers.stet works out where that puts the goalkeepers.
import ./board { Board }
import ./keepers { share_keepers }

// A child whom the teams can pick, since they have a rating and no pin holds them.
pub data Candidate { child: Size, strength: Int }

// The ranking has the strongest child first.
pub fn pick_teams(edit board: Board, ranking: [Candidate]) {
  proved require are_on(board, ranking)
  proved require every candidate in ranking { not board.is_placed(candidate.child) }
  claim only_adds(old board, board) and moves_only(ranking, old board, board)
  claim every candidate in ranking {
    every team in 0..board.teams.size { not board.can_join(candidate.child, team) }
  }

  claim every later in 0..ranking.size {
    every earlier in 0..later {
      not is_passed_over(board, ranking[earlier].child, ranking[later].child)
    }
  }

  place_keepers(edit board, ranking)
  for team in 0..board.teams.size {
    invariant every candidate in ranking {
      board.is_keeper(candidate.child)
        or not board.is_placed(candidate.child)
        or board.places[candidate.child] < team
    }

    pick_the_rest(edit board, team, ranking)
  }
}

fn place_keepers(edit board: Board, ranking: [Candidate]) {
  proved require are_on(board, ranking)
  claim only_adds(old board, board) and moves_only(ranking, old board, board)
  claim every child, place in board.places {
    board.is_keeper(child) or place == (old board).places[child]
  }

  picks = share_keepers(board, ranking.map(candidate => candidate.child))
  for candidate in ranking {
    child = candidate.child
    team = picks.get(child) else continue
    if not (board.is_keeper(child) and team < board.teams.size and board.can_join(child, team)) {
      panic("goalkeepers are shared out within the teams' limits")
    }

    board.place(child, team)
  }
}

fn pick_the_rest(edit board: Board, team: Size, ranking: [Candidate]) {
  proved require team < board.teams.size and are_on(board, ranking)
  claim only_adds(old board, board) and moves_only(ranking, old board, board)
  claim every child, place in board.places {
    board.is_keeper(child) or place == (old board).places[child] or place == team
  }

  claim every candidate in ranking { not board.can_join(candidate.child, team) }
  claim every later in 0..ranking.size {
    every earlier in 0..later {
      if board.places[ranking[later].child] != (old board).places[ranking[later].child]
          and board.is_young_enough(ranking[earlier].child, team) {
        board.is_placed(ranking[earlier].child)
      }
    }
  }

  for at, candidate in ranking {
    invariant every later in at..ranking.size {
      board.places[ranking[later].child] == (old board).places[ranking[later].child]
    }

    if board.can_join(candidate.child, team) { board.place(candidate.child, team) }
  }
}

// Both are field players, and the rival is on a higher team that the child is young enough for.
pub spec fn is_passed_over(board: Board, child: Size, rival: Size) -> Bool {
  not board.is_keeper(child)
    and not board.is_keeper(rival)
    and board.places[rival] < board.places[child]
    and board.is_young_enough(child, board.places[rival])
}

// The only change is that some children who weren't placed now are.
pub spec fn only_adds(before: Board, after: Board) -> Bool {
  identical(after.players, before.players)
    and after.teams == before.teams
    and (every child, place in before.places {
      if before.is_placed(child) { after.places[child] == place }
    })
    and every team in 0..before.teams.size { after.head_count(team) >= before.head_count(team) }
}

// Each candidate is on the board, and is listed once.
pub spec fn are_on(board: Board, ranking: [Candidate]) -> Bool {
  every at, candidate in ranking {
    candidate.child < board.players.size
      and every earlier in 0..at { ranking[earlier].child != candidate.child }
  }
}

// Nobody outside the ranking has moved.
spec fn moves_only(ranking: [Candidate], before: Board, after: Board) -> Bool {
  every child, place in before.places {
    after.places[child] == place or ranking.any(candidate => candidate.child == child)
  }
}
