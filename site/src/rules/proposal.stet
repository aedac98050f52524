// Proposes the teams. The coaches' pins come first, and then the teams pick from the rest.
import ./board { Board }
import ./draft { Candidate, are_on, is_passed_over, only_adds, pick_teams }
import ./tryout { Tryout }

// `strengths` has a number for each of the tryout's players, or none for one who has no scores.
pub fn propose(tryout: Tryout, strengths: [Int?]) -> Board {
  require strengths.size == tryout.players.size
  claim identical(result.players, tryout.players) and result.teams == tryout.teams

  // Only a coach can place a child who has no scores.
  claim every child, player in tryout.players {
    if strengths[child] is none and player.pin is none { not result.is_placed(child) }
  }

  // Nobody with scores is left out while a team that could have them has room.
  claim every child, player in tryout.players {
    if strengths[child] is not none and player.pin is none {
      every team in 0..tryout.teams.size { not result.can_join(child, team) }
    }
  }

  // A field player is never passed over for a weaker one, by a team that they're young enough for.
  claim every child, player in tryout.players {
    every rival, other in tryout.players {
      if player.pin is none
          and other.pin is none
          and strengths[child] is some(higher)
          and strengths[rival] is some(lower)
          and higher > lower {
        not is_passed_over(result, child, rival)
      }
    }
  }

  var board = Board(tryout.players, tryout.teams)
  ranking = follow_pins(edit board, strengths).sorted_by(candidate => -candidate.strength)
  pick_teams(edit board, ranking)
  board
}

// Places the children who are pinned, and returns the others who can be ranked.
fn follow_pins(edit board: Board, strengths: [Int?]) -> List<Candidate> {
  require strengths.size == board.players.size
  claim only_adds(old board, board)
  claim are_on(board, result)
  claim every candidate in result {
    strengths[candidate.child] == candidate.strength
      and board.places[candidate.child] == (old board).places[candidate.child]
  }

  claim every child, player in board.players {
    if player.pin is none {
      board.places[child] == (old board).places[child]
        and if strengths[child] is some(strength) { result.has(Candidate { child, strength }) }
    }
  }

  var candidates = List<Candidate>()
  for child, strength in strengths {
    invariant are_on(board, candidates)
    invariant every other, place in old board.places {
      if other >= child or board.players[other].pin is none { board.places[other] == place }
    }

    if not follow_pin(edit board, child) and strength is some(known) {
      candidates.push(Candidate { child, strength: known })
    }
  }

  candidates
}

// Returns false if the child has no pin, or has one that would break a team's limits.
fn follow_pin(edit board: Board, child: Size) -> Bool {
  match board.players[child].pin else return false {
    :not_placed => true
    :team(id) => {
      team = board.teams.find_where(team => team.id == id) else return false
      if not board.can_join(child, team) { return false }
      board.place(child, team)
      true
    }
  }
}
