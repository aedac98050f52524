// Proposes the teams. The coaches' pins come first, and then the teams pick from the rest.
import ./board { Board }
import ./draft { Candidate, are_on, is_passed_over, only_adds, pick_teams }
import ./tryout { Pin, Player, Team, Tryout }

// `strengths` has a number for each of the tryout's players, or none for one who has no scores.
pub fn propose(tryout: Tryout, strengths: [Int?]) -> Board {
  require strengths.size == tryout.players.size
  claim identical(result.players, tryout.players) and result.teams == tryout.teams

  claim follows_pins(result)

  // Only a coach can place a child who has no scores.
  claim every child, place in result.places {
    if strengths[child] is none and result.is_placed(child) {
      tryout.players[child].pin == Pin.team(tryout.teams[place].id)
    }
  }

  // Nobody with scores is left out while a team that could have them has room.
  claim every child, player in tryout.players {
    if strengths[child] is not none and player.pin is none {
      every team in 0..tryout.teams.size { not result.can_join(child, team) }
    }
  }

  // A field player is never passed over for a weaker one, by a team that they're young enough for.
  claim every child, player in tryout.players {
    every rival, other in tryout.players {
      if player.pin is none
          and other.pin is none
          and strengths[child] is some(higher)
          and strengths[rival] is some(lower)
          and higher > lower {
        not is_passed_over(result, child, rival)
      }
    }
  }

  var board = Board(tryout.players, tryout.teams)
  ranking = follow_pins(edit board, strengths).sorted_by(candidate => -candidate.strength)
  pick_teams(edit board, ranking)
  board
}

// Each pin is followed, unless the child is too old or more are pinned than the team has places.
pub spec fn follows_pins(board: Board) -> Bool {
  every child, player in board.players {
    (player.pin != Pin.not_placed or not board.is_placed(child))
      and every column, team in board.teams {
        if is_fitting_pin(board.players, player, team) { board.places[child] == column }
      }
  }
}

pub spec fn is_fitting_pin(players: [Player], player: Player, team: Team) -> Bool {
  player.pin == Pin.team(team.id)
    and not (team.limits.max_age is some(oldest) and player.child.age > oldest)
    and pinned_to(players, team) <= team.limits.size
}

pub spec fn pinned_to(players: [Player], team: Team) -> Int {
  players.count(player => player.pin == Pin.team(team.id))
}

// Places the children who are pinned, and returns the others who can be ranked.
fn follow_pins(edit board: Board, strengths: [Int?]) -> List<Candidate> {
  require strengths.size == board.players.size
  proved require every place in board.places { place == board.teams.size }
  proved require every later, team in board.teams {
    every earlier in 0..later { board.teams[earlier].id != team.id }
  }

  claim only_adds(old board, board) and follows_pins(board) and has_only_pins(board)
  claim are_on(board, result)
  claim every candidate in result {
    strengths[candidate.child] == candidate.strength
      and not board.is_placed(candidate.child)
      and board.players[candidate.child].pin != Pin.not_placed
  }

  claim every child, player in board.players {
    if player.pin is none {
      board.places[child] == (old board).places[child]
        and if strengths[child] is some(strength) { result.has(Candidate { child, strength }) }
    }
  }

  var candidates = List<Candidate>()
  for child, strength in strengths {
    invariant are_on(board, candidates)
    invariant has_only_pins(board)
    invariant every other in child..board.players.size { not board.is_placed(other) }
    invariant every column, team in board.teams {
      board.head_count(column) <= pinned_to(board.players[..child], team)
    }

    invariant every other in 0..child {
      every column, team in board.teams {
        if is_fitting_pin(board.players, board.players[other], team) {
          board.places[other] == column
        }
      }
    }

    if not follow_pin(edit board, child) and strength is some(known) {
      candidates.push(Candidate { child, strength: known })
    }
  }

  candidates
}

spec fn has_only_pins(board: Board) -> Bool {
  every child, place in board.places {
    if board.is_placed(child) { board.players[child].pin == Pin.team(board.teams[place].id) }
  }
}

// Returns false if the child has no pin, or has one that would break a team's limits.
fn follow_pin(edit board: Board, child: Size) -> Bool {
  match board.players[child].pin else return false {
    :not_placed => true
    :team(id) => {
      team = board.teams.find_where(team => team.id == id) else return false
      if not board.can_join(child, team) { return false }
      board.place(child, team)
      true
    }
  }
}
