// What a finished board promises, in words for claims to use.
//
// `strengths` has a number for each child on the board, or none for one who has no scores.
import ./board { Board }
import ./tryout { Pin, Player, Team }

// A child whom the teams can pick, since they have a rating and no pin holds them.
pub spec fn is_ranked(board: Board, strengths: [Int?], child: Int) -> Bool {
  board.players.get(child) is some(player)
    and player.pin is none
    and strengths.get(child) is some(some(_))
}

// A tie goes to the child who was entered first.
pub spec fn outranks(strengths: [Int?], child: Int, rival: Int) -> Bool {
  strengths.get(child) is some(some(first))
    and strengths.get(rival) is some(some(second))
    and (first > second or (first == second and child < rival))
}

// Each pin is followed, unless the child is too old or more are pinned than the team has places.
pub spec fn follows_pins(board: Board) -> Bool {
  every child, player in board.players {
    (player.pin != Pin.not_placed or not board.is_placed(child))
      and every column, team in board.teams {
        if is_fitting_pin(board.players, player, team) { board.places[child] == column }
      }
  }
}

pub spec fn is_fitting_pin(players: [Player], player: Player, team: Team) -> Bool {
  player.pin == Pin.team(team.id)
    and not (team.limits.max_age is some(oldest) and player.child.age > oldest)
    and pinned_to(players, team) <= team.limits.size
}

pub spec fn pinned_to(players: [Player], team: Team) -> Int {
  players.count(player => player.pin == Pin.team(team.id))
}

// Nobody is on a team but by a pin.
pub spec fn has_only_pins(board: Board) -> Bool {
  every child, place in board.places {
    if board.is_placed(child) { board.players[child].pin == Pin.team(board.teams[place].id) }
  }
}

// Only a coach can place a child who has no scores.
pub spec fn places_unscored_by_pin(board: Board, strengths: [Int?]) -> Bool {
  every child, place in board.places {
    if strengths.get(child) is some(none) and board.is_placed(child) {
      board.players[child].pin == Pin.team(board.teams[place].id)
    }
  }
}

// Nobody is left out while a team that could have them has room.
pub spec fn leaves_nobody_out(board: Board, strengths: [Int?]) -> Bool {
  every child in 0..board.players.size {
    if is_ranked(board, strengths, child) {
      every team in 0..board.teams.size { not board.can_join(child, team) }
    }
  }
}

// A field player is never passed over for a weaker one.
pub spec fn keeps_field_order(board: Board, strengths: [Int?]) -> Bool {
  every child in 0..board.players.size {
    every rival in 0..board.players.size {
      if is_ranked(board, strengths, child)
          and is_ranked(board, strengths, rival)
          and outranks(strengths, child, rival) {
        not is_passed_over(board, child, rival)
      }
    }
  }
}

// Both are field players, and the rival is on a higher team that the child is young enough for.
pub spec fn is_passed_over(board: Board, child: Size, rival: Size) -> Bool {
  require child < board.players.size and rival < board.players.size

  not board.is_keeper(child)
    and not board.is_keeper(rival)
    and board.places[rival] < board.places[child]
    and board.is_young_enough(child, board.places[rival])
}
