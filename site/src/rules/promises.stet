// What a finished board promises, in words for claims to use.
//
// `strengths` has a number for each child on the board, or none for one who has no scores.
import ./board { Board }
import ./tryout { Pin, Player, Team }

// A child whom the teams can pick, since they have a rating and no pin holds them.
pub spec fn is_ranked(board: Board, strengths: [Int?], child: Int) -> Bool {
  board.players.get(child) is some(player)
    and player.pin is none
    and strengths.get(child) is some(some(_))
}

// A tie goes to the child who was entered first.
pub spec fn outranks(strengths: [Int?], child: Int, rival: Int) -> Bool {
  strengths.get(child) is some(some(first))
    and strengths.get(rival) is some(some(second))
    and (first > second or (first == second and child < rival))
}

// Each pin is followed, unless the child is too old or more are pinned than the team has places.
pub spec fn follows_pins(board: Board) -> Bool {
  every child, player in board.players {
    (player.pin != Pin.not_placed or not board.is_placed(child))
      and every column, team in board.teams {
        if is_fitting_pin(board.players, player, team) { board.places[child] == column }
      }
  }
}

pub spec fn is_fitting_pin(players: [Player], player: Player, team: Team) -> Bool {
  player.pin == Pin.team(team.id)
    and not (team.limits.max_age is some(oldest) and player.child.age > oldest)
    and pinned_to(players, team) <= team.limits.size
}

pub spec fn pinned_to(players: [Player], team: Team) -> Int {
  players.count(player => player.pin == Pin.team(team.id))
}

// Nobody is on a team but by a pin.
pub spec fn has_only_pins(board: Board) -> Bool {
  every child, place in board.places {
    if board.is_placed(child) { board.players[child].pin == Pin.team(board.teams[place].id) }
  }
}

// Whoever is pinned to a team and isn't on it can't join it.
pub spec fn has_every_pin(board: Board) -> Bool {
  every child in 0..board.players.size {
    every team in 0..board.teams.size {
      not (is_pinned_to(board, child, team) and board.can_join(child, team))
    }
  }
}

// Only a coach can place a child who has no scores.
pub spec fn places_unscored_by_pin(board: Board, strengths: [Int?]) -> Bool {
  every child, place in board.places {
    if strengths.get(child) is some(none) and board.is_placed(child) {
      board.players[child].pin == Pin.team(board.teams[place].id)
    }
  }
}

// Nobody is left out while a team that could have them has room.
pub spec fn leaves_nobody_out(board: Board, strengths: [Int?]) -> Bool {
  every child in 0..board.players.size {
    if is_ranked(board, strengths, child) {
      every team in 0..board.teams.size { not board.can_join(child, team) }
    }
  }
}

// A field player is never passed over for a weaker one.
pub spec fn keeps_field_order(board: Board, strengths: [Int?]) -> Bool {
  every child in 0..board.players.size {
    every rival in 0..board.players.size {
      if is_ranked(board, strengths, child)
          and is_ranked(board, strengths, rival)
          and outranks(strengths, child, rival) {
        not is_passed_over(board, child, rival)
      }
    }
  }
}

// Both are field players, and the rival is on a higher team that the child is young enough for.
pub spec fn is_passed_over(board: Board, child: Size, rival: Size) -> Bool {
  require child < board.players.size and rival < board.players.size

  not board.is_keeper(child)
    and not board.is_keeper(rival)
    and board.places[rival] < board.places[child]
    and board.is_young_enough(child, board.places[rival])
}

// Of two goalkeepers who could swap teams, the stronger is never on the lower one.
pub spec fn keeps_keeper_order(board: Board, strengths: [Int?]) -> Bool {
  every child in 0..board.players.size {
    every rival in 0..board.players.size {
      if is_ranked(board, strengths, child)
          and is_ranked(board, strengths, rival)
          and outranks(strengths, child, rival) {
        not could_swap_up(board, child, rival)
      }
    }
  }
}

// Both are goalkeepers, the rival is on a higher team, and each is young enough for the other's.
pub spec fn could_swap_up(board: Board, child: Size, rival: Size) -> Bool {
  require child < board.players.size and rival < board.players.size

  board.is_keeper(child)
    and board.is_keeper(rival)
    and board.places[rival] < board.places[child] < board.teams.size
    and board.is_young_enough(child, board.places[rival])
    and board.is_young_enough(rival, board.places[child])
}

// No team that a field player is young enough for leaves a place empty while they're below it.
pub spec fn keeps_field_players_up(board: Board, strengths: [Int?], teams: Int) -> Bool {
  every child, place in board.places {
    every team in 0..min(place, teams) {
      if is_ranked(board, strengths, child)
          and not board.is_keeper(child)
          and board.is_young_enough(child, team) {
        not board.has_room(team)
      }
    }
  }
}

// Nor does it put more goalkeepers ahead of them than it asks for.
pub spec fn limits_keepers_ahead(board: Board, strengths: [Int?]) -> Bool {
  every child, place in board.places {
    every team in 0..place {
      if is_ranked(board, strengths, child)
          and not board.is_keeper(child)
          and board.is_young_enough(child, team) {
        keepers_ahead_of(board, strengths, child, team) <= board.teams[team].limits.keepers
      }
    }
  }
}

pub spec fn keepers_ahead_of(board: Board, strengths: [Int?], child: Int, team: Int) -> Int {
  opaque

  range_list(0, board.players.size)
    .count(keeper => goes_ahead_of(board, strengths, keeper, child, team))
}

// The team picked this goalkeeper, who's weaker than the child.
pub spec fn goes_ahead_of(
  board: Board,
  strengths: [Int?],
  keeper: Int,
  child: Int,
  team: Int,
) -> Bool {
  is_keeper_on(board, keeper, team)
    and is_ranked(board, strengths, keeper)
    and outranks(strengths, child, keeper)
}

// A team goes short of a goalkeeper only if all who are young enough are on it or above it.
pub spec fn fills_goals(board: Board, strengths: [Int?]) -> Bool {
  every team in 0..board.teams.size {
    empty_goals(board, team) == 0 or has_no_keeper_below(board, strengths, team)
  }
}

pub spec fn has_no_keeper_below(board: Board, strengths: [Int?], team: Size) -> Bool {
  require team < board.teams.size

  every child, place in board.places {
    if is_ranked(board, strengths, child)
        and board.is_keeper(child)
        and board.is_young_enough(child, team) {
      place <= team
    }
  }
}

// The team's places for goalkeepers that no pin or goalkeeper holds.
pub spec fn empty_goals(board: Board, team: Int) -> Int {
  opaque

  claim result >= 0

  limits = board.teams.get(team)?.limits else return 0
  room = limits.size - board.places.count(place => place == team)
  max(0, min(limits.keepers - keepers_on(board, team), room + field_picks_on(board, team)))
}

// A goalkeeper who's held back always gets a place. So none is left out in favor of a weaker child.
pub spec fn places_held_keepers(board: Board, strengths: [Int?]) -> Bool {
  every child in 0..board.players.size {
    if is_ranked(board, strengths, child)
        and board.is_keeper(child)
        and not board.is_placed(child) {
      has_nobody_weaker_placed(board, strengths, child)
    }
  }
}

// No team that the child is young enough for has picked a weaker one.
pub spec fn has_nobody_weaker_placed(board: Board, strengths: [Int?], child: Size) -> Bool {
  child < board.players.size and every rival, place in board.places {
    if is_ranked(board, strengths, rival)
        and board.is_placed(rival)
        and outranks(strengths, child, rival) {
      not board.is_young_enough(child, place)
    }
  }
}

pub spec fn keepers_on(board: Board, team: Int) -> Int {
  opaque

  range_list(0, board.players.size).count(child => is_keeper_on(board, child, team))
}

pub spec fn is_keeper_on(board: Board, child: Int, team: Int) -> Bool {
  board.places.get(child) == team and board.players.get(child)?.child.is_keeper == true
}

pub spec fn is_pinned_to(board: Board, child: Int, team: Int) -> Bool {
  board.players.get(child) is some(player)
    and board.teams.get(team) is some(named)
    and player.pin == Pin.team(named.id)
}

// The field players whom the team picked for itself.
pub spec fn field_picks_on(board: Board, team: Int) -> Int {
  range_list(0, board.players.size).count(child => is_field_pick_on(board, child, team))
}

pub spec fn is_field_pick_on(board: Board, child: Int, team: Int) -> Bool {
  board.places.get(child) == team
    and not is_keeper_on(board, child, team)
    and not is_pinned_to(board, child, team)
}

// Nobody is held back unless that does better than picking straight down the ranking.
pub spec fn holds_back_only_for_gain(board: Board, strengths: [Int?]) -> Bool {
  opaque

  any straight: Board {
    is_no_worse_than(board, straight) and is_straight(straight, strengths)
  }
}

// The boards are the same, or the first has fewer empty goals, or the second wastes a goalkeeper.
pub spec fn is_no_worse_than(board: Board, straight: Board) -> Bool {
  identical(straight.players, board.players)
    and straight.teams == board.teams
    and (board.places == straight.places
      or all_empty_goals(board) < all_empty_goals(straight)
      or wastes_a_keeper(straight))
}

// Each team took the goalkeepers that it asks for, and then whoever was next.
pub spec fn is_straight(board: Board, strengths: [Int?]) -> Bool {
  opaque

  follows_pins(board)
    and places_unscored_by_pin(board, strengths)
    and fills_goals(board, strengths)
    and fills_from_the_top(board, strengths, board.teams.size)
    and passes_nobody_over(board, strengths)
}

// None of this many teams has room for a child who's below it.
pub spec fn fills_from_the_top(board: Board, strengths: [Int?], teams: Int) -> Bool {
  every child, place in board.places {
    every team in 0..min(place, teams) {
      not (is_ranked(board, strengths, child)
        and board.is_young_enough(child, team)
        and board.has_room(team))
    }
  }
}

// Only a goalkeeper whom a team asks for goes ahead of a stronger child, and that's a field player.
pub spec fn passes_nobody_over(board: Board, strengths: [Int?]) -> Bool {
  every child, place in board.places {
    every rival, team in board.places {
      if is_ranked(board, strengths, child)
          and is_ranked(board, strengths, rival)
          and outranks(strengths, child, rival)
          and team < place
          and board.is_young_enough(child, team) {
        not board.is_keeper(child) and board.is_keeper(rival) and not has_extra_keeper(board, team)
      }
    }
  }
}

pub spec fn has_extra_keeper(board: Board, team: Int) -> Bool {
  board.teams.get(team) is some(named) and keepers_on(board, team) > named.limits.keepers
}

pub spec fn all_empty_goals(board: Board) -> Int {
  opaque

  range_list(0, board.teams.size).sum(team => empty_goals(board, team))
}

pub spec fn wastes_a_keeper(board: Board) -> Bool {
  opaque

  any child in 0..board.players.size {
    any team in 0..board.teams.size { is_wasted_on(board, child, team) }
  }
}

// A higher team picked this goalkeeper and has more than it asks for, while this team is short.
pub spec fn is_wasted_on(board: Board, child: Size, team: Size) -> Bool {
  child < board.players.size
    and team < board.teams.size
    and is_spare(board, child)
    and board.places[child] < team
    and board.is_young_enough(child, team)
    and empty_goals(board, team) > 0
}

pub spec fn is_spare(board: Board, child: Size) -> Bool {
  child < board.players.size
    and board.is_keeper(child)
    and not is_pinned_to(board, child, board.places[child])
    and has_extra_keeper(board, board.places[child])
}
