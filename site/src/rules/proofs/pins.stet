part of pins

// If all who are pinned to a team are on it, there are no more of them than it has.
proof fn pins_are_counted(players: [Player], team: Team, places: [Size], column: Int) {
  require places.size == players.size
  require every child, player in players {
    if player.pin == Pin.team(team.id) { places[child] == column }
  }

  claim pinned_to(players, team) <= places.count(place => place == column)
}

// A pin that isn't refused fits, and so do all the others.
proof fn accepted_pin_fits(before: Tryout, after: Tryout, child: Size, column: Size, pin: Pin) {
  require all_pins_fit(before) and after.teams == before.teams
  require child < before.players.size and after.players.size == before.players.size
  require every other, player in before.players {
    is_set = player.is_or_goes_with(before.players[child].id)
    identical(after.players[other], if is_set { Player { ..player, pin } } else { player })
  }

  require match before.teams.get(column) {
    none => pin == Pin.not_placed
    some(team) => pin == Pin.team(team.id) and has_places_for(before.players, child, team)
  }

  require column <= before.teams.size
  claim all_pins_fit(after) and column_named(after.teams, pin) == column

  pair_is_counted(before, child)
  prove every team in before.teams {
    pinned_to(after.players, team) <= max(pinned_to(before.players, team), team.limits.size)
  } by {
    pins_change(before.players, after.players, before.players[child].id, pin, team)
  }
}

// This is `can_take`, for each child whom the pin would be set on.
spec fn has_places_for(players: [Player], child: Size, team: Team) -> Bool {
  require child < players.size

  others_pinned(players, child, team) + 1 + Int(players[child].goes_with is not none)
      <= team.limits.size
    and every player in players {
      if player.is_or_goes_with(players[child].id) and team.limits.max_age is some(oldest) {
        player.child.age <= oldest
      }
    }
}

proof fn pair_has_places(tryout: Tryout, board: Board, child: Size, column: Size) {
  require identical(board.players, tryout.players) and board.teams == tryout.teams
  require child < board.players.size
    and (column >= board.teams.size or can_take(board, child, column))
  claim if tryout.teams.get(column) is some(team) { has_places_for(tryout.players, child, team) }

  prove every other, player in tryout.players {
    if player.is_or_goes_with(tryout.players[child].id) {
      other == child or board.partner_of(child) == other
    }
  }
}

proof fn pair_is_counted(tryout: Tryout, child: Size) {
  require child < tryout.players.size
  claim tryout.players.count(player => player.is_or_goes_with(tryout.players[child].id))
    <= 1 + Int(tryout.players[child].goes_with is not none)
}

proof fn pins_change(before: [Player], after: [Player], id: Int, pin: Pin, team: Team) {
  require after.size == before.size
  require every other, player in before {
    after[other].pin == if player.is_or_goes_with(id) { pin } else { player.pin }
  }

  spec others = before.count(
    other => other.id != id and other.goes_with != id and other.pin == Pin.team(team.id)
  )
  claim others <= pinned_to(before, team)
  claim pinned_to(after, team)
    == others
      + if pin == Pin.team(team.id) {
        before.count(player => player.is_or_goes_with(id))
      } else {
        0
      }
}

// Where every pin fits, a pinned child is in the column that the pin names.
proof fn pins_name_columns(tryout: Tryout, board: Board) {
  require all_pins_fit(tryout) and follows_pins(board)
  require identical(board.players, tryout.players) and board.teams == tryout.teams
  claim every child, player in tryout.players {
    if player.pin is some(pin) { board.places[child] == column_named(tryout.teams, pin) }
  }
}

spec fn column_named(teams: [Team], pin: Pin) -> Int {
  opaque

  teams.find_where(team => pin == Pin.team(team.id)) else teams.size
}
