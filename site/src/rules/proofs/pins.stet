part of pins

// If all who are pinned to a team are on it, there are no more of them than it has.
proof fn pins_are_counted(players: [Player], team: Team, places: [Size], column: Int) {
  require places.size == players.size
  require every child, player in players {
    if player.pin == Pin.team(team.id) { places[child] == column }
  }

  claim pinned_to(players, team) <= places.count(place => place == column)
}

// A pin that isn't refused fits, and so do all the others.
proof fn accepted_pin_fits(before: Tryout, after: Tryout, child: Size, column: Size) {
  require all_pins_fit(before) and after.teams == before.teams
  require child < before.players.size and after.players.size == before.players.size
  require every other, player in before.players {
    other == child or identical(after.players[other], player)
  }

  require match before.teams.get(column) {
    none => after.players[child].pin == Pin.not_placed
    some(team) => after.players[child].pin == Pin.team(team.id)
      and not (team.limits.max_age is some(oldest) and after.players[child].child.age > oldest)
      and others_pinned(before.players, child, team) < team.limits.size
  }

  require column <= before.teams.size
  claim all_pins_fit(after)
  claim after.players[child].pin is some(pin) and column_named(after.teams, pin) == column

  prove every team in before.teams {
    pinned_to(after.players, team) <= max(pinned_to(before.players, team), team.limits.size)
  } by {
    one_pin_changes(before.players, after.players, child, team)
  }
}

proof fn one_pin_changes(before: [Player], after: [Player], child: Size, team: Team) {
  require child < before.size and after.size == before.size
  require every other, player in before {
    other == child or (after[other].pin == player.pin and player.id != before[child].id)
  }

  claim others_pinned(before, child, team) <= pinned_to(before, team)
  claim pinned_to(after, team)
    == others_pinned(before, child, team) + Int(after[child].pin == Pin.team(team.id))
}

// Where every pin fits, a pinned child is in the column that the pin names.
proof fn pins_name_columns(tryout: Tryout, board: Board) {
  require all_pins_fit(tryout) and follows_pins(board)
  require identical(board.players, tryout.players) and board.teams == tryout.teams
  claim every child, player in tryout.players {
    if player.pin is some(pin) { board.places[child] == column_named(tryout.teams, pin) }
  }
}

spec fn column_named(teams: [Team], pin: Pin) -> Int {
  opaque

  teams.find_where(team => pin == Pin.team(team.id)) else teams.size
}
