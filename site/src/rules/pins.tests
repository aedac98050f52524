import ./helpers { agreed_tryout, change_child }
import ./standings { Standings }
import ./tryout { Limits, Team }

fn two_teams() -> Tryout {
  teams = [Limits { size: 1, max_age: 11 }, Limits { size: 2 }]
  var tryout = agreed_tryout([9.0, 8.0, 7.0, 6.0, 5.0], teams)
  change_child(edit tryout, 4, child => child.age = 12)
  tryout
}

fn pin(edit tryout: Tryout, child: Size, column: Size) {
  board = Standings(tryout).board
  tryout.set_pin(board.players[child].id, pin_for(board, column))
}

test "a pin at the top moves the last pick of each team down" {
  var tryout = two_teams()
  before = Standings(tryout).board
  pin(edit tryout, 3, 0)
  moves = moves_between(before, Standings(tryout).board)
  expect moves.map(move => "{move.name}: {move.to}")
    == ["Child 0: Team 1", "Child 2: Not placed", "Child 3: Team 0"]
}

test "a pin is refused for a child who's too old, or a team that's all pins" {
  var tryout = two_teams()
  pin(edit tryout, 3, 0)
  board = Standings(tryout).board
  expect refusal(board, 4, 0) == Refusal.too_old
  expect refusal(board, 0, 0) == Refusal.all_pinned
  expect refusal(board, 3, 0) is none and refusal(board, 4, 2) is none
}

test "a pin is dropped once its team can't have the child" {
  var tryout = two_teams()
  pin(edit tryout, 3, 0)
  pin(edit tryout, 4, 1)
  pin(edit tryout, 0, 2)
  expect drop_broken_pins(edit tryout).is_empty()

  tryout.update_team(Team { ..tryout.teams[1], limits: Limits { size: 2, max_age: 11 } })
  expect drop_broken_pins(edit tryout) == ["Child 4"]
  tryout.remove_team(tryout.teams[0].id)
  expect drop_broken_pins(edit tryout) == ["Child 3"]
  expect tryout.players.count(player => player.pin is not none) == 1
}

data Drag { child: Size, column: Size } where child < 5 and column < 3

test "every pin that's accepted is followed, whatever comes after it" (drags: List<Drag>) {
  var tryout = two_teams()
  var wanted = Map<Size, Size>()
  for drag in drags {
    if refusal(Standings(tryout).board, drag.child, drag.column) is not none { continue }
    pin(edit tryout, drag.child, drag.column)
    wanted[drag.child] = drag.column
  }

  board = Standings(tryout).board
  for child, column in wanted { expect board.places[child] == column }
}
