import random
import ./helpers { agreed_tryout, change_child, draw_tryout }
import ./standings { Standings }
import ./tryout { Limits, Team }

fn two_teams() -> Tryout {
  teams = [Limits { size: 1, max_age: 11 }, Limits { size: 2 }]
  var tryout = agreed_tryout([9.0, 8.0, 7.0, 6.0, 5.0], teams)
  change_child(edit tryout, 4, child => child.age = 12)
  tryout
}

fn pin(edit tryout: Tryout, child: Size, column: Size) {
  board = Standings(tryout).board
  tryout.set_pin(board.players[child].id, pin_for(board, column))
}

test "a pin at the top moves the last pick of each team down" {
  var tryout = two_teams()
  before = Standings(tryout).board
  pin(edit tryout, 3, 0)
  moves = moves_between(before, Standings(tryout).board)
  expect moves.map(move => "{move.name}: {move.to}")
    == ["Child 0: Team 1", "Child 2: Not placed", "Child 3: Team 0"]
}

test "a pin is refused for a child who's too old, or a team that's all pins" {
  var tryout = two_teams()
  pin(edit tryout, 3, 0)
  board = Standings(tryout).board
  expect refusal(board, 4, 0) == Refusal.too_old
  expect refusal(board, 0, 0) == Refusal.all_pinned
  expect refusal(board, 3, 0) is none and refusal(board, 4, 2) is none
}

test "a pin is dropped once its team can't have the child" {
  var tryout = two_teams()
  pin(edit tryout, 3, 0)
  pin(edit tryout, 4, 1)
  pin(edit tryout, 0, 2)
  expect drop_broken_pins(edit tryout).is_empty()

  tryout.update_team(Team { ..tryout.teams[1], limits: Limits { size: 2, max_age: 11 } })
  expect drop_broken_pins(edit tryout) == ["Child 4"]
  tryout.remove_team(tryout.teams[0].id)
  expect drop_broken_pins(edit tryout) == ["Child 3"]
  expect tryout.players.count(player => player.pin is not none) == 1
}

data Drag { child: Size, column: Size } where child < 5 and column < 3

test "every pin that's accepted is followed, whatever comes after it" (drags: List<Drag>) {
  var tryout = two_teams()
  var wanted = Map<Size, Size>()
  for drag in drags {
    if refusal(Standings(tryout).board, drag.child, drag.column) is not none { continue }
    pin(edit tryout, drag.child, drag.column)
    wanted[drag.child] = drag.column
  }

  board = Standings(tryout).board
  for child, column in wanted { expect board.places[child] == column }
}

fn pair(edit tryout: Tryout, child: Size, partner: Size) {
  (id, partner_id) = (tryout.players[child].id, tryout.players[partner].id)
  tryout.pair(id, partner_id)
}

test "a pair's pin needs two places, and both to be young enough" {
  var tryout = two_teams()
  pair(edit tryout, 0, 4)
  pair(edit tryout, 1, 2)
  board = Standings(tryout).board
  expect refusal(board, 0, 0) == Refusal.partner_too_old(4)
  expect refusal(board, 1, 0) == Refusal.one_place(2) and refusal(board, 1, 1) is none

  // Their own pins aren't in their way, but another child's is.
  pin(edit tryout, 1, 1)
  expect refusal(Standings(tryout).board, 2, 1) is none
  expect refusal(Standings(tryout).board, 0, 1) == Refusal.all_pinned
  pin(edit tryout, 1, 2)
  pin(edit tryout, 3, 1)
  expect refusal(Standings(tryout).board, 2, 1) == Refusal.one_place(1)
}

test "a pin that no longer fits is dropped without the partner's, which still does" {
  var tryout = two_teams()
  pair(edit tryout, 3, 4)
  pin(edit tryout, 3, 1)
  tryout.update_team(Team { ..tryout.teams[1], limits: Limits { size: 2, max_age: 11 } })
  expect drop_broken_pins(edit tryout) == ["Child 4"]
  expect tryout.players[3].pin == Pin.team(tryout.teams[1].id)
}

test "pairing moves nobody, and a pin is accepted just when it can take the whole pair" (
  seed: Int,
) {
  var rng = random.new(seed)
  var tryout = draw_tryout(edit rng)
  for _ in 0..12 {
    (child, partner) = (rng.below(tryout.players.size), rng.below(tryout.players.size))
    before = Standings(tryout)
    pair(edit tryout, child, partner)
    paired = Standings(tryout)
    expect paired.board.places == before.board.places and paired.doubts == before.doubts
    expect tryout.players.map(player => player.pin)
      == before.board.players.map(player => player.pin)

    column = rng.below(tryout.teams.size + 1)
    var pinned = copy tryout
    pin(edit pinned, child, column)
    is_possible = drop_broken_pins(edit pinned).is_empty()
    expect (refusal(paired.board, child, column) is none) == is_possible
    if not is_possible { continue }

    places = Standings(pinned).board.places
    for at, player in tryout.players {
      if at == child or player.id == tryout.players[child].goes_with {
        expect places[at] == column
      } else if player.pin is not none {
        expect places[at] == paired.board.places[at]
      }
    }

    tryout = pinned
  }
}
