// A coach moves a child, and any partner, by pinning them to a column. The teams are then proposed
// again around the pin, so a full team makes room by letting its last pick go.
import ./board { Board }
import ./promises { follows_pins, is_fitting_pin, pinned_to }
import ./proposal { propose }
import ./standings { Standings }
import ./tryout { Pin, Player, Team, Tryout }

part proofs/pins

pub type Refusal = too_old | all_pinned | partner_too_old(partner: Size) | one_place(partner: Size)

// Why a child can't be pinned to a column, if they can't. A pair is pinned whole or not at all.
pub fn refusal(board: Board, child: Size, column: Size) -> Refusal? {
  // Nothing but age and the other children's pins can stand in the way.
  claim match result {
    some(:too_old) => column < board.teams.size and not board.is_young_enough(child, column)
    some(:all_pinned) => board.teams.get(column) is some(team)
      and others_pinned(board.players, child, team) >= team.limits.size
    some(:partner_too_old(partner)) => board.players[child].goes_with == board.players[partner].id
      and column < board.teams.size
      and not board.is_young_enough(partner, column)
    some(:one_place(partner)) => board.players[child].goes_with == board.players[partner].id
      and board.teams.get(column) is some(team)
      and others_pinned(board.players, child, team) + 1 == team.limits.size
    none => column >= board.teams.size or can_take(board, child, column)
  }

  team = try board.teams.get(column)
  if not board.is_young_enough(child, column) { return Refusal.too_old }
  id = board.players[child].id
  pinned =
    board.players.count(other => not other.is_or_goes_with(id) and other.pin == Pin.team(team.id))
  if pinned >= team.limits.size { return Refusal.all_pinned }
  partner = try board.partner_of(child)
  if not board.is_young_enough(partner, column) { return Refusal.partner_too_old(partner) }
  if pinned + 2 > team.limits.size { Refusal.one_place(partner) } else { none }
}

// The child and any partner are young enough, and the other pins leave a place for each.
spec fn can_take(board: Board, child: Size, team: Size) -> Bool {
  free = board.teams[team].limits.size - others_pinned(board.players, child, board.teams[team])
  board.is_young_enough(child, team) and match board.partner_of(child) {
    some(partner) => board.is_young_enough(partner, team) and free >= 2
    none => free >= 1
  }
}

// How many are pinned to the team, apart from the child and their partner.
spec fn others_pinned(players: [Player], child: Size, team: Team) -> Int {
  id = players[child].id
  players.count(
    other => other.id != id and other.goes_with != id and other.pin == Pin.team(team.id)
  )
}

pub fn pin_for(board: Board, column: Size) -> Pin {
  board.teams.get(column).map(team => Pin.team(team.id)) else :not_placed
}

// Takes out the pins that can't be followed now that a team or an age has changed, so that they
// don't come back to life later. Returns the names of those children.
pub fn drop_broken_pins(edit tryout: Tryout) -> List<Text> {
  claim all_pins_fit(tryout)
  claim tryout.teams == old tryout.teams and tryout.players.size == old tryout.players.size
  claim if all_pins_fit(old tryout) { identical(tryout.players, old tryout.players) }

  // Nothing else about a child changes, and a pin that fits is never taken out.
  claim every child, player in old tryout.players {
    identical(tryout.players[child], player)
      or (identical(tryout.players[child], Player { ..player, pin: none })
        and not has_good_pin(old tryout, player))
  }

  only_pins = propose(tryout, List<Int?>.filled(tryout.players.size, none)).board
  var names = List<Text>()
  for child, player in only_pins.players {
    invariant tryout.teams == old tryout.teams and tryout.players.size == old tryout.players.size
    invariant every other, was in old tryout.players {
      is_dropped = other < child and was.pin is some(:team(_)) and not only_pins.is_placed(other)
      identical(tryout.players[other], if is_dropped { Player { ..was, pin: none } } else { was })
    }

    if player.pin is some(:team(_)) and not only_pins.is_placed(child) {
      tryout.drop_pin(player.id)
      names.push(player.child.name)
    }
  }

  prove every column, team in tryout.teams {
    pinned_to(tryout.players, team) <= team.limits.size
  } by {
    pins_are_counted(tryout.players, team, only_pins.places, column)
  }

  names
}

spec fn all_pins_fit(tryout: Tryout) -> Bool {
  every player in tryout.players { has_good_pin(tryout, player) }
}

// The child has no pin to a team, or has one that can be followed.
spec fn has_good_pin(tryout: Tryout, player: Player) -> Bool {
  player.pin is not some(:team(_))
    or any team in tryout.teams { is_fitting_pin(tryout.players, player, team) }
}

// Takes the page's steps when a coach drops a child on a column, to prove that the child ends up
// there, that their partner isn't left behind, and that nobody else who's pinned moves.
pub fn accepted_pin_is_followed(take tryout: Tryout, child: Size, column: Size) -> ProofOnly<Bool> {
  require child < tryout.players.size and column <= tryout.teams.size

  // The page drops the broken pins after every change.
  proved require all_pins_fit(tryout)
  claim result

  before = Standings(tryout).board
  if refusal(before, child, column) is not none { return proof_only(true) }
  proof pair_has_places(tryout, before, child, column)
  tryout.set_pin(before.players[child].id, pin_for(before, column))
  proof accepted_pin_fits(old tryout, tryout, child, column, pin_for(before, column))
  spec pinned = tryout
  _ = drop_broken_pins(edit tryout)
  after = Standings(tryout).board
  proof pins_name_columns(old tryout, before)
  proof pins_name_columns(pinned, after)
  proof_only(
    after.places[child] == column
      and has_partner_too(before, after, child)
      and other_pins_hold(before, after, child)
  )
}

spec fn has_partner_too(before: Board, after: Board, child: Size) -> Bool {
  every other, player in before.players {
    if before.players[child].goes_with == player.id {
      after.places[other] == after.places[child] and after.players[other].pin is not none
    }
  }
}

spec fn other_pins_hold(before: Board, after: Board, child: Size) -> Bool {
  after.places.size == before.places.size and every other, player in before.players {
    other == child
      or before.players[child].goes_with == player.id
      or player.pin is none
      or after.places[other] == before.places[other]
  }
}

pub data Move { player_id: Int, name: Text, to: Text }

// The children who are on both boards, but in different columns.
pub fn moves_between(before: Board, after: Board) -> List<Move> {
  var was = Map<Int, Pin>()
  for child, player in before.players { was[player.id] = pin_for(before, before.places[child]) }

  var moves = List<Move>()
  for child, player in after.players {
    column = after.places[child]
    if was.get(player.id) is some(earlier) and earlier != pin_for(after, column) {
      moves.push(Move {
        player_id: player.id,
        name: player.child.name,
        to: after.column_name(column),
      })
    }
  }

  moves
}
