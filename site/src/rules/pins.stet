// A coach moves a child by pinning them to a column. The teams are then proposed again around the
// pin, so a full team makes room by letting its last pick go.
import ./board { Board }
import ./proposal { propose }
import ./tryout { Pin, Tryout }

pub type Refusal = too_old | all_pinned

// Why a child can't be pinned to a column, if they can't.
pub fn refusal(board: Board, child: Size, column: Size) -> Refusal? {
  team = try board.teams.get(column)
  if not board.is_young_enough(child, column) { return Refusal.too_old }
  id = board.players[child].id
  pinned = board.players.count(other => other.id != id and other.pin == Pin.team(team.id))
  if pinned >= team.limits.size { Refusal.all_pinned } else { none }
}

pub fn pin_for(board: Board, column: Size) -> Pin {
  board.teams.get(column).map(team => Pin.team(team.id)) else :not_placed
}

// Takes out the pins that can't be followed now that a team or an age has changed, so that they
// don't come back to life later. Returns the names of those children.
pub fn drop_broken_pins(edit tryout: Tryout) -> List<Text> {
  only_pins = propose(tryout, List<Int?>.filled(tryout.players.size, none))
  var names = List<Text>()
  for child, player in only_pins.players {
    if player.pin is some(:team(_)) and not only_pins.is_placed(child) {
      tryout.set_pin(player.id, none)
      names.push(player.child.name)
    }
  }

  names
}

pub data Move { player_id: Int, name: Text, to: Text }

// The children who are on both boards, but in different columns.
pub fn moves_between(before: Board, after: Board) -> List<Move> {
  var was = Map<Int, Pin>()
  for child, player in before.players { was[player.id] = pin_for(before, before.places[child]) }

  var moves = List<Move>()
  for child, player in after.players {
    column = after.places[child]
    if was.get(player.id) is some(earlier) and earlier != pin_for(after, column) {
      moves.push(Move {
        player_id: player.id,
        name: player.child.name,
        to: after.column_name(column),
      })
    }
  }

  moves
}
