// Finds the children whose placement the scores don't settle.
import ./board { Board }
import ./ratings { Rating, Ratings }
import ./tryout { Caution }

pub type Doubt =
  | unseen    // Nobody scored the child.
  | unlinked  // No chain of shared children leads from their evaluators to the main circle.
  | close(CloseCall)

// `chance` is that of the two children really belonging the other way round.
pub data CloseCall { rival: Size, chance: F64 }

// Returns the doubt about each child, if there is one.
pub fn find_doubts(board: Board, ratings: Ratings, caution: Caution) -> List<Doubt?> {
  require ratings.by_child.size == board.players.size
  claim result.size == board.players.size
  claim every child, rating in ratings.by_child {
    match rating {
      none => result[child] is some(:unseen)
      some(known) => (result[child] is some(:unlinked)) == (known.circle != 0)
    }
  }

  spare_keepers = List.filled_by(board.teams.size, team => {
    board.keeper_count(team) - board.teams[team].limits.keepers
  })

  List.filled_by(board.players.size, child => match ratings.by_child[child] {
    none => some(Doubt.unseen)
    some(rating) if rating.circle != 0 => some(Doubt.unlinked)
    some(rating) => match closest_call(board, ratings, spare_keepers, child, rating) {
      some(call) if call.chance >= caution.chance => some(Doubt.close(call))
      else => none
    }
  })
}

fn closest_call(
  board: Board,
  ratings: Ratings,
  spare_keepers: [Int],
  child: Size,
  rating: Rating,
) -> CloseCall? {
  var closest: CloseCall? = none
  for rival, other in ratings.by_child {
    rival_rating = other else continue
    chance = if could_take_place(board, spare_keepers, rival, child) {
      ratings.chance_of_upset(rating, rival_rating) else continue
    } else if could_take_place(board, spare_keepers, child, rival) {
      ratings.chance_of_upset(rival_rating, rating) else continue
    } else {
      continue
    }

    // If the stronger child is the lower one, it wasn't their ratings that decided it.
    if chance > 0.5 { continue }
    if closest is some(best) and best.chance >= chance { continue }
    closest = CloseCall { rival, chance }
  }

  closest
}

// Whether the challenger would have a claim to the holder's place if they were the stronger. A
// place that's decided by age, by a pin or by the need for a goalkeeper isn't a close call.
fn could_take_place(board: Board, spare_keepers: [Int], challenger: Size, holder: Size) -> Bool {
  (upper, lower) = (board.places[holder], board.places[challenger])
  if upper >= lower or not board.is_young_enough(challenger, upper) { return false }
  if board.players[holder].pin is not none or board.players[challenger].pin is not none {
    return false
  }

  match (board.is_keeper(challenger), board.is_keeper(holder)) {
    (false, true) => spare_keepers[upper] > 0
    (true, false) => board.keeper_count(board.teams.size) + spare_keepers[upper + 1..].sum() > 0
    else => true
  }
}
