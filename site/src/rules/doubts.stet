// Finds the children whose placement the scores don't settle.
import ./board { Board }
import ./draft { most_filled_below }
import ./grounds { Grounds, has_only_keepers_in_goal }
import ./promises { is_passed_over, keeps_field_order }
import ./ratings { Rating, Ratings }
import ./tryout { Caution }

pub type Doubt =
  | unseen    // Nobody scored the child.
  | unlinked  // No chain of shared children leads from their evaluators to the main circle.
  | close(CloseCall)

// `chance` is that of the two children really belonging the other way round.
pub data CloseCall { rival: Size, chance: F64 }

// Returns the doubt about each child, if there is one.
pub fn find_doubts(
  board: Board,
  grounds: [Grounds],
  ratings: Ratings,
  strengths: [Int?],
  caution: Caution,
) -> List<Doubt?> {
  require ratings.by_child.size == board.players.size
  require grounds.size == board.players.size and strengths.size == board.players.size
  proved require keeps_field_order(board, strengths) and has_only_keepers_in_goal(board, grounds)
  claim result.size == board.players.size
  claim names_rivals_in_range(result)
  claim flags_field_players(board, ratings, caution, result)

  claim every child, rating in ratings.by_child {
    match rating {
      none => result[child] is some(:unseen)
      some(known) => (result[child] is some(:unlinked)) == (known.circle != 0)
    }
  }

  claim every child, doubt in result {
    if doubt is some(:close(call)) {
      are_rivals(board, ratings, child, call.rival) and call.chance >= caution.chance
    }
  }

  spare_keepers = List.filled_by(board.teams.size, team => board.keepers_spare(team))
  List.filled_by(board.players.size, child => match ratings.by_child[child] {
    none => some(Doubt.unseen)
    some(rating) if rating.circle != 0 => some(Doubt.unlinked)
    some(rating) => closest_call(
      board, grounds, ratings, strengths, caution, spare_keepers, child, rating,
    ).map(call => Doubt.close(call))
  })
}

// The two are unpinned, in different columns, and rated on the same scale.
pub spec fn are_rivals(board: Board, ratings: Ratings, child: Size, rival: Size) -> Bool {
  child < board.players.size
    and rival < board.players.size
    and board.places[child] != board.places[rival]
    and board.players[child].pin is none
    and board.players[rival].pin is none
    and ratings.by_child.get(child) is some(some(first))
    and ratings.by_child.get(rival) is some(some(second))
    and first.circle == second.circle
}

// No close call between two field players of the main circle is missed, for either of them.
pub spec fn flags_field_players(
  board: Board,
  ratings: Ratings,
  caution: Caution,
  doubts: [Doubt?],
) -> Bool {
  every holder in 0..board.players.size {
    every challenger in 0..board.players.size {
      if is_too_close(board, ratings, caution, holder, challenger) {
        doubts.get(holder) is some(some(:close(_)))
          and doubts.get(challenger) is some(some(:close(_)))
      }
    }
  }
}

// The challenger is young enough for the holder's higher team, and may well be the stronger.
spec fn is_too_close(
  board: Board,
  ratings: Ratings,
  caution: Caution,
  holder: Size,
  challenger: Size,
) -> Bool {
  are_rivals(board, ratings, holder, challenger)
    and is_passed_over(board, challenger, holder)
    and ratings.by_child.get(holder) is some(some(upper))
    and ratings.by_child.get(challenger) is some(some(lower))
    and upper.circle == 0
    and ratings.chance_of_upset(upper, lower) is some(chance)
    and chance >= caution.chance
}

pub spec fn names_rivals_in_range(doubts: [Doubt?]) -> Bool {
  every doubt in doubts {
    if doubt is some(:close(call)) { call.rival < doubts.size }
  }
}

// The closest of the child's calls that are too close, if any is.
fn closest_call(
  board: Board,
  grounds: [Grounds],
  ratings: Ratings,
  strengths: [Int?],
  caution: Caution,
  spare_keepers: [Int],
  child: Size,
  rating: Rating,
) -> CloseCall? {
  proved require ratings.by_child.size == board.players.size and grounds.size == board.players.size
  proved require strengths.size == board.players.size and spare_keepers.size == board.teams.size
  proved require child < board.players.size and identical(ratings.by_child[child], some(rating))
  proved require keeps_field_order(board, strengths) and has_only_keepers_in_goal(board, grounds)
  claim if result is some(call) {
    call.rival < board.players.size
      and are_rivals(board, ratings, child, call.rival)
      and call.chance >= caution.chance
  }

  claim result is not none or every rival in 0..board.players.size {
    not is_too_close(board, ratings, caution, child, rival)
      and not is_too_close(board, ratings, caution, rival, child)
  }

  var closest: CloseCall? = none
  for rival, other in ratings.by_child {
    rival_rating = other else continue
    is_above = board.places[child] < board.places[rival]
    (holder, challenger) = if is_above { (child, rival) } else { (rival, child) }
    if not could_take_place(board, spare_keepers, challenger, holder) { continue }

    // If the stronger child is the lower one, it wasn't their ratings that decided it.
    if is_stronger(strengths, challenger, holder) { continue }
    chance = if is_above {
      ratings.chance_of_upset(rating, rival_rating) else continue
    } else {
      ratings.chance_of_upset(rival_rating, rating) else continue
    }

    // Written this way, it also leaves out a chance that isn't a number.
    if not (chance >= caution.chance) { continue }
    if closest is some(best) and best.chance >= chance { continue }
    if is_needed_below(board, grounds, strengths, challenger, holder) { continue }

    // The ratings of two who are ranked as a tie may still differ by a hair.
    is_tie = strengths[child] == strengths[rival]
    closest = CloseCall { rival, chance: if is_tie { 0.5 } else { chance } }
  }

  closest
}

// Whether the challenger would have a claim to the holder's place if they were the stronger. A
// place that's decided by age, by a pin or by the team's need for a goalkeeper isn't a close call.
fn could_take_place(board: Board, spare_keepers: [Int], challenger: Size, holder: Size) -> Bool {
  (upper, lower) = (board.places[holder], board.places[challenger])
  if upper >= lower or not board.is_young_enough(challenger, upper) { return false }
  if board.players[holder].pin is not none or board.players[challenger].pin is not none {
    return false
  }

  board.is_keeper(challenger) or not board.is_keeper(holder) or spare_keepers[upper] > 0
}

// Whether the challenger is a goalkeeper who'd be held back from the holder's place, even if they
// were the stronger, since the others are too few or too old to take over.
fn is_needed_below(
  board: Board,
  grounds: [Grounds],
  strengths: [Int?],
  challenger: Size,
  holder: Size,
) -> Bool {
  proved require strengths.size == board.players.size and grounds.size == board.players.size
  proved require challenger < board.players.size
    and holder < board.players.size
    and board.is_placed(holder)

  upper = board.places[holder]
  if not grounds[challenger].is_in_goal() { return false }

  // A better rating is no use to one who has already been held back from a field player's place.
  if grounds[challenger] is :held_back(from) and from <= upper and not board.is_keeper(holder) {
    return true
  }

  // A team's own goalkeepers are the strongest, apart from any who passed over it.
  if grounds[holder].is_in_goal() {
    return grounds[holder] is :in_goal(stronger) and stronger.has(challenger)
  }

  var filled = 0, others = List<Size>()
  for child, place in board.places {
    if not board.is_keeper(child) or grounds[child] is :pinned | :unscored { continue }
    if place > upper and grounds[child].is_in_goal() { filled += 1 }

    // An extra whose turn came after the holder's could be held back instead.
    is_later_extra = place == upper
      and grounds[child] is :by_rating(_)
      and not is_stronger(strengths, child, holder)
    if child != challenger and (place > upper or child == holder or is_later_extra) {
      others.push(child)
    }
  }

  most_filled_below(board, upper, others) < filled
}

fn is_stronger(strengths: [Int?], child: Size, other: Size) -> Bool {
  strengths[child] is some(first) and strengths[other] is some(second) and first > second
}
