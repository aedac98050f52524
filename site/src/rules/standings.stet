// All that's worked out from a tryout. Each list here is in the order of the tryout's players.
import ./board { Board }
import ./doubts { Doubt, are_rivals, find_doubts, flags_field_players }
import ./draft { too_many_teams }
import ./grounds { Grounds, find_grounds }
import ./picking { Proposal }
import ./promises {
  fills_goals, follows_pins, holds_back_only_for_gain, is_passed_over, keeps_field_order,
  keeps_field_players_up, keeps_keeper_order, leaves_nobody_out, limits_keepers_ahead,
  places_held_keepers,
}
import ./proposal { propose }
import ./ratings { Ratings }
import ./second_look { pair_up }
import ./tryout { Tryout }

pub type Standings {
  pub readonly ratings: Ratings,
  pub readonly strengths: List<Int?>,
  pub readonly board: Board,
  // It took too long to work out which goalkeepers to hold back, so none is.
  pub readonly is_cut_short: Bool,
  // The board that the plain averages would have given.
  pub readonly uncorrected: Board,
  pub readonly grounds: List<Grounds>,
  pub readonly doubts: List<Doubt?>,
  // The higher team that the child would be on, but for the children who aren't linked.
  pub readonly may_rise_to: List<Size?>,
  // The id of the evaluator who's to take a second look at the child.
  pub readonly pairing: List<Int?>,
}
  claim @strengths.size == @board.players.size
  claim @doubts.size == @board.players.size and @pairing.size == @board.players.size

pub fn Standings.new(tryout: Tryout) -> Standings {
  claim identical(result.board.players, tryout.players) and result.board.teams == tryout.teams
  claim follows_pins(result.board)

  // The standings can always be worked out, as long as the fit gives each rating as a number.
  claim never panics except [strength, too_many_teams, "deep recursion"]
  claim terminates

  // A child with no scores is never ranked. They're flagged, and wait for a look or a coach's pin.
  claim every child, player in tryout.players {
    if player.scores.is_empty() {
      result.strengths[child] is none
        and result.doubts[child] is some(:unseen)
        and (player.pin is not none or not result.board.is_placed(child))
    }
  }

  // Every other child is ranked, however few of the evaluators saw them.
  claim every child, player in tryout.players {
    player.scores.is_empty() or result.strengths[child] is not none
  }

  // Children are ranked by their corrected ratings.
  claim identical(result.ratings, Ratings(tryout))
  claim every child, rating in result.ratings.by_child {
    result.strengths[child] == strength(rating?.value)
  }

  claim leaves_nobody_out(result.board, result.strengths)
  claim keeps_field_order(result.board, result.strengths)
  claim keeps_keeper_order(result.board, result.strengths)
  claim keeps_field_players_up(result.board, result.strengths, tryout.teams.size)
  claim limits_keepers_ahead(result.board, result.strengths)
  claim fills_goals(result.board, result.strengths)
  claim places_held_keepers(result.board, result.strengths)
  claim holds_back_only_for_gain(result.board, result.strengths)

  // So a field player is never passed over for one with a lower rating.
  claim every child, player in tryout.players {
    every rival, other in tryout.players {
      if player.pin is none
          and other.pin is none
          and result.ratings.by_child[child] is some(higher)
          and result.ratings.by_child[rival] is some(lower)
          and is_clearly_above(higher.value, lower.value) {
        not is_passed_over(result.board, child, rival)
      }
    }
  }

  // A printed pairing stays, whatever the ratings and the board now are.
  claim every child, player in tryout.players {
    player.printed_for is none or result.pairing[child] == player.printed_for
  }

  claim every child, player in tryout.players {
    match result.pairing[child] {
      // Any other is for a child in doubt. The evaluator is available and hasn't scored them.
      some(id) => (result.doubts[child] is not none or player.printed_for == id)
        and not player.scores.has(id)
        and tryout.evaluators.any(evaluator => evaluator.id == id and evaluator.is_available)
      // A child in doubt goes without only if there's no such evaluator.
      none => result.doubts[child] is none
        or tryout.evaluators.all(
          evaluator => not evaluator.is_available or player.scores.has(evaluator.id)
        )
    }
  }

  // Every child who's rated on another circle's scale is flagged.
  claim every child, rating in result.ratings.by_child {
    if rating is some(known) and known.circle != 0 { result.doubts[child] is some(:unlinked) }
  }

  claim every child, doubt in result.doubts {
    if doubt is some(:close(call)) { are_rivals(result.board, result.ratings, child, call.rival) }
  }

  claim flags_field_players(result.board, result.ratings, tryout.caution, result.doubts)

  // Only a linked child with no pin may move up, and only to a team that they're young enough for.
  claim result.may_rise_to.size == tryout.players.size and every child, rise in result.may_rise_to {
    if rise is some(team) {
      team < result.board.places[child]
        and result.board.is_young_enough(child, team)
        and tryout.players[child].pin is none
        and result.ratings.by_child[child]?.circle == 0
    }
  }

  ratings = Ratings(tryout)
  strengths = ratings.by_child.map(rating => strength(rating?.value))
  prove every child, first in ratings.by_child {
    every rival, second in ratings.by_child {
      if first is some(higher)
          and second is some(lower)
          and is_clearly_above(higher.value, lower.value) {
        strengths[child] is some(more) and strengths[rival] is some(less) and more > less
      }
    }
  }

  Proposal { board, is_cut_short } = propose(tryout, strengths)
  uncorrected = propose(tryout, tryout.players.map(player => strength(player.average()))).board
  grounds = find_grounds(board, strengths)
  doubts = find_doubts(board, grounds, ratings, strengths, tryout.caution)
  pairing = pair_up(tryout, doubts, ratings.circles.first()?.evaluators else [])
  may_rise_to = find_rises(tryout, board, ratings, strengths)
  Standings {
    ratings,
    strengths,
    board,
    is_cut_short,
    uncorrected,
    grounds,
    doubts,
    may_rise_to,
    pairing,
  }
}

// Proposes the teams again without the unpinned children who aren't linked, to see who goes up.
fn find_rises(tryout: Tryout, board: Board, ratings: Ratings, strengths: [Int?]) -> List<Size?> {
  proved require identical(board.players, tryout.players) and board.teams == tryout.teams
  proved require ratings.by_child.size == board.players.size
    and strengths.size == board.players.size

  // No team picks a child who has no strength, so that's the same as a pin to Not placed.
  kept = List.filled_by(strengths.size, child => {
    is_linked = ratings.by_child[child]?.circle == 0
    if is_linked or board.players[child].pin is not none { strengths[child] } else { none }
  })

  if kept == strengths { return List<Size?>.filled(kept.size, none) }
  without = propose(tryout, kept).board
  List.filled_by(kept.size, child => {
    team = without.places[child]
    if board.players[child].pin is none and team < board.places[child] { team } else { none }
  })
}

// Children are ranked by whole millionths of a point, since the prover can reason about those.
fn strength(points: F64?) -> Int? {
  claim if points is some(value) { result is some(millionths) and is_nearest(millionths, value) }
  claim result != Int.min_value()

  ((try points) * 1e6).round().to_int(low: -Int.max_value())
    else panic("a rating is a small number")
}

spec fn is_nearest(millionths: Int, points: F64) -> Bool {
  opaque

  if points.abs() <= 1e6 {
    millionths.abs() <= 2_000_000_000_000 and (F64(millionths) - points * 1e6).abs() <= 0.51
  } else {
    true
  }
}

proof fn order_is_kept(higher: F64, more: Int, lower: F64, less: Int) {
  about is_nearest(more, higher), is_nearest(less, lower)
  claim if is_nearest(more, higher)
      and is_nearest(less, lower)
      and is_clearly_above(higher, lower) {
    more > less
  }
}

// Ratings that are closer than this may count as a tie.
spec fn is_clearly_above(higher: F64, lower: F64) -> Bool {
  higher.abs() <= 1e6 and lower.abs() <= 1e6 and higher - lower >= 2e-6
}

pub fn Standings.columns(self) -> List<List<Size>> {
  claim result.size == @board.teams.size + 1

  // Each child appears once in their own column, and in no other.
  claim every column, listed in result {
    every child, place in @board.places {
      listed.count(other => other == child) == if place == column { 1 } else { 0 }
    }
  }

  @board.columns(@strengths)
}

// How many children would be in another column without the correction.
pub fn Standings.corrected_count(self) -> Int {
  var count = 0
  for child, place in @board.places {
    if place != @uncorrected.places[child] { count += 1 }
  }

  count
}

// How many children are on the second-look list.
pub fn Standings.listed_count(self) -> Int {
  @pairing.count(id => id is not none) + @to_watch(none).size
}

// The children who are paired with this evaluator, in order of bib. With none, it's those in doubt
// who have no evaluator.
pub fn Standings.to_watch(self, evaluator_id: Int?) -> List<Size> {
  // So a child is listed once at most, and under one heading.
  claim every child: Size {
    is_listed = child < @doubts.size
      and @pairing[child] == evaluator_id
      and (evaluator_id is not none or @doubts[child] is not none)
    result.count(other => other == child) == Int(is_listed)
  }

  var watched = List<Size>()
  for child, doubt in @doubts {
    if doubt is none and evaluator_id is none { continue }
    if @pairing[child] == evaluator_id { watched.push(child) }
  }

  watched.sorted_by(child => @board.players[child].child.bib else Int.max_value())
}
