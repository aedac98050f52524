// All that's worked out from a tryout. Each list here is in the order of the tryout's players.
import ./board { Board }
import ./doubts { Doubt, find_doubts }
import ./grounds { Grounds, find_grounds }
import ./proposal { propose }
import ./ratings { Ratings }
import ./second_look { pair_up }
import ./tryout { Tryout }

pub type Standings {
  pub readonly ratings: Ratings,
  pub readonly strengths: List<Int?>,
  pub readonly board: Board,
  // The board that the plain averages would have given.
  pub readonly uncorrected: Board,
  pub readonly grounds: List<Grounds>,
  pub readonly doubts: List<Doubt?>,
  // The id of the evaluator who's to take a second look at the child.
  pub readonly pairing: List<Int?>,
}

pub fn Standings.new(tryout: Tryout) -> Standings {
  claim identical(result.board.players, tryout.players) and result.board.teams == tryout.teams

  // A child with no scores is never ranked. They're flagged, and wait for a look or a coach's pin.
  claim every child, player in tryout.players {
    if player.scores.is_empty() {
      result.strengths[child] is none
        and result.doubts[child] is some(:unseen)
        and (player.pin is not none or not result.board.is_placed(child))
    }
  }

  // Every other child is ranked, however few of the evaluators saw them.
  claim every child, player in tryout.players {
    player.scores.is_empty() or result.strengths[child] is not none
  }

  ratings = Ratings(tryout)
  strengths = ratings.by_child.map(rating => strength(rating?.value))
  board = propose(tryout, strengths)
  uncorrected = propose(tryout, tryout.players.map(player => strength(player.average())))
  grounds = find_grounds(board, strengths)
  doubts = find_doubts(board, grounds, ratings, tryout.caution)
  pairing = pair_up(tryout, doubts, ratings.circles.first()?.evaluators else [])
  Standings { ratings, strengths, board, uncorrected, grounds, doubts, pairing }
}

// Children are ranked by whole millionths of a point, since the prover can reason about those.
fn strength(points: F64?) -> Int? {
  ((try points) * 1e6).round().to_int() else panic("a rating is a small number")
}

pub fn Standings.columns(self) -> List<List<Size>> { @board.columns(@strengths) }

// How many children would be in another column without the correction.
pub fn Standings.corrected_count(self) -> Int {
  var count = 0
  for child, place in @board.places {
    if place != @uncorrected.places[child] { count += 1 }
  }

  count
}

pub fn Standings.doubt_count(self) -> Int { @doubts.count(doubt => doubt is not none) }

// The children who are paired with this evaluator, in order of bib. With none, it's those in doubt
// who have no evaluator.
pub fn Standings.to_watch(self, evaluator_id: Int?) -> List<Size> {
  var watched = List<Size>()
  for child, doubt in @doubts {
    if doubt is not none and @pairing[child] == evaluator_id { watched.push(child) }
  }

  watched.sorted_by(child => @board.players[child].child.bib else Int.max_value())
}
