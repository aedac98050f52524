// Each child's rating, which is the average of their scores once each evaluator's lean is taken
// off.
import ./cholesky { squared_length }
import ./circle { Circle }
import ./links
import ./tryout { Player, Tryout, points }

// Until the scores show how well the evaluators agree, a score is taken to be good to a point.
// That guess counts for as much as two scores that check one another.
const assumed_noise = 1.0
const assumed_weight = 2.0

pub type Rating {
  pub readonly value: F64,
  // The circle whose scale it's on, where 0 is the main one.
  pub readonly circle: Int,
  looks: Int,
  lean_error: List<F64>,
}

pub type Ratings {
  // The circles that have scored anyone. The main one, which saw the most children, is first.
  pub readonly circles: List<Circle>,
  // These are in the order of the tryout's players.
  pub readonly by_child: List<Rating?>,
  // How far a single corrected score typically is from the child's ability.
  pub readonly noise: F64,
}
  claim every rating in @by_child {
    if rating is some(known) { is_from(known, @circles) }
  }

pub spec fn is_from(rating: Rating, circles: [Circle]) -> Bool {
  circles.get(rating.circle) is some(circle) and rating.lean_error.size == circle.evaluators.size
}

pub fn Ratings.new(tryout: Tryout) -> Ratings {
  // A child with no scores has no rating, rather than a low one. Every other child has one.
  claim result.by_child.size == tryout.players.size
  claim every child, player in tryout.players {
    (result.by_child[child] is none) == player.scores.is_empty()
  }

  // Each child is rated in one circle, which has all of their evaluators and is joined by a chain.
  claim every circle in result.circles { links.is_chained(tryout.players, circle.evaluators) }
  claim every child, player in tryout.players {
    if result.by_child[child] is some(rating) {
      every id, _ in player.scores { result.circles[rating.circle].evaluators.has(id) }
    }
  }

  claim every child, player in tryout.players {
    if result.by_child[child] is some(rating) {
      is_corrected_average(rating, player, result.circles)
    }
  }

  var circles = links.circles(tryout).map(evaluators => Circle(tryout.players, evaluators))
  prove covers_scores(circles, tryout.players)
  circles.retain(circle => circle.children > 0)
  circles.sort_by(circle => -circle.children)

  prove covers_scores(circles, tryout.players)
  prove every circle in circles {
    every player in tryout.players { links.has_all_or_none(circle.evaluators, player) }
  }

  by_child = tryout.players.map(player => rate(player, circles))
  Ratings { noise: measure_noise(tryout.players, by_child, circles), circles, by_child }
}

// A rating comes from just the scores that were given, and the leans of those who gave them.
pub spec fn is_corrected_average(rating: Rating, player: Player, circles: [Circle]) -> Bool {
  opaque

  player.average() is some(average)
    and circles.get(rating.circle) is some(circle)
    and identical(rating.value, (average - circle.lean_of(player.scores.keys())).round_to(9))
}

// Whoever gave a score is in a circle that's kept.
spec fn covers_scores(circles: [Circle], players: [Player]) -> Bool {
  every player in players {
    every id, _ in player.scores {
      circles.any(circle => circle.children > 0 and circle.evaluators.has(id))
    }
  }
}

fn rate(player: Player, circles: [Circle]) -> Rating? {
  proved require every circle in circles { links.has_all_or_none(circle.evaluators, player) }
  proved require every id, _ in player.scores { circles.any(circle => circle.evaluators.has(id)) }
  claim (result is none) == player.scores.is_empty()
  claim if result is some(rating) { is_from(rating, circles) }
  claim if result is some(rating) {
    every id, _ in player.scores { circles[rating.circle].evaluators.has(id) }
  }

  claim if result is some(rating) { is_corrected_average(rating, player, circles) }

  average = try player.average()
  seen_by = player.scores.keys()
  at = circles.find_where(circle => circle.evaluators.has(seen_by[0]))
    else panic("every evaluator is in a circle")

  // Rounding keeps a tie from being broken by an error in the last digit.
  value = (average - circles[at].lean_of(seen_by)).round_to(9)
  Rating { value, circle: at, looks: seen_by.size, lean_error: circles[at].lean_error(seen_by) }
}

fn measure_noise(players: [Player], ratings: [Rating?], circles: [Circle]) -> F64 {
  proved require ratings.size == players.size
  proved require every rating in ratings {
    if rating is some(known) { is_from(known, circles) }
  }

  var squares = 0.0

  // These are the scores that are left over once the ratings and leans have been fitted.
  var spare_scores = -circles.sum(circle => F64(circle.evaluators.size - 1))
  for child, player in players {
    rating = ratings[child] else continue
    spare_scores += F64(player.scores.size - 1)
    for id, score in player.scores {
      squares += (points(score) - circles[rating.circle].lean_of([id]) - rating.value).powi(2)
    }
  }

  ((squares + assumed_weight * assumed_noise.powi(2)) / (spare_scores + assumed_weight)).sqrt()
}

// A lean is measured against the average of the evaluator's own circle.
pub data Lean { value: F64, margin: F64 }

// It's none for an evaluator who shares no child with anyone.
pub fn Ratings.lean(self, evaluator: Int) -> Lean? {
  circle = try @circles.first_where(circle => circle.evaluators.has(evaluator))
  if circle.evaluators.size == 1 { return none }
  margin = @noise * squared_length(circle.lean_error([evaluator])).sqrt()
  Lean { value: circle.lean_of([evaluator]), margin }
}

// The rating's standard error, which allows for the leans being estimates too.
pub fn Ratings.margin(self, rating: Rating) -> F64 {
  @noise * (1.0 / F64(rating.looks) + squared_length(rating.lean_error)).sqrt()
}

// The chance that the second child is really the stronger. It's none if no chain of shared children
// links their evaluators.
pub fn Ratings.chance_of_upset(self, first: Rating, second: Rating) -> F64? {
  claim (result is none) == (first.circle != second.circle)

  if first.circle != second.circle { return none }
  var variance = 1.0 / F64(first.looks) + 1.0 / F64(second.looks)
  for i, error in first.lean_error { variance += (error - second.lean_error[i]).powi(2) }

  0.5 * ((first.value - second.value) / (@noise * (2.0 * variance).sqrt())).erfc()
}
