import ./helpers { Mark, grid_of, tryout_of }
import ./tryout { Score }

fn values(ratings: Ratings) -> List<Text> {
  ratings.by_child.map(rating => rating?.value.to_fixed(2) else "none")
}

fn leans(ratings: Ratings, count: Int) -> List<Text> {
  List.filled_by(count, at => ratings.lean(at + 1)?.value.to_fixed(2) else "none")
}

test "a strict evaluator's 6 beats a generous one's 7" {
  ratings = Ratings(tryout_of([[8.0, 6.0], [7.0, none], [none, 6.0], [none, none]]))
  expect leans(ratings, 2) == ["1.00", "-1.00"]
  expect values(ratings) == ["7.00", "6.00", "7.00", "none"]
}

test "an evaluator who saw the strong children isn't taken for generous" {
  ratings = Ratings(tryout_of([[9.0, none], [9.5, none], [5.0, 5.0], [none, 2.0]]))
  expect values(ratings) == ["9.00", "9.50", "5.00", "2.00"]
}

test "a correction travels along a chain" {
  ratings = Ratings(tryout_of([[8.0, 7.0, none], [none, 6.0, 4.0], [none, none, 5.0]]))
  expect leans(ratings, 3) == ["1.33", "0.33", "-1.67"]
  expect values(ratings) == ["6.67", "5.67", "6.67"]
}

test "evaluators whom no chain links aren't compared" {
  ratings = Ratings(tryout_of([[9.0, none, none], [none, 4.0, 2.0], [none, 5.0, none]]))
  expect leans(ratings, 3) == ["none", "1.00", "-1.00"]
  expect values(ratings) == ["9.00", "3.00", "4.00"]
  expect ratings.by_child.map(rating => rating?.circle else -1) == [1, 0, 0]
}

// The two gaps between A and B are 1 and 3, so each score is 0.5 from its fit, and one is spare.
// The noise is then sqrt((4 × 0.25 + 2) / 3) = 1, and each lean's variance is 1/4.
test "margins allow for the noise, the number of looks and the doubt about the leans" {
  ratings = Ratings(tryout_of([[7.0, 6.0], [7.0, 4.0], [6.0, none], [none, 3.0], [5.0, none]]))
  rated = ratings.by_child.filter_map(rating => rating)
  expect ratings.noise.is_near(1.0, 1e-9)
  expect ratings.lean(1)?.margin.to_fixed(3) == "0.500"
  expect rated.map(rating => ratings.margin(rating).to_fixed(3))[..3] == ["0.707", "0.707", "1.118"]

  // Each gap is a point. Its variance is 1, then 3 across evaluators, and 2 for the same evaluator.
  expect ratings.chance_of_upset(rated[0], rated[1])?.to_fixed(3) == "0.159"
  expect ratings.chance_of_upset(rated[2], rated[3])?.to_fixed(3) == "0.282"
  expect ratings.chance_of_upset(rated[2], rated[4])?.to_fixed(3) == "0.240"
}

// These conditions define the least-squares fit, however it's found.
test "no evaluator marks high or low once they're corrected" (marks: List<Mark>) {
  tryout = tryout_of(grid_of(marks))
  ratings = Ratings(tryout)
  for evaluator in tryout.evaluators {
    lean = ratings.lean(evaluator.id)?.value else 0.0
    var left_over = 0.0
    for child, player in tryout.players {
      score = player.scores.get(evaluator.id) else continue
      left_over += points(score) - lean - (ratings.by_child[child]?.value else panic("it's scored"))
    }

    expect left_over.is_near(0.0, 1e-6)
  }

  for circle in ratings.circles { expect circle.lean_of(circle.evaluators).is_near(0.0, 1e-6) }
}

test "no child gains on another when an evaluator marks everyone higher" (marks: List<Mark>) {
  usual = marks.filter(mark => mark.score <= 8.0)
  raised = usual.map(mark => {
    Mark { ..mark, score: if mark.evaluator == 0 { mark.score + 2.0 } else { mark.score } }
  })

  before = Ratings(tryout_of(grid_of(usual))).by_child.filter_map(rating => rating)
  after = Ratings(tryout_of(grid_of(raised))).by_child.filter_map(rating => rating)
  for i in 0..before.size {
    for j in 0..i {
      if before[i].circle != before[j].circle { continue }
      expect (after[i].value - after[j].value).is_near(before[i].value - before[j].value, 1e-6)
    }
  }
}

test "one circle's scores never change a rating in another" (marks: List<Mark>, score: Score) {
  grid = grid_of(marks)
  stranger: List<Score?> = List<Score?>.filled(6, none) + [some(score), 1.0]
  expect values(Ratings(tryout_of(grid + [stranger])))[..10] == values(Ratings(tryout_of(grid)))
}

// The proofs leave out a fit that gives no number, and a long thin chain strains it the most.
test "a chain of 150 evaluators, who each mark 9 above the next, is fitted" {
  grid = List.filled_by(149, child => List<Score?>.filled(child, none) + [some(10.0), 1.0])
  ratings = Ratings(tryout_of(grid))
  for child, rating in ratings.by_child {
    expect rating?.value.is_near(10.0 - 9.0 * (74.5 - F64(child)), 1e-6) == true
  }
}
