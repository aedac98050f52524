// Each skill has a weight, and a mark for each of its days.
fn score_of(rows: [(Weight, List<Score>)]) -> Score? {
  var marks: Marks = Map(), skills = List<Skill>()
  for id, (weight, given) in rows {
    skills.push(Skill { id, name: "Skill {id}", weight })
    for day, mark in given { marks[Slot { skill: id, day }] = mark }
  }

  one_score(marks, skills)
}

test "a skill that's marked on two days counts no more than the others" {
  expect score_of([(1, [9.0, 7.0]), (1, [6.0]), (1, [6.0])]) == 6.7
  expect score_of([(3, [9.0, 7.0]), (1, [6.0]), (1, [6.0])]) == 7.2
}

test "a skill that isn't marked doesn't count, whatever its weight" {
  expect score_of([(5, []), (1, [4.0])]) == 4.0
  expect score_of([(5, []), (1, [])]) is none
}

test "the score is rounded once, and a half goes up" {
  expect score_of([(1, [7.0, 7.1]), (1, [7.0])]) == 7.0
  expect score_of([(1, [7.0, 7.1])]) == 7.1

  // These thirds add up to exactly 14.1.
  expect score_of([(1, [7.0, 7.0, 7.1]), (1, [7.0, 7.1, 7.1])]) == 7.1
}

// No i128 holds a common multiple of these numbers of days.
test "a hundred skills, each with another number of days, are still averaged exactly" {
  var rows = List.filled_by(100, at => {
    (Weight(1), List<Score>.filled(at + 1, if at % 2 == 0 { 7.0 } else { 7.1 }))
  })

  expect score_of(rows) == 7.1
  rows[99].1[0] = 7.0
  expect score_of(rows) == 7.0
}

type Days = List<Score> where it.size <= 6

// In sixtieths of a tenth, the average of up to six marks is a whole number.
test "the score is the tenth that's nearest to the weighted average" (rows: List<(Weight, Days)>) {
  marked = rows.filter(((_, given)) => not given.is_empty())
  weights = marked.sum(((weight, _)) => Int(weight))
  total = marked.sum(((weight, given)) => weight * given.sum(mark => mark.units * 60) / given.size)
  match score_of(rows.map(((weight, given)) => (weight, given[..].list()))) {
    none => expect marked.is_empty()
    some(score) => expect -30 * weights <= total - score.units * 60 * weights < 30 * weights
  }
}
