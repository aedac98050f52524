// An evaluator may mark a child for several skills, on several days. Those count as one score.
import big { Integer }
import json { Json }
import ./tryout { Score, Tenths }

pub type Weight = Int where 1 <= it <= 5, "Weights run from 1 to 5."

pub data Skill { key id: Int, name: Text, weight: Weight = 1 }

pub const overall = Skill { id: 0, name: "Overall" }

// What a mark is for. `skill` is an id, and `day` is a position in the tryout's days.
pub data Slot { skill: Int, day: Size? = none }

// A score that's given with no skill or day is the mark for this.
pub const plain_slot = Slot { skill: overall.id }

// One evaluator's marks for one child.
pub type Marks = Map<Slot, Score>

pub Skill is Json
pub Slot is Json

// Averages each skill over its days, and then takes the weighted average of those that are marked.
pub fn one_score(marks: Marks, skills: [Skill]) -> Score? {
  // No marks means no score.
  claim (result is none) == every slot, _ in marks { not has_skill(skills, slot.skill) }

  // It's between the lowest mark and the highest, so a missing skill can't count as zero.
  claim if result is some(score) {
    marks.any((_, mark) => mark <= score) and marks.any((_, mark) => mark >= score)
  }

  // The weighted sum is exactly `total / divisor` tenths, so that only the answer is rounded. The
  // divisor is the product of the skills' numbers of days, which can outgrow an Int.
  var total = Integer.from_int(0), divisor = Integer.from_int(1), weights = 0
  spec lowest = marks.values().map(mark => mark.units).min() else 10
  spec highest = marks.values().map(mark => mark.units).max() else 100
  prove every _, mark in marks { lowest <= mark.units <= highest }
  for done, skill in skills {
    invariant weights >= 0 and divisor.value() > 0
    invariant (weights == 0) == every slot, _ in marks { not has_skill(skills[..done], slot.skill) }
    invariant is_between(total.value(), divisor.value() * weights, lowest, highest)

    given = marks_for(marks, skill.id)
    if given.is_empty() { continue }
    sum = given.sum(mark => mark.units)
    proof sum_bounds(given, mark => mark.units, lowest, highest)
    proof stays_between(
      total.value(),
      divisor.value(),
      weights,
      sum,
      given.size,
      skill.weight,
      lowest,
      highest,
    )
    total = total.mul_int(given.size).add(divisor.mul_int(skill.weight * sum))
    divisor = divisor.mul_int(given.size)
    weights += skill.weight
  }

  if weights == 0 { return none }
  round_half_up(total, divisor.mul_int(weights))
}

spec fn is_between(total: Int, divisor: Int, lowest: Int, highest: Int) -> Bool {
  lowest * divisor <= total <= highest * divisor
}

// An average stays between two numbers when another that's between them is weighed in.
proof fn stays_between(
  total: Int,
  divisor: Int,
  weights: Int,
  sum: Int,
  days: Int,
  weight: Int,
  lowest: Int,
  highest: Int,
) {
  require divisor > 0 and days > 0 and weight > 0
  require is_between(total, divisor * weights, lowest, highest)
    and is_between(sum, days, lowest, highest)
  claim is_between(
    total * days + divisor * (weight * sum),
    divisor * days * (weights + weight),
    lowest,
    highest,
  )
}

pub fn has_skill(skills: [Skill], id: Int) -> Bool { skills.any(skill => skill.id == id) }

// The plain average of a skill's marks, whoever gave them and on whatever day.
pub fn skill_average(by_evaluator: [Marks], skill_id: Int) -> Score? {
  given = by_evaluator.flat_map(marks => marks_for(marks, skill_id))
  if given.is_empty() { return none }
  round_half_up(Integer.from_int(given.sum(mark => mark.units)), Integer.from_int(given.size))
}

// The days that have a mark, in the tryout's order. None comes first.
pub fn days_of(marks: Marks) -> List<Size?> {
  var days = List<Size?>()
  for slot, _ in marks { days.push_unique(slot.day) }

  days.sorted_by(day => day else -1)
}

// There's one for each day.
fn marks_for(marks: Marks, skill_id: Int) -> List<Score> {
  claim result.is_empty() == every slot, _ in marks { slot.skill != skill_id }
  claim every mark in result { marks.values().has(mark) }

  marks.filter_map((slot, mark) => if slot.skill == skill_id { mark } else { none })
}

// It uses long division since the other kind recurses, which a saved tryout's claims mustn't.
fn round_half_up(tenths: Integer, divisor: Integer) -> Score {
  proved require divisor.value() > 0 and is_between(tenths.value(), divisor.value(), 10, 100)
  claim every lowest in 10..=100 {
    every highest in 10..=100 {
      if is_between(tenths.value(), divisor.value(), lowest, highest) {
        lowest <= result.units <= highest
      }
    }
  }

  raised = tenths.mul_int(2).add(divisor)
  rounded = raised.magnitude.long_div_rem(divisor.mul_int(2).magnitude)?.quotient.to_u64()
  Tenths.units(Int(rounded else panic("an average of marks is on their scale")))
}
