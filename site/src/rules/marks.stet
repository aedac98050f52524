// An evaluator may mark a child for several skills, on several days. Those count as one score.
import big { Nat }
import json { Json }
import ./tryout { Score, Tenths }

pub type Weight = Int where 1 <= it <= 5, "Weights run from 1 to 5."

pub data Skill { key id: Int, name: Text, weight: Weight = 1 }

pub const overall = Skill { id: 0, name: "Overall" }

// What a mark is for. `skill` is an id, and `day` is a position in the tryout's days.
pub data Slot { skill: Int, day: Size? = none }

// A score that's given with no skill or day is the mark for this.
pub const plain_slot = Slot { skill: overall.id }

// One evaluator's marks for one child.
pub type Marks = Map<Slot, Score>

pub Skill is Json
pub Slot is Json

// Averages each skill over its days, and then takes the weighted average of those that are marked.
pub fn one_score(marks: Marks, skills: [Skill]) -> Score? {
  // No marks means no score.
  claim (result is none) == every slot, _ in marks { not has_skill(skills, slot.skill) }

  // It's between the lowest mark and the highest, so a missing skill can't count as zero.
  claim if result is some(score) {
    marks.any((_, mark) => mark <= score) and marks.any((_, mark) => mark >= score)
  }

  // The weighted sum is exactly `total / divisor` tenths, so that only the answer is rounded. The
  // divisor is the product of the skills' numbers of days, which can outgrow an Int.
  var total = nat(0), divisor = nat(1), weights = 0
  for skill in skills {
    given = marks_for(marks, skill.id)
    if given.is_empty() { continue }
    days = nat(given.size)
    total = total.mul(days).add(divisor.mul(nat(skill.weight * given.sum(mark => mark.units))))
    divisor = divisor.mul(days)
    weights += skill.weight
  }

  if weights == 0 { return none }
  round_half_up(total, divisor.mul(nat(weights)))
}

pub fn has_skill(skills: [Skill], id: Int) -> Bool { skills.any(skill => skill.id == id) }

// The plain average of a skill's marks, whoever gave them and on whatever day.
pub fn skill_average(by_evaluator: [Marks], skill_id: Int) -> Score? {
  given = by_evaluator.flat_map(marks => marks_for(marks, skill_id))
  if given.is_empty() { return none }
  round_half_up(nat(given.sum(mark => mark.units)), nat(given.size))
}

// The days that have a mark, in the tryout's order. None comes first.
pub fn days_of(marks: Marks) -> List<Size?> {
  var days = List<Size?>()
  for slot, _ in marks { days.push_unique(slot.day) }

  days.sorted_by(day => day else -1)
}

// There's one for each day.
fn marks_for(marks: Marks, skill_id: Int) -> List<Score> {
  marks.filter_map((slot, mark) => if slot.skill == skill_id { mark } else { none })
}

fn round_half_up(tenths: Nat, divisor: Nat) -> Score {
  rounded = tenths.add(tenths).add(divisor).div_rem(divisor.add(divisor))?.quotient.to_u64()
  Tenths.units(Int(rounded else panic("an average of marks is on their scale")))
}

fn nat(number: Int) -> Nat { Nat.from_u64(u64(number)) }
