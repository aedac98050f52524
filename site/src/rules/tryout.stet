// Everything that people enter: the children, the evaluators, their marks and the teams. Ratings
// and placements are always worked out from this, and are never stored.
//
// This file has the types, and what's true of every tryout. They're saved in browsers and in
// copies, so their JSON has to keep its form. The ways to change one are in tryout/, by subject. A
// method that takes an id does nothing if it has gone, since another tab may have removed it.
import json { Json }
import ./marks { Marks, Skill, Slot, has_skill, one_score, overall, plain_slot }
import ./names { are_same, find_name }

part tryout/children
part tryout/evaluators
part tryout/scores
part tryout/second_looks
part tryout/skills
part tryout/teams
part proofs/tryout

pub type Tenths = Decimal(1)

// The scale starts at 1, so a zero can't be stored in place of a score that's missing.
pub type Score = Tenths where 1.0 <= it <= 10.0, "Scores run from 1 to 10."
pub type Age = Int where 3 <= it <= 19, "Ages run from 3 to 19."
pub type Bib = Int where 0 <= it <= 9999, "Bib numbers run from 0 to 9999."
pub type RosterSize = Int where 1 <= it <= 99, "A roster has from 1 to 99 places."
pub type KeeperCount = Int where 0 <= it <= 9, "A team can ask for up to 9 goalkeepers."

// A coach's decision about a child, which the proposal works around.
pub type Pin = team(id: Int) | not_placed

pub data Child { name: Text, age: Age, bib: Bib? = none, is_keeper: Bool = false }

// Two children can have the same name, as long as their bibs tell them apart.
pub fn could_be_confused(first: Child, second: Child) -> Bool {
  if first.bib is not none and second.bib is not none { return first.bib == second.bib }
  are_same(first.name, second.name)
}

// Marks are kept in two shapes. The ratings need one number from each evaluator, and tryouts that
// were saved before there were skills and days have nothing else, so `scores` always has that. Only
// an evaluator who gave more than a plain score is in `breakdowns` too. Tryout's claims keep the
// two in step.
pub data Player {
  key id: Int,
  child: Child,
  // The keys are evaluators' ids. One who didn't see the child has no entry.
  scores: Map<Int, Score> = Map(),
  // The marks that each score is worked out from. A score with no entry here is itself the only
  // mark, for Overall with no day.
  breakdowns: Map<Int, Marks> = Map(),
  pin: Pin? = none,
  // Second-look scores that are typed but don't count yet, by evaluator. They're saved together,
  // since each one can change the list while someone is still copying from the slips.
  pending: Map<Int, Score> = Map(),
  // The id of the evaluator whose printed slip has this child on it, until that pairing ends.
  printed_for: Int? = none,
  // The id of this child's partner, such as a sibling, who's to be on the same team.
  goes_with: Int? = none,
}

pub data Evaluator { key id: Int, name: Text, is_available: Bool = true }

pub data Limits { size: RosterSize, max_age: Age? = none, keepers: KeeperCount = 1 }
pub data Team { key id: Int, name: Text, limits: Limits }

// A placement is too close to call if the chance that it's wrong is at least this.
pub table Caution | label: Str | chance: F64 {
  relaxed         | "2 in 5"   | 0.4
  usual           | "1 in 3"   | 1.0 / 3.0
  careful         | "1 in 4"   | 0.25
}

pub type Tryout {
  // This tells it from the tryouts that were open before it, whose children may have the same ids.
  pub readonly id: Int = 0,
  pub title: Text,
  pub is_sample: Bool = false,
  pub caution: Caution = :usual,
  pub readonly players: List<Player> = [],
  pub readonly evaluators: List<Evaluator> = [],
  // The most competitive team comes first.
  pub readonly teams: List<Team> = [],
  pub readonly skills: List<Skill> = [overall],
  // The days that have been named, in that order.
  pub readonly days: List<Text> = [],
  next_id: Int = 1,
}
  // No child, evaluator or team is listed twice.
  claim are_distinct(@players.map(player => player.id), @next_id)
  claim are_distinct(@evaluators.map(evaluator => evaluator.id), @next_id)
  claim are_distinct(@teams.map(team => team.id), @next_id)
  // Every score was given by one of the evaluators.
  // allow(slow-guard): A child has only a few scores, and a tryout has a few dozen evaluators.
  claim every player in @players {
    every id, _ in player.scores { @evaluators.any(evaluator => evaluator.id == id) }
  }
  // allow(slow-guard): The same goes for pending scores.
  claim every player in @players {
    every id, _ in player.pending { @evaluators.any(evaluator => evaluator.id == id) }
  }
  // A printed pairing is with an evaluator who's available, and hasn't scored the child.
  // allow(slow-guard): The same goes for these.
  claim every player in @players {
    if player.printed_for is some(id) { is_fresh(@evaluators, player, id) }
  }
  // No skill is listed twice, and Overall is always the first.
  claim are_distinct(@skills.map(skill => skill.id), @next_id)
  claim @skills.first() is some(first) and first.id == overall.id and first.name == overall.name
  // Each score is what its marks come to, by the weights as they now are.
  // allow(slow-guard): An evaluator has a few marks for a child.
  claim every player in @players { follows_marks(player, @skills) }
  // allow(slow-guard): The same goes for their days.
  claim every player in @players { has_known_days(player, @days.size) }
  // If Bo goes with Ed, then Ed is another of the children, and goes with Bo.
  // allow(slow-guard): A tryout has a few hundred children.
  claim every player in @players {
    if player.goes_with is some(id) {
      id != player.id and @players.any(other => other.id == id and other.goes_with == player.id)
    }
  }

fn follows_marks(player: Player, skills: [Skill]) -> Bool {
  every id, given in player.breakdowns {
    player.scores.has(id)
      and player.scores.get(id) == one_score(given, skills)
      and not player.pending.has(id)
      and every slot, _ in given { has_skill(skills, slot.skill) }
  }
}

fn has_known_days(player: Player, days: Int) -> Bool {
  every _, given in player.breakdowns {
    every slot, _ in given { is_known_day(slot, days) }
  }
}

fn is_known_day(slot: Slot, days: Int) -> Bool { not (slot.day is some(day) and day >= days) }

fn is_fresh(evaluators: [Evaluator], player: Player, id: Int) -> Bool {
  not player.scores.has(id)
    and evaluators.any(evaluator => evaluator.id == id and evaluator.is_available)
}

fn are_distinct(ids: [Int], next_id: Int) -> Bool {
  every i in 0..ids.size { ids[i] < next_id and not ids[..i].has(ids[i]) }
}

pub Tryout is Json

// Saved tryouts still call the pending scores by their old name.
pub Player is Json { pending as "drafts" }
pub Child is Json
pub Pin is Json
pub Evaluator is Json
pub Team is Json
pub Limits is Json
pub Caution is Json

pub fn Tryout.new(title: Str) -> Tryout { Tryout { title } }

// A tryout that's to replace another gets an id that no earlier one had, even if it's a copy of the
// same one. That's how a form in another tab can tell that its child or team isn't the one here.
pub fn Tryout.take_new_id(edit self, replaced: Tryout) {
  @retire_ids_of(replaced)
  @id = @next_id
  @next_id += 1
}

// None of the other's ids will be given out again, since a form may still be open for one.
pub fn Tryout.retire_ids_of(edit self, other: Tryout) { @next_id = max(@next_id, other.next_id) }

// They hold the same, though they may not be one tryout.
pub fn Tryout.is_like(self, other: Tryout) -> Bool {
  next_id = max(@next_id, other.next_id)
  Tryout { ..self, id: other.id, next_id } == Tryout { ..other, next_id }
}

pub fn Tryout.player(self, id: Int) -> read Player? {
  @players.first_where(player => player.id == id)
}

pub fn Tryout.evaluator(self, id: Int) -> read Evaluator? {
  @evaluators.first_where(evaluator => evaluator.id == id)
}

pub fn Tryout.team(self, id: Int) -> read Team? { @teams.first_where(team => team.id == id) }

pub fn Tryout.skill(self, id: Int) -> read Skill? { @skills.first_where(skill => skill.id == id) }

pub fn Tryout.day_name(self, day: Size?) -> Text? { @days.get(try day) }
