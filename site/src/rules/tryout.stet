// Everything that people enter: the children, the evaluators, their marks and the teams. Ratings
// and placements are always worked out from this, and are never stored.
import json { Json }
import ./marks { Marks, Skill, Slot, has_skill, one_score, overall, plain_slot }
import ./names { are_same, find_name }

part proofs/tryout

pub type Tenths = Decimal(1)

// The scale starts at 1, so a zero can't be stored in place of a score that's missing.
pub type Score = Tenths where 1.0 <= it <= 10.0, "Scores run from 1 to 10."
pub type Age = Int where 3 <= it <= 19, "Ages run from 3 to 19."
pub type Bib = Int where 0 <= it <= 9999, "Bib numbers run from 0 to 9999."
pub type RosterSize = Int where 1 <= it <= 99, "A roster has from 1 to 99 places."
pub type KeeperCount = Int where 0 <= it <= 9, "A team can ask for up to 9 goalkeepers."

// A coach's decision about a child, which the proposal works around.
pub type Pin = team(id: Int) | not_placed

pub data Child { name: Text, age: Age, bib: Bib? = none, is_keeper: Bool = false }

// Two children can have the same name, as long as their bibs tell them apart.
pub fn could_be_confused(first: Child, second: Child) -> Bool {
  if first.bib is not none and second.bib is not none { return first.bib == second.bib }
  are_same(first.name, second.name)
}

pub data Player {
  key id: Int,
  child: Child,
  // The keys are evaluators' ids. One who didn't see the child has no entry.
  scores: Map<Int, Score> = Map(),
  // The marks that each score is worked out from. A score with no entry here is itself the only
  // mark, for Overall with no day.
  breakdowns: Map<Int, Marks> = Map(),
  pin: Pin? = none,
  // Second-look scores that are typed but don't count yet, by evaluator. They're saved together,
  // since each one can change the list while someone is still copying from the slips.
  drafts: Map<Int, Score> = Map(),
  // The id of the evaluator whose printed slip has this child on it, until that pairing ends.
  printed_for: Int? = none,
  // The id of this child's partner, such as a sibling, who's to be on the same team.
  goes_with: Int? = none,
}

pub data Evaluator { key id: Int, name: Text, is_available: Bool = true }

pub data Limits { size: RosterSize, max_age: Age? = none, keepers: KeeperCount = 1 }
pub data Team { key id: Int, name: Text, limits: Limits }

// A placement is too close to call if the chance that it's wrong is at least this.
pub table Caution | label: Str | chance: F64 {
  relaxed         | "2 in 5"   | 0.4
  usual           | "1 in 3"   | 1.0 / 3.0
  careful         | "1 in 4"   | 0.25
}

pub type Tryout {
  // This tells it from the tryouts that were open before it, whose children may have the same ids.
  pub readonly id: Int = 0,
  pub title: Text,
  pub is_sample: Bool = false,
  pub caution: Caution = :usual,
  pub readonly players: List<Player> = [],
  pub readonly evaluators: List<Evaluator> = [],
  // The most competitive team comes first.
  pub readonly teams: List<Team> = [],
  pub readonly skills: List<Skill> = [overall],
  // The days that have been named, in that order.
  pub readonly days: List<Text> = [],
  next_id: Int = 1,
}
  // No child, evaluator or team is listed twice.
  claim are_distinct(@players.map(player => player.id), @next_id)
  claim are_distinct(@evaluators.map(evaluator => evaluator.id), @next_id)
  claim are_distinct(@teams.map(team => team.id), @next_id)
  // Every score was given by one of the evaluators.
  // allow(slow-guard): A child has only a few scores, and a tryout has a few dozen evaluators.
  claim every player in @players {
    every id, _ in player.scores { @evaluators.any(evaluator => evaluator.id == id) }
  }
  // allow(slow-guard): The same goes for drafts.
  claim every player in @players {
    every id, _ in player.drafts { @evaluators.any(evaluator => evaluator.id == id) }
  }
  // A printed pairing is with an evaluator who's available, and hasn't scored the child.
  // allow(slow-guard): The same goes for these.
  claim every player in @players {
    if player.printed_for is some(id) { is_fresh(@evaluators, player, id) }
  }
  // No skill is listed twice, and Overall is always the first.
  claim are_distinct(@skills.map(skill => skill.id), @next_id)
  claim @skills.first() is some(first) and first.id == overall.id and first.name == overall.name
  // Each score is what its marks come to, by the weights as they now are.
  // allow(slow-guard): An evaluator has a few marks for a child.
  claim every player in @players { follows_marks(player, @skills) }
  // allow(slow-guard): The same goes for their days.
  claim every player in @players { has_known_days(player, @days.size) }
  // If Bo goes with Ed, then Ed is another of the children, and goes with Bo.
  // allow(slow-guard): A tryout has a few hundred children.
  claim every player in @players {
    if player.goes_with is some(id) {
      id != player.id and @players.any(other => other.id == id and other.goes_with == player.id)
    }
  }

fn follows_marks(player: Player, skills: [Skill]) -> Bool {
  every id, given in player.breakdowns {
    player.scores.has(id)
      and player.scores.get(id) == one_score(given, skills)
      and not player.drafts.has(id)
      and every slot, _ in given { has_skill(skills, slot.skill) }
  }
}

fn has_known_days(player: Player, days: Int) -> Bool {
  every _, given in player.breakdowns {
    every slot, _ in given { is_known_day(slot, days) }
  }
}

fn is_known_day(slot: Slot, days: Int) -> Bool { not (slot.day is some(day) and day >= days) }

fn is_fresh(evaluators: [Evaluator], player: Player, id: Int) -> Bool {
  not player.scores.has(id)
    and evaluators.any(evaluator => evaluator.id == id and evaluator.is_available)
}

// Each printed pairing is still there, unless its score has come in, or its evaluator is
// unavailable or has gone.
spec fn keeps_printed(before: Tryout, after: Tryout) -> Bool {
  before.players.size <= after.players.size and every at, player in before.players {
    if player.printed_for is some(id) {
      after.players[at].printed_for == id
        or after.players[at].scores.has(id)
        or every evaluator in after.evaluators { evaluator.id != id or not evaluator.is_available }
    }
  }
}

fn are_distinct(ids: [Int], next_id: Int) -> Bool {
  every i in 0..ids.size { ids[i] < next_id and not ids[..i].has(ids[i]) }
}

pub Tryout is Json
pub Player is Json
pub Child is Json
pub Pin is Json
pub Evaluator is Json
pub Team is Json
pub Limits is Json
pub Caution is Json

pub fn Tryout.new(title: Str) -> Tryout { Tryout { title } }

// A tryout that's to replace another gets an id that no earlier one had, even if it's a copy of the
// same one. That's how a form in another tab can tell that its child or team isn't the one here.
pub fn Tryout.take_new_id(edit self, replaced: Tryout) {
  @retire_ids_of(replaced)
  @id = @next_id
  @next_id += 1
}

// None of the other's ids will be given out again, since a form may still be open for one.
pub fn Tryout.retire_ids_of(edit self, other: Tryout) { @next_id = max(@next_id, other.next_id) }

// They hold the same, though they may not be one tryout.
pub fn Tryout.is_like(self, other: Tryout) -> Bool {
  next_id = max(@next_id, other.next_id)
  Tryout { ..self, id: other.id, next_id } == Tryout { ..other, next_id }
}

pub fn Tryout.player(self, id: Int) -> read Player? {
  @players.first_where(player => player.id == id)
}

pub fn Tryout.evaluator(self, id: Int) -> read Evaluator? {
  @evaluators.first_where(evaluator => evaluator.id == id)
}

pub fn Tryout.team(self, id: Int) -> read Team? { @teams.first_where(team => team.id == id) }

pub fn Tryout.skill(self, id: Int) -> read Skill? { @skills.first_where(skill => skill.id == id) }

pub fn Tryout.day_name(self, day: Size?) -> Text? { @days.get(try day) }

pub fn Tryout.seen_count(self, evaluator_id: Int) -> Int {
  @players.count(player => player.scores.has(evaluator_id))
}

// The methods that take an id do nothing if it has gone, since another tab may have removed it.

pub fn Tryout.add_player(edit self, child: Child) -> ignorable Int {
  @players.push(Player { id: @next_id, child })
  @next_id += 1
  @next_id - 1
}

pub fn Tryout.describe_player(edit self, id: Int, child: Child) {
  claim keeps_printed(old self, self)

  at = @players.find_where(player => player.id == id) else return
  @players[at].child = child
}

pub fn Tryout.remove_player(edit self, id: Int) {
  @end_pair(id)
  at = @players.find_where(player => player.id == id) else return
  @players.remove(at)
}

// Nobody can be taken from another pair.
pub fn Player.can_go_with(self, id: Int) -> Bool {
  @id != id and (@goes_with is none or @goes_with == id)
}

// A new pair takes the place of the child's old one. Nothing changes if the partner isn't free.
pub fn Tryout.pair(edit self, id: Int, partner_id: Int) {
  spec is_made = id != partner_id
    and (old @players).any(player => player.id == id)
    and (old @players).any(other => other.id == partner_id and (other.goes_with else id) == id)

  // No pin changes, and nor does anyone else's pair.
  claim identical(self, Tryout { ..old self, players: @players })
  claim if not is_made { identical(self, old self) }
  claim @players.size == old @players.size and every at, player in old @players {
    if is_made {
      identical(
        @players[at],
        if player.id == id {
          Player { ..player, goes_with: partner_id }
        } else if player.id == partner_id {
          Player { ..player, goes_with: id }
        } else {
          without_pair(player, id)
        },
      )
    }
  }

  at = @players.find_where(player => player.id == id) else return
  partner_at = @players.find_where(player => player.id == partner_id) else return
  if not @players[partner_at].can_go_with(id) { return }
  @end_pair(id)
  @players[at].goes_with = partner_id
  @players[partner_at].goes_with = id
}

pub fn Tryout.end_pair(edit self, id: Int) {
  claim identical(self, Tryout { ..old self, players: @players })
  claim @players.size == old @players.size
    and every at, player in old @players { identical(@players[at], without_pair(player, id)) }

  for edit player in @players {
    if player.is_or_goes_with(id) { player.goes_with = none }
  }
}

spec fn without_pair(player: Player, id: Int) -> Player {
  if player.id == id or player.goes_with == id {
    Player { ..player, goes_with: none }
  } else {
    player
  }
}

pub fn Player.is_or_goes_with(self, id: Int) -> Bool { @id == id or @goes_with == id }

// Pins or unpins a child, along with their partner.
pub fn Tryout.set_pin(edit self, id: Int, pin: Pin?) {
  claim identical(self, Tryout { ..old self, players: @players })
    and @players.size == old @players.size
  claim every at, player in old @players {
    is_set = player.id == id or player.goes_with == id
    identical(@players[at], if is_set { Player { ..player, pin } } else { player })
  }

  for edit player in @players {
    if player.is_or_goes_with(id) { player.pin = pin }
  }
}

// Takes out a pin that can't be followed. Their partner's may still fit, so it stays.
pub fn Tryout.drop_pin(edit self, id: Int) {
  claim identical(self, Tryout { ..old self, players: @players })
    and @players.size == old @players.size
  claim every at, player in old @players {
    identical(@players[at], if player.id == id { Player { ..player, pin: none } } else { player })
  }

  at = @players.find_where(player => player.id == id) else return
  @players[at].pin = none
}

pub fn Tryout.set_score(edit self, player_id: Int, evaluator_id: Int, score: Score?) {
  claim keeps_printed(old self, self)

  @set_mark(player_id, evaluator_id, plain_slot, score)
}

// A mark of none takes back the one that was there. Any other also takes the place of a draft.
pub fn Tryout.set_mark(edit self, player_id: Int, evaluator_id: Int, slot: Slot, mark: Score?) {
  spec is_known = (old @evaluators).any(evaluator => evaluator.id == evaluator_id)
    and has_skill(old @skills, slot.skill)
    and is_known_day(slot, old @days.size)

  // That mark is set, and no mark is lost to one for another day or skill.
  claim @players.size == old @players.size and every at, player in old @players {
    every id: Int {
      every other: Slot {
        is_set = is_known and player.id == player_id and id == evaluator_id and other == slot
        @players[at].mark(id, other) == if is_set { mark } else { player.mark(id, other) }
      }
    }
  }

  // Any mark means that the evaluator has seen the child.
  claim every player in @players {
    if is_known and player.id == player_id and mark is not none {
      player.scores.has(evaluator_id)
        and not player.drafts.has(evaluator_id)
        and player.printed_for != evaluator_id
    }
  }

  claim keeps_printed(old self, self)

  at = @players.find_where(player => player.id == player_id) else return
  if @evaluator(evaluator_id) is none { return }
  if not has_skill(@skills, slot.skill) or not is_known_day(slot, @days.size) { return }
  @players[at].set_mark(evaluator_id, slot, mark, @skills)
}

fn Player.set_mark(edit self, evaluator_id: Int, slot: Slot, mark: Score?, skills: [Skill]) {
  proved require follows_marks(self, skills)
    and has_skill(skills, overall.id)
    and has_skill(skills, slot.skill)
  claim follows_marks(self, skills)
  claim every days: Size {
    if has_known_days(old self, days) and is_known_day(slot, days) { has_known_days(self, days) }
  }

  claim every id: Int {
    every other: Slot {
      @mark(id, other)
        == if id == evaluator_id and other == slot { mark } else { (old self).mark(id, other) }
    }
  }

  var given = @marks_from(evaluator_id)
  if mark is some(number) {
    given[slot] = number
    @drafts.swap_remove(evaluator_id)
    @end_printed(evaluator_id)
  } else {
    given.swap_remove(slot)
  }

  @set_marks(evaluator_id, given, skills)
}

fn Player.set_marks(edit self, evaluator_id: Int, take given: Marks, skills: [Skill]) {
  proved require every slot, _ in given { has_skill(skills, slot.skill) }
  claim has_marks(self, evaluator_id, old given, skills)
  claim every other: Int {
    other == evaluator_id or has_same_marks(old self, self, other)
  }

  claim identical(self, Player { ..old self, scores: @scores, breakdowns: @breakdowns })

  if given.any((slot, _) => slot != plain_slot) {
    @scores[evaluator_id] = one_score(given, skills) else panic("each mark is for a skill")
    @breakdowns[evaluator_id] = given
    return
  }

  @breakdowns.swap_remove(evaluator_id)
  if given.get(plain_slot) is some(score) {
    @scores[evaluator_id] = score
  } else {
    @scores.swap_remove(evaluator_id)
  }
}

pub fn Player.mark(self, evaluator_id: Int, slot: Slot) -> Score? {
  if @breakdowns.get(evaluator_id) is some(given) { return given.get(slot) }
  if slot == plain_slot { @scores.get(evaluator_id) } else { none }
}

pub fn Player.marks_from(self, evaluator_id: Int) -> Marks {
  claim every slot: Slot { result.get(slot) == @mark(evaluator_id, slot) }

  if @breakdowns.get(evaluator_id) is some(given) { return given }
  var given: Marks = Map()
  if @scores.get(evaluator_id) is some(score) { given[plain_slot] = score }
  given
}

// In every tryout, an evaluator's marks for a child count as one score, which is between the lowest
// of them and the highest. No marks means no score.
pub proof fn marks_count_as_one_score(tryout: Tryout, child: Size, evaluator_id: Int) {
  require child < tryout.players.size

  spec player = tryout.players[child]
  spec given = player.marks_from(evaluator_id)
  claim match player.scores.get(evaluator_id) {
    none => given.is_empty()
    some(score) => given.any((_, mark) => mark <= score) and given.any((_, mark) => mark >= score)
  }
}

// Returns the day's position, and adds it if it's new.
pub fn Tryout.enter_day(edit self, name: Str) -> Size { find_name(@days, name) else @add_day(name) }

pub fn Tryout.add_day(edit self, name: Str) -> Size {
  @days.push(name)
  @days.size - 1
}

// Marks that have come in from another tab end a draft, even as it's being typed.
pub fn Tryout.set_draft(edit self, player_id: Int, evaluator_id: Int, score: Score?) {
  claim keeps_printed(old self, self)

  at = @players.find_where(player => player.id == player_id) else return
  if @evaluator(evaluator_id) is none or @players[at].breakdowns.has(evaluator_id) { return }
  if score is some(given) {
    @players[at].drafts[evaluator_id] = given
  } else {
    @players[at].drafts.swap_remove(evaluator_id)
  }
}

pub fn Tryout.draft_count(self) -> Int { @players.sum(player => player.drafts.size) }

pub fn Tryout.save_drafts(edit self) {
  // Every draft becomes a score, and no other score changes.
  claim @players.size == old @players.size and every at, player in old @players {
    @players[at].drafts.is_empty() and every id: Int {
      @players[at].scores.get(id)
        == if player.drafts.has(id) { player.drafts.get(id) } else { player.scores.get(id) }
    }
  }

  claim keeps_printed(old self, self)

  for edit player in @players { player.save_drafts() }
}

fn Player.save_drafts(edit self) {
  claim every id, _ in @scores { (old @scores).has(id) or (old @drafts).has(id) }

  for id, score in @drafts { @scores[id] = score }

  if @printed_for is some(id) and @drafts.has(id) { @printed_for = none }
  @drafts.clear()
}

// A child who's already on a printed slip stays on that one.
pub fn Tryout.mark_printed(edit self, player_id: Int, evaluator_id: Int) {
  claim @players.size == old @players.size and every at, player in old @players {
    is_marked = player.id == player_id
      and player.printed_for is none
      and is_fresh(@evaluators, player, evaluator_id)
    identical(
      @players[at],
      if is_marked { Player { ..player, printed_for: evaluator_id } } else { player },
    )
  }

  at = @players.find_where(player => player.id == player_id) else return
  if @players[at].printed_for is none and is_fresh(@evaluators, @players[at], evaluator_id) {
    @players[at].printed_for = evaluator_id
  }
}

pub fn Tryout.has_printed(self) -> Bool { @players.any(player => player.printed_for is not none) }

pub fn Tryout.start_new_list(edit self) {
  claim @players.size == old @players.size and every at, player in old @players {
    identical(@players[at], Player { ..player, printed_for: none })
  }

  for edit player in @players { player.printed_for = none }
}

fn Player.end_printed(edit self, evaluator_id: Int) {
  if @printed_for == evaluator_id { @printed_for = none }
}

pub fn Tryout.add_evaluator(edit self, name: Str) -> ignorable Int {
  @evaluators.push(Evaluator { id: @next_id, name })
  @next_id += 1
  @next_id - 1
}

pub fn Tryout.update_evaluator(edit self, evaluator: Evaluator) {
  claim keeps_printed(old self, self)

  at = @evaluators.find_where(other => other.id == evaluator.id) else return
  @evaluators[at] = evaluator
  if evaluator.is_available { return }
  for edit player in @players { player.end_printed(evaluator.id) }
}

// Their scores go with them.
pub fn Tryout.remove_evaluator(edit self, id: Int) {
  claim keeps_printed(old self, self)

  at = @evaluators.find_where(evaluator => evaluator.id == id) else return
  @evaluators.remove(at)
  for edit player in @players {
    player.scores.swap_remove(id)
    player.breakdowns.swap_remove(id)
    player.drafts.swap_remove(id)
    player.end_printed(id)
  }
}

pub fn Tryout.add_skill(edit self, name: Str) -> ignorable Int {
  claim keeps_marks(old self, self, lost: none) and keeps_printed(old self, self)

  proof marks_have_skills(@players, @skills)
  @skills.push(Skill { id: @next_id, name })
  @next_id += 1
  rescore(edit @players, @skills)
  @next_id - 1
}

// Overall keeps its name.
pub fn Tryout.update_skill(edit self, skill: Skill) {
  claim keeps_marks(old self, self, lost: none) and keeps_printed(old self, self)

  at = @skills.find_where(other => other.id == skill.id) else return
  proof marks_have_skills(@players, @skills)
  @skills[at].weight = skill.weight
  if skill.id != overall.id { @skills[at].name = skill.name }
  rescore(edit @players, @skills)
}

// Its marks go with it. Overall stays.
pub fn Tryout.remove_skill(edit self, id: Int) {
  claim keeps_marks(old self, self, lost: if id == overall.id { none } else { id })
  claim keeps_printed(old self, self)

  if id == overall.id { return }
  at = @skills.find_where(skill => skill.id == id) else return
  proof marks_have_skills(@players, @skills)
  @skills.remove(at)
  rescore(edit @players, @skills)
}

// Every mark is as it was, except that none is left for a skill that's lost.
spec fn keeps_marks(before: Tryout, after: Tryout, lost: Int?) -> Bool {
  before.players.size == after.players.size and every at, player in before.players {
    every id: Int {
      every slot: Slot {
        after.players[at].mark(id, slot)
          == if slot.skill == lost { none } else { player.mark(id, slot) }
      }
    }
  }
}

// Works out the scores again, from the marks for these skills.
fn rescore(edit players: List<Player>, skills: [Skill]) {
  proved require has_skill(skills, overall.id)
    and every player in players { has_scores_for_marks(player) }
  claim players.size == old players.size
    and every at, player in old players { is_rescored(player, players[at], skills) }

  for edit player in players { player.rescore(skills) }
}

fn Player.rescore(edit self, skills: [Skill]) {
  proved require has_skill(skills, overall.id) and has_scores_for_marks(self)
  claim is_rescored(old self, self, skills)

  earlier = copy @breakdowns
  for id, given in earlier {
    invariant identical(self, Player { ..old self, scores: @scores, breakdowns: @breakdowns })
    invariant every other: Int {
      if earlier.has(other) and not _rest.has(other) {
        has_marks(self, other, earlier[other], skills)
      } else {
        has_same_marks(old self, self, other)
      }
    }

    @set_marks(id, given.filter((slot, _) => has_skill(skills, slot.skill)), skills)
  }
}

// The new team is the least competitive.
pub fn Tryout.add_team(edit self, name: Str, limits: Limits) -> ignorable Int {
  @teams.push(Team { id: @next_id, name, limits })
  @next_id += 1
  @next_id - 1
}

// Adds teams that are called Team 1, Team 2 and so on, with no age limit.
pub fn Tryout.add_plain_teams(edit self, count: Int, size: RosterSize) {
  for number in 1..=count { @add_team("Team {number}", Limits { size }) }
}

pub fn Tryout.update_team(edit self, team: Team) {
  at = @teams.find_where(other => other.id == team.id) else return
  @teams[at] = team
}

pub fn Tryout.remove_team(edit self, id: Int) {
  at = @teams.find_where(team => team.id == id) else return
  @teams.remove(at)
}

// Trades a team's tier with that of the one above it.
pub fn Tryout.raise_team(edit self, id: Int) {
  at = @teams.find_where(team => team.id == id) else return
  if at > 0 { @teams.swap(at - 1, at) }
}

// The plain average of the scores that were given, before any correction.
pub fn Player.average(self) -> F64? {
  claim (result is none) == @scores.is_empty()

  // Nothing that's missing pulls it below the lowest score that was given.
  claim every lowest in 10..=100 {
    if result is some(average) and @scores.all((_, score) => score.units >= lowest) {
      average >= F64(lowest) / 10.0 - 1e-9
    }
  } by {
    if @scores.size > 0 and @scores.all((_, score) => score.units >= lowest) {
      sum_bounds(@scores.values(), score => score.units, lowest, 100)
    }
  }

  if @scores.is_empty() { return none }
  F64(@scores.values().sum(score => score.units)) / F64(10 * @scores.size)
}

pub fn points(score: Score) -> F64 { F64(score.units) / 10.0 }
