part of tryout

// Setting and reading marks, and the days that they're for. Go through `mark`, `marks_from` and
// `set_mark`, which hide the two shapes that a Player keeps them in.

pub fn Tryout.set_score(edit self, player_id: Int, evaluator_id: Int, score: Score?) {
  claim keeps_printed(old self, self)

  @set_mark(player_id, evaluator_id, plain_slot, score)
}

// A mark of none takes back the one that was there. Any other also takes the place of a pending
// score.
pub fn Tryout.set_mark(edit self, player_id: Int, evaluator_id: Int, slot: Slot, mark: Score?) {
  spec is_known = (old @evaluators).any(evaluator => evaluator.id == evaluator_id)
    and has_skill(old @skills, slot.skill)
    and is_known_day(slot, old @days.size)

  // That mark is set, and no mark is lost to one for another day or skill.
  claim @players.size == old @players.size and every at, player in old @players {
    every id: Int {
      every other: Slot {
        is_set = is_known and player.id == player_id and id == evaluator_id and other == slot
        @players[at].mark(id, other) == if is_set { mark } else { player.mark(id, other) }
      }
    }
  }

  // Any mark means that the evaluator has seen the child.
  claim every player in @players {
    if is_known and player.id == player_id and mark is not none {
      player.scores.has(evaluator_id)
        and not player.pending.has(evaluator_id)
        and player.printed_for != evaluator_id
    }
  }

  claim keeps_printed(old self, self)

  at = @players.find_where(player => player.id == player_id) else return
  if @evaluator(evaluator_id) is none { return }
  if not has_skill(@skills, slot.skill) or not is_known_day(slot, @days.size) { return }
  @players[at].set_mark(evaluator_id, slot, mark, @skills)
}

fn Player.set_mark(edit self, evaluator_id: Int, slot: Slot, mark: Score?, skills: [Skill]) {
  proved require follows_marks(self, skills)
    and has_skill(skills, overall.id)
    and has_skill(skills, slot.skill)
  claim follows_marks(self, skills)
  claim every days: Size {
    if has_known_days(old self, days) and is_known_day(slot, days) { has_known_days(self, days) }
  }

  claim every id: Int {
    every other: Slot {
      @mark(id, other)
        == if id == evaluator_id and other == slot { mark } else { (old self).mark(id, other) }
    }
  }

  var given = @marks_from(evaluator_id)
  if mark is some(number) {
    given[slot] = number
    @pending.swap_remove(evaluator_id)
    @end_printed(evaluator_id)
  } else {
    given.swap_remove(slot)
  }

  @set_marks(evaluator_id, given, skills)
}

fn Player.set_marks(edit self, evaluator_id: Int, take given: Marks, skills: [Skill]) {
  proved require every slot, _ in given { has_skill(skills, slot.skill) }
  claim has_marks(self, evaluator_id, old given, skills)
  claim every other: Int {
    other == evaluator_id or has_same_marks(old self, self, other)
  }

  claim identical(self, Player { ..old self, scores: @scores, breakdowns: @breakdowns })

  if given.any((slot, _) => slot != plain_slot) {
    @scores[evaluator_id] = one_score(given, skills) else panic("each mark is for a skill")
    @breakdowns[evaluator_id] = given
    return
  }

  @breakdowns.swap_remove(evaluator_id)
  if given.get(plain_slot) is some(score) {
    @scores[evaluator_id] = score
  } else {
    @scores.swap_remove(evaluator_id)
  }
}

pub fn Player.mark(self, evaluator_id: Int, slot: Slot) -> Score? {
  if @breakdowns.get(evaluator_id) is some(given) { return given.get(slot) }
  if slot == plain_slot { @scores.get(evaluator_id) } else { none }
}

pub fn Player.marks_from(self, evaluator_id: Int) -> Marks {
  claim every slot: Slot { result.get(slot) == @mark(evaluator_id, slot) }

  if @breakdowns.get(evaluator_id) is some(given) { return given }
  var given: Marks = Map()
  if @scores.get(evaluator_id) is some(score) { given[plain_slot] = score }
  given
}

// In every tryout, an evaluator's marks for a child count as one score, which is between the lowest
// of them and the highest. No marks means no score.
pub proof fn marks_count_as_one_score(tryout: Tryout, child: Size, evaluator_id: Int) {
  require child < tryout.players.size

  spec player = tryout.players[child]
  spec given = player.marks_from(evaluator_id)
  claim match player.scores.get(evaluator_id) {
    none => given.is_empty()
    some(score) => given.any((_, mark) => mark <= score) and given.any((_, mark) => mark >= score)
  }
}

// Returns the day's position, and adds it if it's new.
pub fn Tryout.enter_day(edit self, name: Str) -> Size { find_name(@days, name) else @add_day(name) }

pub fn Tryout.add_day(edit self, name: Str) -> Size {
  @days.push(name)
  @days.size - 1
}

pub fn Tryout.seen_count(self, evaluator_id: Int) -> Int {
  @players.count(player => player.scores.has(evaluator_id))
}

// The plain average of the scores that were given, before any correction.
pub fn Player.average(self) -> F64? {
  claim (result is none) == @scores.is_empty()

  // Nothing that's missing pulls it below the lowest score that was given.
  claim every lowest in 10..=100 {
    if result is some(average) and @scores.all((_, score) => score.units >= lowest) {
      average >= F64(lowest) / 10.0 - 1e-9
    }
  } by {
    if @scores.size > 0 and @scores.all((_, score) => score.units >= lowest) {
      sum_bounds(@scores.values(), score => score.units, lowest, 100)
    }
  }

  if @scores.is_empty() { return none }
  F64(@scores.values().sum(score => score.units)) / F64(10 * @scores.size)
}

pub fn points(score: Score) -> F64 { F64(score.units) / 10.0 }
