part of tryout

// Any change to the skills works out the scores again.

pub fn Tryout.add_skill(edit self, name: Str) -> ignorable Int {
  claim keeps_marks(old self, self, lost: none) and keeps_printed(old self, self)

  proof marks_have_skills(@players, @skills)
  @skills.push(Skill { id: @next_id, name })
  @next_id += 1
  rescore(edit @players, @skills)
  @next_id - 1
}

// Overall keeps its name.
pub fn Tryout.update_skill(edit self, skill: Skill) {
  claim keeps_marks(old self, self, lost: none) and keeps_printed(old self, self)

  at = @skills.find_where(other => other.id == skill.id) else return
  proof marks_have_skills(@players, @skills)
  @skills[at].weight = skill.weight
  if skill.id != overall.id { @skills[at].name = skill.name }
  rescore(edit @players, @skills)
}

// Its marks go with it. Overall stays.
pub fn Tryout.remove_skill(edit self, id: Int) {
  claim keeps_marks(old self, self, lost: if id == overall.id { none } else { id })
  claim keeps_printed(old self, self)

  if id == overall.id { return }
  at = @skills.find_where(skill => skill.id == id) else return
  proof marks_have_skills(@players, @skills)
  @skills.remove(at)
  rescore(edit @players, @skills)
}

// Every mark is as it was, except that none is left for a skill that's lost.
spec fn keeps_marks(before: Tryout, after: Tryout, lost: Int?) -> Bool {
  before.players.size == after.players.size and every at, player in before.players {
    every id: Int {
      every slot: Slot {
        after.players[at].mark(id, slot)
          == if slot.skill == lost { none } else { player.mark(id, slot) }
      }
    }
  }
}

// Works out the scores again, from the marks for these skills.
fn rescore(edit players: List<Player>, skills: [Skill]) {
  proved require has_skill(skills, overall.id)
    and every player in players { has_scores_for_marks(player) }
  claim players.size == old players.size
    and every at, player in old players { is_rescored(player, players[at], skills) }

  for edit player in players { player.rescore(skills) }
}

fn Player.rescore(edit self, skills: [Skill]) {
  proved require has_skill(skills, overall.id) and has_scores_for_marks(self)
  claim is_rescored(old self, self, skills)

  earlier = copy @breakdowns
  for id, given in earlier {
    invariant identical(self, Player { ..old self, scores: @scores, breakdowns: @breakdowns })
    invariant every other: Int {
      if earlier.has(other) and not _rest.has(other) {
        has_marks(self, other, earlier[other], skills)
      } else {
        has_same_marks(old self, self, other)
      }
    }

    @set_marks(id, given.filter((slot, _) => has_skill(skills, slot.skill)), skills)
  }
}
