part of tryout

// Only the marks for other skills have gone, and the scores follow from those that are left.
spec fn is_rescored(before: Player, after: Player, skills: [Skill]) -> Bool {
  identical(after, Player { ..before, scores: after.scores, breakdowns: after.breakdowns })
    and follows_marks(after, skills)
    and (every id, _ in after.scores { before.scores.has(id) })
    and (every days: Size {
      if has_known_days(before, days) { has_known_days(after, days) }
    })
    and every id: Int {
      every slot: Slot {
        after.mark(id, slot)
          == if has_skill(skills, slot.skill) { before.mark(id, slot) } else { none }
      }
    }
}

spec fn has_scores_for_marks(player: Player) -> Bool {
  every id, _ in player.breakdowns { player.scores.has(id) and not player.pending.has(id) }
}

proof fn marks_have_skills(players: [Player], skills: [Skill]) {
  require has_skill(skills, overall.id)
    and every player in players { follows_marks(player, skills) }
  claim every player in players {
    every id: Int {
      every slot: Slot {
        player.mark(id, slot) is none or has_skill(skills, slot.skill)
      }
    }
  }
}

// The evaluator's marks are those of `given` that are for these skills, and their score follows.
spec fn has_marks(player: Player, id: Int, given: Marks, skills: [Skill]) -> Bool {
  (every slot: Slot {
    player.mark(id, slot) == if has_skill(skills, slot.skill) { given.get(slot) } else { none }
  })
    and if player.breakdowns.get(id) is some(kept) {
      player.scores.has(id)
        and player.scores.get(id) == one_score(kept, skills)
        and every slot, _ in kept { given.has(slot) and has_skill(skills, slot.skill) }
    }
}

spec fn has_same_marks(before: Player, after: Player, id: Int) -> Bool {
  after.scores.get(id) == before.scores.get(id)
    and identical(after.breakdowns.get(id), before.breakdowns.get(id))
}
