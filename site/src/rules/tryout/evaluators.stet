part of tryout

pub fn Tryout.add_evaluator(edit self, name: Str) -> ignorable Int {
  @evaluators.push(Evaluator { id: @next_id, name })
  @next_id += 1
  @next_id - 1
}

pub fn Tryout.update_evaluator(edit self, evaluator: Evaluator) {
  claim keeps_printed(old self, self)

  at = @evaluators.find_where(other => other.id == evaluator.id) else return
  @evaluators[at] = evaluator
  if evaluator.is_available { return }
  for edit player in @players { player.end_printed(evaluator.id) }
}

// Their scores go with them.
pub fn Tryout.remove_evaluator(edit self, id: Int) {
  claim keeps_printed(old self, self)

  at = @evaluators.find_where(evaluator => evaluator.id == id) else return
  @evaluators.remove(at)
  for edit player in @players {
    player.scores.swap_remove(id)
    player.breakdowns.swap_remove(id)
    player.pending.swap_remove(id)
    player.end_printed(id)
  }
}
