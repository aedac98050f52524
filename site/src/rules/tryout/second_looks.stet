part of tryout

// What's kept of the second looks: the pairings that are printed, and the scores that are typed in
// but don't count yet. ../second_look.stet works out the other pairings.

// A child who's already on a printed slip stays on that one.
pub fn Tryout.mark_printed(edit self, player_id: Int, evaluator_id: Int) {
  claim @players.size == old @players.size and every at, player in old @players {
    is_marked = player.id == player_id
      and player.printed_for is none
      and is_fresh(@evaluators, player, evaluator_id)
    identical(
      @players[at],
      if is_marked { Player { ..player, printed_for: evaluator_id } } else { player },
    )
  }

  at = @players.find_where(player => player.id == player_id) else return
  if @players[at].printed_for is none and is_fresh(@evaluators, @players[at], evaluator_id) {
    @players[at].printed_for = evaluator_id
  }
}

pub fn Tryout.has_printed(self) -> Bool { @players.any(player => player.printed_for is not none) }

pub fn Tryout.start_new_list(edit self) {
  claim @players.size == old @players.size and every at, player in old @players {
    identical(@players[at], Player { ..player, printed_for: none })
  }

  for edit player in @players { player.printed_for = none }
}

fn Player.end_printed(edit self, evaluator_id: Int) {
  if @printed_for == evaluator_id { @printed_for = none }
}

// Each printed pairing is still there, unless its score has come in, or its evaluator is
// unavailable or has gone.
spec fn keeps_printed(before: Tryout, after: Tryout) -> Bool {
  before.players.size <= after.players.size and every at, player in before.players {
    if player.printed_for is some(id) {
      after.players[at].printed_for == id
        or after.players[at].scores.has(id)
        or every evaluator in after.evaluators { evaluator.id != id or not evaluator.is_available }
    }
  }
}

// Marks that have come in from another tab end a pending score, even as it's being typed.
pub fn Tryout.set_pending(edit self, player_id: Int, evaluator_id: Int, score: Score?) {
  claim keeps_printed(old self, self)

  at = @players.find_where(player => player.id == player_id) else return
  if @evaluator(evaluator_id) is none or @players[at].breakdowns.has(evaluator_id) { return }
  if score is some(given) {
    @players[at].pending[evaluator_id] = given
  } else {
    @players[at].pending.swap_remove(evaluator_id)
  }
}

pub fn Tryout.pending_count(self) -> Int { @players.sum(player => player.pending.size) }

pub fn Tryout.save_pending(edit self) {
  // Every pending score comes to count, and no other score changes.
  claim @players.size == old @players.size and every at, player in old @players {
    @players[at].pending.is_empty() and every id: Int {
      @players[at].scores.get(id)
        == if player.pending.has(id) { player.pending.get(id) } else { player.scores.get(id) }
    }
  }

  claim keeps_printed(old self, self)

  for edit player in @players { player.save_pending() }
}

fn Player.save_pending(edit self) {
  claim every id, _ in @scores { (old @scores).has(id) or (old @pending).has(id) }

  for id, score in @pending { @scores[id] = score }

  if @printed_for is some(id) and @pending.has(id) { @printed_for = none }
  @pending.clear()
}
