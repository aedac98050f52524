// Which evaluators can be compared. Two who scored the same child can be, and so can any two who
// are joined by a chain of such pairs.
import ./tryout { Player, Tryout }

// Whether this evaluator scored a child whom one of the others scored too.
fn shares_a_child(players: [Player], evaluator: Int, others: [Int]) -> Bool {
  claim every player in players {
    every other in others {
      if player.scores.has(evaluator) and player.scores.has(other) { result }
    }
  }

  players.any(player => {
    player.scores.has(evaluator) and others.any(other => player.scores.has(other))
  })
}

// Each evaluator shares a child with an earlier one, so a chain leads from each back to the first.
pub spec fn is_chained(players: [Player], circle: [Int]) -> Bool {
  every later in 1..circle.size {
    any player in players {
      player.scores.has(circle[later])
        and any earlier in circle[..later] { player.scores.has(earlier) }
    }
  }
}

// The circle has either all of a child's evaluators, or none of them.
pub spec fn has_all_or_none(circle: [Int], player: Player) -> Bool {
  opaque

  every id, _ in player.scores {
    every other, _ in player.scores { circle.has(id) == circle.has(other) }
  }
}

// Splits the evaluators into circles. A circle is a list of the ids of those who can be compared.
pub fn circles(tryout: Tryout) -> List<List<Int>> {
  claim every circle in result { is_chained(tryout.players, circle) }
  claim every evaluator in tryout.evaluators { result.any(circle => circle.has(evaluator.id)) }

  // No link is missed, since two circles never have a child in common.
  claim every later in 0..result.size {
    every earlier in 0..later {
      every id in result[later] { not shares_a_child(tryout.players, id, result[earlier]) }
    }
  }

  claim every circle in result {
    every player in tryout.players { has_all_or_none(circle, player) }
  }

  var outside = tryout.evaluators.map(evaluator => evaluator.id)
  var found = List<List<Int>>()
  while not outside.is_empty() {
    invariant every evaluator in tryout.evaluators {
      outside.has(evaluator.id) or found.any(circle => circle.has(evaluator.id))
    }

    invariant every circle in found {
      every id in outside { not shares_a_child(tryout.players, id, circle) }
    }

    found.push(gather(tryout.players, edit outside))
  }

  found
}

// Takes the first evaluator out of the list, and with them everyone whom a chain leads to.
fn gather(players: [Player], edit outside: List<Int>) -> List<Int> {
  require outside.size > 0
  claim is_chained(players, result)
  claim every id: Int { (old outside).has(id) == (result.has(id) or outside.has(id)) }
  claim every id in outside { not shares_a_child(players, id, result) }

  var circle: List<Int> = [outside.remove(0)]
  while outside.find_where(id => shares_a_child(players, id, circle)) is some(at) {
    circle.push(outside.remove(at))
  }

  circle
}

// The number of children whom both evaluators scored.
pub fn shared_count(players: [Player], first: Int, second: Int) -> Int {
  players.count(player => player.scores.has(first) and player.scores.has(second))
}
