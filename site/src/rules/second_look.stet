// Pairs each child in doubt with a fresh evaluator, who hasn't scored them yet. A pairing that has
// been printed stays as it is.
import ./doubts { Doubt, names_rivals_in_range }
import ./tryout { Evaluator, Player, Tryout }

// Seeing two rivals side by side is the best way to separate them, so an evaluator who can do that
// is chosen even if they have this many more children to watch.
const side_by_side_bonus = 2

// Returns the id of each child's evaluator. `linked` has the ids of those in the main circle.
pub fn pair_up(tryout: Tryout, doubts: [Doubt?], linked: [Int]) -> List<Int?> {
  require doubts.size == tryout.players.size
  proved require names_rivals_in_range(doubts)
  claim result.size == tryout.players.size
  claim every child, player in tryout.players {
    player.printed_for is none or result[child] == player.printed_for
  }

  claim every child, player in tryout.players {
    match result[child] {
      // The evaluator is available, and has never scored the child.
      some(id) => (doubts[child] is not none or player.printed_for == id)
        and not player.scores.has(id)
        and tryout.evaluators.any(evaluator => evaluator.id == id and evaluator.is_available)
      // A child in doubt goes without only if there's no such evaluator.
      none => doubts[child] is none
        or tryout.evaluators.all(
          evaluator => not evaluator.is_available or player.scores.has(evaluator.id)
        )
    }
  }

  var pairing = tryout.players.map(player => player.printed_for)
  for child, player in tryout.players {
    if doubts[child] is none or player.printed_for is not none { continue }
    rivals = rivals_of(child, doubts)
    chosen = choose(tryout.evaluators, player, id => {
      sees_rival = rivals.any(rival => pairing.get(rival) is some(some(other)) and other == id)
      load = pairing.count(other => other == id) - if sees_rival { side_by_side_bonus } else { 0 }

      // A score from outside the main circle can't be set beside the others, so that's a last
      // resort.
      (not linked.has(id), load, rivals.count(rival => tryout.players[rival].scores.has(id)))
    })

    pairing[child] = chosen
  }

  pairing
}

// Returns the id of the fresh evaluator whose cost is least.
fn choose(evaluators: [Evaluator], player: Player, cost: fn(Int) -> (Bool, Int, Int)) -> Int? {
  fresh =
    evaluators.filter(evaluator => evaluator.is_available and not player.scores.has(evaluator.id))
  fresh.min_by(evaluator => cost(evaluator.id))?.id
}

// The children who are in a close call with this one, whichever of the two names the other.
pub fn rivals_of(child: Size, doubts: [Doubt?]) -> List<Size> {
  claim if names_rivals_in_range(doubts) {
    every rival in result { rival < doubts.size }
  }

  var rivals = List<Size>()
  for other, doubt in doubts {
    some(:close(call)) = doubt else continue
    if other == child { rivals.push_unique(call.rival) }
    if call.rival == child { rivals.push_unique(other) }
  }

  rivals
}
