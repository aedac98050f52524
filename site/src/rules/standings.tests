import random
import ./helpers { draw_larger_tryout }
import ./tryout { Tenths }

test "a child may move up if and only if pinning the unlinked ones to Not placed lifts them" {
  var rng = random.new(1), rises = 0
  for _ in 0..300 {
    var tryout = draw_larger_tryout(edit rng, 10)
    outsider = tryout.add_evaluator("Outsider")
    for player in copy tryout.players {
      if not rng.chance(0.15) { continue }
      for id, _ in player.scores { tryout.set_score(player.id, id, none) }

      tryout.set_score(player.id, outsider, Tenths.units(rng.between(10, 100)))
    }

    now = Standings(tryout)
    for child, player in now.board.players {
      if player.pin is none and now.doubts[child] is some(:unlinked) {
        tryout.set_pin(player.id, :not_placed)
      }
    }

    for child, place in Standings(tryout).board.places {
      expect now.may_rise_to[child] == if place < now.board.places[child] { place } else { none }
    }

    rises += now.may_rise_to.count(team => team is not none)
  }

  expect rises >= 300
}
