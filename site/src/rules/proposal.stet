// Proposes the teams. The coaches' pins come first, and then the teams pick from the rest.
import ./board { Board }
import ./draft { too_many_teams }
import ./picking { Proposal, pick_teams }
import ./promises {
  fills_goals, follows_pins, has_every_pin, has_only_pins, holds_back_only_for_gain, is_fitting_pin,
  is_pinned_to, keeps_field_order, keeps_field_players_up, keeps_keeper_order, leaves_nobody_out,
  limits_keepers_ahead, pinned_to, places_held_keepers, places_unscored_by_pin,
}
import ./tryout { Tryout }

// `strengths` has a number for each of the tryout's players, or none for one who has no scores.
pub fn propose(tryout: Tryout, strengths: [Int?]) -> Proposal {
  require strengths.size == tryout.players.size
  claim identical(result.board.players, tryout.players) and result.board.teams == tryout.teams
  claim follows_pins(result.board) and places_unscored_by_pin(result.board, strengths)
  claim leaves_nobody_out(result.board, strengths)
  claim keeps_field_order(result.board, strengths) and keeps_keeper_order(result.board, strengths)
  claim keeps_field_players_up(result.board, strengths, result.board.teams.size)
  claim limits_keepers_ahead(result.board, strengths)
  claim fills_goals(result.board, strengths) and places_held_keepers(result.board, strengths)
  claim holds_back_only_for_gain(result.board, strengths)
  claim never panics except [too_many_teams, "deep recursion"]
  claim terminates

  pick_teams(place_pins(tryout), strengths)
}

// Leaves out a pin that would break a team's limits.
fn place_pins(tryout: Tryout) -> Board {
  claim identical(result.players, tryout.players) and result.teams == tryout.teams
  claim follows_pins(result) and has_only_pins(result) and has_every_pin(result)

  var board = Board(tryout.players, tryout.teams)
  for child, player in tryout.players {
    invariant identical(board.players, tryout.players) and board.teams == tryout.teams
    invariant has_only_pins(board)
    invariant every other in child..board.players.size { not board.is_placed(other) }
    invariant every column, team in board.teams {
      board.head_count(column) <= pinned_to(board.players[..child], team)
    }

    invariant every other in 0..child {
      every column, team in board.teams {
        if is_fitting_pin(board.players, board.players[other], team) {
          board.places[other] == column
        }
      }
    }

    invariant every other in 0..child {
      every team in 0..board.teams.size {
        not (is_pinned_to(board, other, team) and board.can_join(other, team))
      }
    }

    some(:team(id)) = player.pin else continue
    team = tryout.teams.find_where(team => team.id == id) else continue
    if board.can_join(child, team) { board.place(child, team) }
  }

  board
}
