// Proposes the teams. The coaches' pins come first, and then each team picks in turn from the top.
import ./board { Board }
import ./tryout { Tryout }

// A child whom the teams can pick, since they have a rating and no pin holds them.
data Candidate { child: Size, strength: Int }

// `strengths` has a number for each of the tryout's players, or none for one who has no scores.
pub fn propose(tryout: Tryout, strengths: [Int?]) -> Board {
  require strengths.size == tryout.players.size
  claim identical(result.players, tryout.players) and result.teams == tryout.teams

  var board = Board(tryout.players, tryout.teams)
  var ranking = List<Candidate>()
  for child, strength in strengths {
    if not follow_pin(edit board, child) and strength is some(known) {
      ranking.push(Candidate { child, strength: known })
    }
  }

  ranking.sort_by(candidate => -candidate.strength)
  for team in 0..tryout.teams.size {
    pick_keepers(edit board, team, ranking)
    pick_the_rest(edit board, team, ranking)
  }

  board
}

// Returns false if the child has no pin, or has one that would break a team's limits.
fn follow_pin(edit board: Board, child: Size) -> Bool {
  match board.players[child].pin else return false {
    :not_placed => true
    :team(id) => {
      team = board.teams.find_where(team => team.id == id) else return false
      if not board.can_join(child, team) { return false }
      board.place(child, team)
      true
    }
  }
}

fn pick_keepers(edit board: Board, team: Size, ranking: [Candidate]) {
  for candidate in ranking {
    child = candidate.child
    if board.is_keeper(child) and board.can_join(child, team) and board.keepers_short(team) > 0 {
      board.place(child, team)
    }
  }
}

fn pick_the_rest(edit board: Board, team: Size, ranking: [Candidate]) {
  for candidate in ranking {
    child = candidate.child
    if board.can_join(child, team) {
      board.place(child, team_in_need(board, child, team, ranking) else team)
    }
  }
}

// A team takes an extra goalkeeper on merit only if enough are left for the teams below it.
// Otherwise this is the one of those that the goalkeeper goes to.
fn team_in_need(board: Board, child: Size, team: Size, ranking: [Candidate]) -> Size? {
  if not board.is_keeper(child) { return none }
  var spare =
    ranking.count(other => board.is_keeper(other.child) and not board.is_placed(other.child))
  for lower in team + 1..board.teams.size { spare -= board.keepers_short(lower) }

  if spare > 0 { return none }
  for lower in team + 1..board.teams.size {
    if board.keepers_short(lower) > 0 and board.can_join(child, lower) { return lower }
  }

  none
}
