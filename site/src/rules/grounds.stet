// Why each child is where they are, read from the finished board.
import ./board { Board }

pub type Grounds =
  | pinned
  | unscored
  | no_room
  // Only a goalkeeper can have been held back from a higher team.
  | by_rating(held_from: Size?)
  // One of the goalkeepers that the team asks for. `stronger` has any who passed over the team.
  | in_goal(stronger: List<Size>)
  // The same, but after their rating had earned a place on this higher team.
  | held_back(from: Size)

pub fn Grounds.is_in_goal(self) -> Bool { self is :in_goal(_) | :held_back(_) }

pub spec fn has_only_keepers_in_goal(board: Board, grounds: [Grounds]) -> Bool {
  every child, reason in grounds {
    if reason.is_in_goal() { board.players.get(child)?.child.is_keeper == true }
  }
}

pub fn find_grounds(board: Board, strengths: [Int?]) -> List<Grounds> {
  require strengths.size == board.players.size
  proved require every strength in strengths { strength != Int.min_value() }
  claim result.size == board.players.size
  claim has_only_keepers_in_goal(board, result)

  var grounds = List.filled(board.players.size, Grounds.unscored)
  var ranking = List<Size>()
  for child, player in board.players {
    invariant grounds.size == board.players.size
    invariant every other in ranking { other < strengths.size and strengths[other] is not none }

    if player.pin is not none {
      grounds[child] = :pinned
    } else if strengths[child] is not none {
      ranking.push(child)
    }
  }

  ranking.sort_by(child => -(strengths[child] else panic("only those with scores are ranked")))

  prove every child in ranking { child < board.players.size }

  // Going from the weakest up, a team's extra goalkeepers come before those that it asks for. A
  // team reaches a goalkeeper if it has room left, or picked a weaker child.
  var extras = List.filled_by(board.teams.size, team => board.keepers_spare(team))
  var reaches = List.filled_by(board.teams.size, team => board.has_room(team))
  for at, child in reverse ranking {
    invariant grounds.size == board.players.size
    invariant extras.size == board.teams.size and reaches.size == board.teams.size

    team = board.places[child]
    grounds[child] = if not board.is_placed(child) {
      :no_room
    } else if not board.is_keeper(child) {
      :by_rating(none)
    } else if extras[team] > 0 {
      extras[team] -= 1
      :by_rating(earned_team(board, child, reaches))
    } else if earned_team(board, child, reaches) is some(higher) {
      :held_back(higher)
    } else {
      :in_goal(ranking[..at].filter(other => passes_over(board, other, team)))
    }

    if board.is_placed(child) { reaches[team] = true }
  }

  grounds
}

// The highest team above the child's own that reaches them, and that they're young enough for.
fn earned_team(board: Board, child: Size, reaches: [Bool]) -> Size? {
  for team in 0..board.places[child] {
    if reaches[team] and board.is_young_enough(child, team) { return team }
  }

  none
}

fn passes_over(board: Board, child: Size, team: Size) -> Bool {
  board.is_keeper(child) and board.places[child] > team and board.is_young_enough(child, team)
}
