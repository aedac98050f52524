// How figures and limits are put into words, so that every screen says them alike.
import ../rules/board { Board }
import ../rules/doubts { Doubt }
import ../rules/pins { Move, Refusal }
import ../rules/standings { Standings }
import ../rules/tryout { Child, Limits }

// A number that's missing is a dash, and never a zero.
pub fn points(value: F64?) -> Text { value?.to_fixed(1) else "–" }

pub fn bib(child: Child) -> Text { child.bib.map(number => "{number}") else "" }

pub fn age_limit(limits: Limits) -> Text {
  limits.max_age.map(age => "Age {age} and under") else "Any age"
}

pub table doubt_label(doubt: Doubt) -> Str {
  :unseen   => "No scores"
  :unlinked => "Not linked"
  :close(_) => "Close call"
}

// The style sheet has a color for each of six tiers, and one for the children who aren't placed.
pub fn tier(board: Board, column: Size) -> Text {
  if column < board.teams.size { "{column % 6 + 1}" } else { "none" }
}

// Joins the sentences that aren't empty.
pub fn sentences(parts: [Text]) -> Text { parts.filter(part => not part.is_empty()).join(" ") }

// "Ava", "Ava and Ben", or "Ava, Ben and Cy".
pub fn listed(names: [Text]) -> Text {
  if names.size < 2 { return names.join("") }
  "{names[..names.size - 1].join(", ")} and {names[names.size - 1]}"
}

pub fn children(count: Int) -> Text { count.with_noun("child", "children") }

pub fn moves(made: [Move]) -> Text {
  if made.size > 4 { return "{children(made.size)} change columns." }
  sentences(made.map(move => "{move.name} moves to {move.to}."))
}

// Names them all, by the column that they go to.
pub fn every_move(made: [Move]) -> Text {
  var arrivals = Map<Text, List<Text>>()
  for move in made { arrivals.get_or_insert(move.to, []).push(move.name) }

  sentences(arrivals.map((to, names) => "To {to}: {listed(names)}."))
}

pub fn pinned(names: [Text], column: Str) -> Text {
  "{listed(names)} {if names.size == 1 { "is" } else { "are" }} pinned to {column}."
}

pub fn unpinned(names: [Text]) -> Text {
  if names.is_empty() { "" } else { "The pin no longer fits for {listed(names)}." }
}

pub fn refusal(board: Board, child: Size, column: Size, reason: Refusal) -> Text {
  (who, team) = (board.players[child].child, board.column_name(column))
  match reason {
    :too_old => "{who.name} is {who.age}, which is too old for {team}."
    :all_pinned => "Every place on {team} is pinned. Unpin someone first."
    :partner_too_old(partner) => {
      other = board.players[partner].child
      "{who.name} goes with {other.name}, who is {other.age}, which is too old for {team}."
    }
    :one_place(partner) => "{who.name} goes with {board.players[partner].child.name}, and {team} has only one place that isn’t pinned to someone else."
  }
}

pub fn without_correction(column: Str) -> Text { "Without the correction: {column}" }

pub fn about(child: Child) -> Text {
  if child.is_keeper { "Age {child.age}, goalkeeper" } else { "Age {child.age}" }
}

pub fn lean(value: F64) -> Text {
  size = value.abs().to_fixed(1)
  if size == "0.0" { return "marks about average" }
  "marks {size} {if value > 0.0 { "high" } else { "low" }}"
}

pub fn doubt_reason(standings: Standings, child: Size, doubt: Doubt) -> Text {
  board = standings.board
  match doubt {
    :unseen => "Nobody has scored this child, so there’s no rating to place them by."
    :unlinked => "No chain of shared children links their evaluators to the main circle, so the rating is provisional."
    :close(call) => {
      (name, column) = (board.players[call.rival].child.name, board.places[call.rival])
      if call.chance == 0.5 {
        return "Level with {name} ({board.column_name(column)}), so it’s a toss-up."
      }

      side = if column < board.places[child] { "behind" } else { "ahead of" }
      "Just {side} {name} ({board.column_name(column)}), with a {(call.chance * 100.0).to_fixed(0)}% chance that it’s the other way round."
    }
  }
}

pub fn rise_reason(board: Board, team: Size) -> Text {
  "This place waits on children who aren’t linked. Without them, this child would be on {board.column_name(team)}."
}

// Why a child who isn't in doubt is where they are.
pub fn settled_reason(standings: Standings, child: Size) -> Text {
  (board, column) = (standings.board, standings.board.places[child])
  need = "{board.column_name(column)} needs a goalkeeper"
  match standings.grounds[child] {
    :pinned => "A coach pinned this child here."
    :unscored => doubt_reason(standings, child, :unseen)
    :no_room => "No team that this child is young enough for has room."
    :held_back(from) => "{need}. This one {earned(board, from)}"
    :by_rating(some(from)) => "This goalkeeper {earned(board, from)}"
    :in_goal(stronger) if board.keepers_spare(column) == 0 => {
      if stronger.is_empty() {
        return "{need}, and this is the strongest one left for that place."
      }

      names = stronger.map(other => board.players[other].child.name)
      "{need}, and this is the strongest one left, with {listed(names)} held back for a lower team."
    }
    :in_goal(_) | :by_rating(none) =>
      "Placed by rating, on the highest team that had room and is open at this age."
  }
}

fn earned(board: Board, team: Size) -> Text {
  "earned a place on {board.column_name(team)}, but a lower team would then have gone without."
}

// Names the teams that the child is too old for.
pub fn age_bar(board: Board, child: Size) -> Text? {
  var names = List<Text>()
  for column, team in board.teams {
    if not board.is_young_enough(child, column) { names.push(team.name) }
  }

  if names.is_empty() { none } else { "Too old for {listed(names)}." }
}
