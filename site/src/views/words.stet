// How figures and limits are put into words, so that every screen says them alike.
import ../rules/board { Board }
import ../rules/doubts { Doubt }
import ../rules/tryout { Child, Limits }

// A number that's missing is a dash, and never a zero.
pub fn points(value: F64?) -> Text { value?.to_fixed(1) else "–" }

pub fn bib(child: Child) -> Text { child.bib.map(number => "{number}") else "" }

pub fn age_limit(limits: Limits) -> Text {
  limits.max_age.map(age => "Age {age} and under") else "Any age"
}

pub table doubt_label(doubt: Doubt) -> Str {
  :unseen   => "No scores"
  :unlinked => "Not linked"
  :close(_) => "Close call"
}

// The style sheet has a color for each of six tiers, and one for the children who aren't placed.
pub fn tier(board: Board, column: Size) -> Text {
  if column < board.teams.size { "{column % 6 + 1}" } else { "none" }
}
