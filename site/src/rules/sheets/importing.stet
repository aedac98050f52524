// What importing a sheet would do, given the coach's choices. Nothing here changes the open tryout.
import ../marks { overall }
import ../names { Matching }
import ../tryout { Child, Tryout }
import ./layout { ScoreColumn, has_evaluator_column, score_columns }
import ./merge { Merged, is_evaluator, merge, new_namesakes }
import ./rows { Grid, Problem }
import ./sheet { Sheet, read_sheet }

const usual_roster = 12

// The text is split once, and then serves however the choices change.
pub type Pasted = nothing | unreadable(Problem) | grid(Grid)

pub fn Pasted.new(text: Str) -> Pasted {
  if text.is_blank() { return :nothing }
  :grid(Grid(text) catch problem { return :unreadable(problem) })
}

// The next two have nothing to offer for a sheet whose headings can't be read. try_import says why.

// Whether "Marked by" would stand in for an "Evaluator" column.
pub fn Pasted.takes_marked_by(self) -> Bool {
  self is :grid(grid) and not (has_evaluator_column(grid) catch _ { true })
}

// The columns that are skills, or would each become a new evaluator.
pub fn Pasted.columns_to_tick(
  self,
  current: Tryout,
  starts_afresh: Bool,
  marked_by: Str,
) -> List<ScoreColumn> {
  :grid(grid) = self else return []
  columns = score_columns(grid, marked_by: marked_by) catch _ { return [] }
  columns.filter(
    column => column.is_skill or starts_afresh or not is_evaluator(current, column.heading)
  )
}

// The coach's choices go by heading, so that they stay with their columns if the sheet is edited.
pub type Ticks { chosen: Map<(Text, Int), Bool> = Map() }

pub fn Ticks.new() -> Ticks { Ticks {} }

pub fn Ticks.is_ticked(self, column: ScoreColumn) -> Bool {
  @chosen.get((column.heading, column.repeat)) else (not column.is_unfilled)
}

pub fn Ticks.set(edit self, column: ScoreColumn, is_ticked: Bool) {
  @chosen[(column.heading, column.repeat)] = is_ticked
}

// The positions of those that aren't ticked.
pub fn Ticks.left_out(self, columns: [ScoreColumn]) -> List<Int> {
  columns.filter(column => not @is_ticked(column)).map(column => column.at)
}

pub type Outcome = nothing | refused(Problem) | ready(Tryout, Changes)

// What the preview tells of an import.
pub data Changes {
  new_children: List<Child>,
  new_evaluators: List<Text>,
  new_skills: List<Text>,
  new_days: List<Text>,
  // Each child whose details change, before and after.
  changed: List<(Child, Child)>,
  // Each set of children who'd share a name, if any of them is new.
  namesakes: List<List<Child>>,
  // How many marks the sheet gives, and how many of those replace a different one.
  marks: Int,
  replaced: Int,
  has_days: Bool,
  has_skills: Bool,
  // These are as in the Sheet.
  zeros: Int,
  matching: Matching,
  skipped: List<Text>,
  run_on_rows: List<Int>,
}

pub fn try_import(
  pasted: Pasted,
  current: Tryout,
  starts_afresh: Bool,
  left_out: [Int] = [],
  marked_by: Str = "",
  day: Str = "",
) -> Outcome {
  if pasted is :unreadable(problem) { return :refused(problem) }
  :grid(grid) = pasted else return :nothing
  sheet = read_sheet(grid, left_out: left_out, marked_by: marked_by, day: day) catch problem {
    return :refused(problem)
  }

  before = if starts_afresh { Tryout("My tryout") } else { current }
  var merged = merge(before, sheet) catch problem { return :refused(problem) }
  changes = changes_of(before, sheet, merged)

  // A new tryout gets enough teams for everyone.
  if starts_afresh {
    merged.tryout.add_plain_teams(merged.tryout.players.size.ceil_div(usual_roster), usual_roster)
  }

  :ready(take merged.tryout, changes)
}

// A merge removes and reorders nothing, so whatever is new comes last.
fn changes_of(before: Tryout, sheet: Sheet, merged: Merged) -> Changes {
  after = merged.tryout
  var changed = List<(Child, Child)>()
  for at, player in before.players {
    now = after.players[at].child
    if now != player.child { changed.push((player.child, now)) }
  }

  Changes {
    new_children: after.players[before.players.size..].map(player => player.child),
    new_evaluators: after.evaluators[before.evaluators.size..].map(evaluator => evaluator.name),
    new_skills: after.skills[before.skills.size..].map(skill => skill.name),
    new_days: after.days[before.days.size..],
    changed,
    namesakes: new_namesakes(after.players, before.players.size),
    marks: merged.marks,
    replaced: merged.replaced,
    has_days: sheet.entries.any(entry => entry.day is not none),
    has_skills: sheet.entries.any(entry => entry.marks.any(mark => mark.skill != overall.name)),
    zeros: sheet.zeros,
    matching: sheet.matching,
    skipped: sheet.skipped,
    run_on_rows: sheet.run_on_rows,
  }
}
