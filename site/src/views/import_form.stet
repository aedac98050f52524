// Brings in a spreadsheet, after showing what it would change.
import icons { Icon }
import uploads
import ../rules/marks { overall }
import ../rules/sheets/layout { ScoreColumn, has_evaluator_column, score_columns }
import ../rules/sheets/merge { Merged, is_evaluator, merge, new_namesakes }
import ../rules/sheets/rows { Grid }
import ../rules/sheets/sheet { Sheet, read_sheet }
import ../rules/tryout { Child, Tryout }
import ../state
import ./day_field { DayField }
import ./file_menu { replacement_warning }
import ./form_dialog { FormDialog }
import ./words

const example = "Name, Bib, Age, Goalkeeper, Dana, Walt\nMaya Okafor, 1, 11, , 8, 6.5\nLeo Brandt, 2, 10, yes, , 7"
const usual_roster = 12

pub type Outcome =
  | nothing
  | problem(Text)
  | ready(Merged, findings: List<Text>, warnings: List<Text>)

// The columns that are skills, or would each become a new evaluator.
fn columns_to_tick(
  text: Str,
  current: Tryout,
  starts_afresh: Bool,
  marked_by: Str,
) -> List<ScoreColumn> {
  // try_import reports a sheet whose headings can't be read.
  columns = score_columns(Grid(text), marked_by: marked_by) catch _ { return [] }
  columns.filter(
    column => column.is_skill or starts_afresh or not is_evaluator(current, column.heading)
  )
}

// The coach's choices go by heading, so that they stay with their columns if the sheet is edited.
type Ticks = Map<(Text, Int), Bool>

fn is_ticked(ticks: Ticks, column: ScoreColumn) -> Bool {
  ticks.get((column.heading, column.repeat)) else (not column.is_unfilled)
}

pub fn try_import(
  text: Str,
  current: Tryout,
  starts_afresh: Bool,
  left_out: [Int] = [],
  marked_by: Str = "",
  day: Str = "",
) -> Outcome {
  if text.is_blank() { return :nothing }
  start = if starts_afresh { Tryout("My tryout") } else { current }
  sheet = read_sheet(Grid(text), left_out: left_out, marked_by: marked_by, day: day) catch problem {
    return :problem(problem.message)
  }

  var merged = merge(start, sheet) catch problem { return :problem(problem.message) }
  if starts_afresh {
    merged.tryout.add_plain_teams(merged.tryout.players.size.ceil_div(usual_roster), usual_roster)
  }

  findings = describe(start, sheet, merged)
  var warnings = new_namesakes(merged.tryout.players, start.players.size).map(namesake_warning)
  if not sheet.run_on_rows.is_empty() { warnings.push(run_on_warning(sheet.run_on_rows)) }
  :ready(merged, findings, warnings)
}

fn run_on_warning(rows: [Int]) -> Text {
  numbers = words.listed(rows.map(row => "{row}"))
  "A cell in {if rows.size == 1 { "row" } else { "each of rows" }} {numbers} runs over several lines. If that’s from a ditto mark or a stray quotation mark, take it out, or the rows inside the cell are lost."
}

fn namesake_warning(namesakes: List<Child>) -> Text {
  count = if namesakes.size == 2 { "two" } else { "{namesakes.size}" }
  bibs = namesakes.map(child => child.bib.map(bib => "{bib}") else "none")
  "There would be {count} children called {namesakes[0].name}, with bibs {words.listed(bibs)}."
}

fn describe(start: Tryout, sheet: Sheet, merged: Merged) -> List<Text> {
  added = merged.tryout.players.size - start.players.size
  keepers = merged.tryout.players[start.players.size..]
    .filter(player => player.child.is_keeper)
    .map(player => player.child.name)
  newcomers = merged.tryout.evaluators[start.evaluators.size..].map(evaluator => evaluator.name)
  skills = merged.tryout.skills[start.skills.size..].map(skill => skill.name)
  days = merged.tryout.days[start.days.size..]
  has_days = sheet.entries.any(entry => entry.day is not none)
  has_skills = sheet.entries.any(entry => entry.marks.any(mark => mark.skill != overall.name))
  noun = if has_days or has_skills { "mark" } else { "score" }
  var lines: List<Text> = [
    "{added.with_noun("new child", "new children")} and {merged.marks.with_noun(noun, "{noun}s")}.",
  ]
  if not keepers.is_empty() { lines.push("New goalkeepers: {words.listed(keepers)}.") }
  if not newcomers.is_empty() { lines.push("New evaluators: {words.listed(newcomers)}.") }
  if not skills.is_empty() { lines.push("New skills: {words.listed(skills)}.") }
  if not days.is_empty() { lines.push("New days: {words.listed(days)}.") }

  var changed = List<Text>()
  for at, player in start.players {
    (was, now) = (player.child, merged.tryout.players[at].child)
    if now != was {
      changed.push("{was.name} ({differences(was, now).join(", ")})")
    }
  }

  if not changed.is_empty() { lines.push("Changed details: {words.listed(changed)}.") }
  if merged.replaced > 0 {
    replaced = merged.replaced.with_noun("earlier {noun}", "earlier {noun}s")
    lines.push(
      "{replaced} will be replaced. Naming {if has_days { "another" } else { "a" }} day keeps both."
    )
  }

  if sheet.zeros > 0 {
    lines.push("{sheet.zeros.with_noun("zero is", "zeros are")} read as not seen.")
  }

  if sheet.matching == :exact {
    lines.push("Names are taken as they’re spelled, since there’s an “Exact names” column.")
  }

  if not sheet.skipped.is_empty() {
    lines.push("Skipped columns: {words.listed(sheet.skipped)}.")
  }

  lines
}

fn differences(was: Child, now: Child) -> List<Text> {
  var parts = List<Text>()
  if now.age != was.age { parts.push("age {was.age} to {now.age}") }
  if now.bib != was.bib { parts.push("bib {words.bib(now)}") }
  if now.is_keeper != was.is_keeper {
    parts.push(if now.is_keeper { "now a goalkeeper" } else { "no longer a goalkeeper" })
  }

  parts
}

pub view ImportForm(on.close) {
  var text = ""
  var starts_afresh = state.tryout.is_sample
  var notice: Text? = none
  var ticks: Ticks = Map()
  var marked_by = ""
  var day = ""
  live asks_who = not (has_evaluator_column(Grid(@text)) catch _ { true })
  live columns = columns_to_tick(@text, state.tryout, @starts_afresh, @marked_by)
  live left_out = @columns.filter(column => not is_ticked(@ticks, column)).map(column => column.at)
  live outcome = try_import(
    @text,
    state.tryout,
    @starts_afresh,
    left_out: @left_out,
    marked_by: @marked_by,
    day: @day,
  )
  live problem: Text? = if @outcome is :problem(message) { message } else { @notice }

  action read_file(files: List<File>) {
    restart if running

    contents = await Files.read_text(files.first() else return)
    @notice = if contents is none {
      "That file can’t be read. Save it as “CSV UTF-8”, or copy and paste its cells."
    } else {
      none
    }

    @text = contents else ""
    @ticks.clear()
  }

  fn accept(is_preview_stale: Bool) {
    match @outcome {
      :nothing => @notice = "Paste some cells or choose a file first."
      :problem(_) => {}
      :ready(_, _, _) if is_preview_stale =>
        @notice = "Another tab has changed the tryout. Check the preview, and press Import again."
      :ready(merged, _, _) => {
        state.replace(merged.tryout, news: "The sheet is imported.", is_same: not @starts_afresh)
        on.close()
      }
    }
  }

  <FormDialog
    title="Import a spreadsheet"
    accept="Import"
    problem={@problem}
    on.submit={accept(value)}
    on.close={on.close()}
  >
    <p class="muted">
      "Give each child a row, and each evaluator a column of scores from 1 to 10. Or have an “Evaluator” column, with a “Score” or a column for each skill. Any sheet may have a “Day” column. Nothing leaves this browser."
    </p>
    <uploads.DropZone class="stack" on.files={read_file(value)}>
      <label>
        "Paste the cells here"
        <textarea
          wrap="off"
          spellcheck="false"
          placeholder={example}
          value={edit @text}
          on.input={@notice = none}
        ></textarea>
      </label>
      <uploads.FileButton accept=".csv,.tsv,.txt" multiple={false} on.files={read_file(value)}>
        <Icon name={icons.file_spreadsheet}/>"Choose or drop a CSV file"
      </uploads.FileButton>
    </uploads.DropZone>
    <label>
      <input type="checkbox" checked={edit @starts_afresh}/>
      "Start a new tryout in place of this one"
    </label>
    if @starts_afresh and state.has_own_work {
      <p class="alert warning">{replacement_warning()}</p>
    }
    if not @text.is_blank() {
      <div class="field-row">
        if @asks_who {
          <label>
            "Marked by"
            <input autocomplete="off" placeholder="Optional" value={edit @marked_by}/>
          </label>
        }
        <DayField day={edit @day}/>
      </div>
      <small class="muted">
        if @asks_who {
          "If you say who marked this sheet, its columns are read as skills. "
        }
        "The day is for rows that give none."
      </small>
    }
    if @columns.first() is some(first) {
      <fieldset>
        <legend>
          "Which of these columns are {if first.is_skill { "skills" } else { "evaluators" }}?"
        </legend>
        for column in @columns key (column.heading, column.repeat) {
          <label>
            <input
              type="checkbox"
              checked={is_ticked(@ticks, column)}
              on.change={@ticks[(column.heading, column.repeat)] = checked}
            />
            {column.heading}
          </label>
        }
      </fieldset>
    }
    if @outcome is :ready(_, findings, warnings) {
      if not warnings.is_empty() {
        <div class="alert warning">
          <ul class="warnings">
            for line in warnings { <li>{line}</li> }
          </ul>
        </div>
      }
      <ul class="findings">
        for line in findings { <li>{line}</li> }
      </ul>
    }
  </FormDialog>
}
