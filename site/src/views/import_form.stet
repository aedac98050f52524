// Brings in a spreadsheet, after showing what it would change.
import icons { Icon }
import uploads
import ../rules/sheets/importing { Pasted, Ticks, try_import }
import ../rules/tryout { Tryout }
import ../state
import ./day_field { DayField }
import ./file_menu { replacement_warning }
import ./form_dialog { FormDialog }
import ./import_preview { ImportPreview }

const example = "Name, Bib, Age, Goalkeeper, Dana, Walt\nMaya Okafor, 1, 11, , 8, 6.5\nLeo Brandt, 2, 10, yes, , 7"

// `previewed` is the tryout that the preview on the screen was worked out from.
pub view ImportForm(previewed: Tryout, on.close) {
  var text = ""
  var starts_afresh = state.tryout.is_sample
  var notice: Text? = none
  var ticks = Ticks()
  var marked_by = ""
  var day = ""
  live pasted = Pasted(@text)
  live asks_who = @pasted.takes_marked_by()
  live columns = @pasted.columns_to_tick(state.tryout, @starts_afresh, @marked_by)
  live left_out = @ticks.left_out(@columns)
  live outcome = try_import(
    @pasted,
    state.tryout,
    @starts_afresh,
    left_out: @left_out,
    marked_by: @marked_by,
    day: @day,
  )
  live problem: Text? = if @outcome is :refused(why) { why.message } else { @notice }

  action read_file(files: List<File>) {
    restart if running

    contents = await Files.read_text(files.first() else return)
    @notice = if contents is none {
      "That file can’t be read. Save it as “CSV UTF-8”, or copy and paste its cells."
    } else {
      none
    }

    @text = contents else ""
    @ticks = Ticks()
  }

  fn accept() {
    match @outcome {
      :nothing => @notice = "Paste some cells or choose a file first."
      :refused(_) => {}
      :ready(_, _) if previewed != state.tryout =>
        @notice = "Another tab has changed the tryout. Check the preview, and press Import again."
      :ready(next, _) => {
        news = "The sheet is imported."
        if @starts_afresh { state.replace(next, news) } else { state.save_merged(next, news) }
        on.close()
      }
    }
  }

  <FormDialog
    title="Import a spreadsheet"
    accept="Import"
    problem={@problem}
    on.submit={accept()}
    on.close={on.close()}
  >
    <p class="muted">
      "Give each child a row, and each evaluator a column of scores from 1 to 10. Or have an “Evaluator” column, with a “Score” or a column for each skill. Any sheet may have a “Day” column. Nothing leaves this browser."
    </p>
    <uploads.DropZone class="stack" on.files={read_file(value)}>
      <label>
        "Paste the cells here"
        <textarea
          wrap="off"
          spellcheck="false"
          placeholder={example}
          value={edit @text}
          on.input={@notice = none}
        ></textarea>
      </label>
      <uploads.FileButton accept=".csv,.tsv,.txt" multiple={false} on.files={read_file(value)}>
        <Icon name={icons.file_spreadsheet}/>"Choose or drop a CSV file"
      </uploads.FileButton>
    </uploads.DropZone>
    <label>
      <input type="checkbox" checked={edit @starts_afresh}/>
      "Start a new tryout in place of this one"
    </label>
    if @starts_afresh and state.has_own_work {
      <p class="alert warning">{replacement_warning()}</p>
    }
    if not @text.is_blank() {
      <div class="field-row">
        if @asks_who {
          <label>
            "Marked by"
            <input autocomplete="off" placeholder="Optional" value={edit @marked_by}/>
          </label>
        }
        <DayField day={edit @day}/>
      </div>
      <small class="muted">
        if @asks_who {
          "If you say who marked this sheet, its columns are read as skills. "
        }
        "The day is for rows that give none."
      </small>
    }
    if @columns.first() is some(first) {
      <fieldset>
        <legend>
          "Which of these columns are {if first.is_skill { "skills" } else { "evaluators" }}?"
        </legend>
        for column in @columns key (column.heading, column.repeat) {
          <label>
            <input
              type="checkbox"
              checked={@ticks.is_ticked(column)}
              on.change={@ticks.set(column, checked)}
            />
            {column.heading}
          </label>
        }
      </fieldset>
    }
    if @outcome is :ready(_, changes) { <ImportPreview changes={changes}/> }
  </FormDialog>
}
