import unicode
import ../rules/tryout { RosterSize, Tryout }
import ../state
import ./file_menu { replacement_warning }
import ./form_dialog { FormDialog }

type TeamCount = Int where 1 <= it <= 20, "Start with from 1 to 20 teams."

pub view NewTryoutForm(on.close) {
  var title = ""
  var teams: TeamCount? = 3
  var size: RosterSize? = 12
  var problem: Text? = none

  fn start() {
    if not @title.is_blank() and @teams is some(count) and @size is some(places) {
      var tryout = Tryout(unicode.trim(@title))
      tryout.add_plain_teams(count, places)
      state.replace(tryout, news: "The new tryout is ready.")
      on.close()
    } else {
      @problem = "Fill in all three boxes. You can change them later."
    }
  }

  <FormDialog
    title="Start a new tryout"
    accept="Start"
    problem={@problem}
    on.submit={start()}
    on.close={on.close()}
  >
    <label>
      "Name" <input autocomplete="off" placeholder="U10 girls, fall" value={edit @title}/>
    </label>
    <div class="field-row">
      <label>"Teams" <input inputmode="numeric" value={edit @teams}/></label>
      <label>"Roster size" <input inputmode="numeric" value={edit @size}/></label>
    </div>
    if state.has_own_work { <p class="alert warning">{replacement_warning()}</p> }
  </FormDialog>
}

pub view RenameForm(on.close) {
  var opened = state.tryout.title
  var typed = state.tryout.title
  var problem: Text? = none

  fn save() {
    title: Text = unicode.trim(@typed)
    if title == @opened { return on.close() }
    if title.is_empty() {
      @problem = "Enter a name."
      return
    }

    // Someone who names the sample has made it their own.
    state.change(tryout => (tryout.title, tryout.is_sample) = (copy title, false))
    on.close()
  }

  <FormDialog
    title="Rename this tryout"
    accept="Save"
    problem={@problem}
    on.submit={save()}
    on.close={on.close()}
  >
    <label>"Name" <input autocomplete="off" value={edit @typed}/></label>
  </FormDialog>
}
