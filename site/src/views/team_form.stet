import unicode
import ../rules/edits { edited_team }
import ../rules/refusals
import ../rules/tryout { Age, KeeperCount, Limits, RosterSize, Team }
import ../state
import ./form_dialog { FormDialog }

// Edits a team, or adds one at the bottom if `team` is none.
pub view TeamForm(team: Team?, on.close) {
  // A new team starts out like the one above it.
  live start = team?.limits else state.tryout.teams.last()?.limits else Limits { size: 12 }

  var opened = team
  var name = team?.name else ""
  var size: RosterSize? = @start.size
  var max_age: Age? = @start.max_age
  var keepers: KeeperCount? = @start.keepers
  var problem: Text? = none
  live now: Team? = if team?.id is some(id) { state.tryout.team(id) } else { none }

  fn save() {
    var trimmed: Text = unicode.trim(@name)
    var limits = Limits {
      size: @size else return refuse("Enter the roster size."),
      max_age: @max_age,
      keepers: @keepers else 0,
    }

    if @opened is some(opened) and @now is some(now) {
      saved = edited_team(opened, Team { ..opened, name: trimmed, limits }, now)
      (trimmed, limits) = (saved.name, saved.limits)
    }

    if limits.keepers > limits.size {
      return refuse("A team can’t have more goalkeepers than places.")
    }

    if refusals.team_problem(state.tryout.teams, trimmed, team?.id) is some(message) {
      return refuse(message)
    }

    if team?.id is some(id) {
      state.change(tryout => tryout.update_team(Team { id, name: trimmed, limits }))
    } else {
      state.change(tryout => tryout.add_team(trimmed, limits))
    }

    on.close()
  }

  fn refuse(message: Str) { @problem = message }

  <FormDialog
    title={if team is none { "Add a team" } else { "Edit team" }}
    accept="Save"
    problem={@problem}
    on.submit={save()}
    on.close={on.close()}
  >
    <label>"Name" <input autocomplete="off" value={edit @name}/></label>
    <div class="field-row">
      <label>"Roster size" <input inputmode="numeric" value={edit @size}/></label>
      <label>
        "Oldest age" <input inputmode="numeric" placeholder="Any" value={edit @max_age}/>
      </label>
      <label>"Goalkeepers" <input inputmode="numeric" value={edit @keepers}/></label>
    </div>
  </FormDialog>
}
