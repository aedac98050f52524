import unicode
import ../rules/edits { edited_child }
import ../rules/refusals
import ../rules/tryout { Age, Bib, Child, Player }
import ../state
import ./form_dialog { FormDialog }

// Edits a child's details, or adds a child if `player` is none.
pub view ChildForm(player: read Player?, on.close) {
  var opened: Child? = player?.child
  var name = player?.child.name else ""
  var age: Age? = player?.child.age
  var bib: Bib? = player?.child.bib
  var is_keeper = player?.child.is_keeper else false
  var problem: Text? = none
  live now: Child? = if player?.id is some(id) { state.tryout.player(id)?.child } else { none }

  fn save() {
    known_age = @age else {
      @problem = "Enter the child’s age, so that the age limits can be kept."
      return
    }

    typed = Child { name: unicode.trim(@name), age: known_age, bib: @bib, is_keeper: @is_keeper }
    child = if @opened is some(opened) and @now is some(now) {
      edited_child(opened, typed, now)
    } else {
      typed
    }

    @problem = refusals.child_problem(state.tryout.players, child, player?.id)
    if @problem is not none { return }
    if player?.id is some(id) {
      state.change(tryout => tryout.describe_player(id, child))
    } else {
      state.change(tryout => tryout.add_player(child), news: "{child.name} is added.")
    }

    on.close()
  }

  <FormDialog
    title={if player is none { "Add a child" } else { "Edit details" }}
    accept="Save"
    problem={@problem}
    on.submit={save()}
    on.close={on.close()}
  >
    <label>"Name" <input autocomplete="off" value={edit @name}/></label>
    <div class="field-row">
      <label>"Age this season" <input inputmode="numeric" value={edit @age}/></label>
      <label>"Bib" <input inputmode="numeric" placeholder="Optional" value={edit @bib}/></label>
    </div>
    <label><input type="checkbox" checked={edit @is_keeper}/>"Goalkeeper"</label>
  </FormDialog>
}
