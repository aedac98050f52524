// The skills that evaluators mark, and how much each counts. Each change is made at once.
import icons { Icon }
import unicode
import widgets/dialog
import ../rules/marks { Skill, Weight, overall }
import ../rules/pins { Move }
import ../rules/refusals
import ../rules/tryout { Tryout }
import ../state
import ./dialogs
import ./words

pub view SkillsDialog(on.close) {
  var typed = ""
  var problem: Text? = none

  // The id of the skill that's being edited, which another tab may remove.
  var subject: Int? = none

  // A weight can move more children than a toast names, and the board is behind this dialog.
  var moves = List<Move>()

  fn change(make_change: pure fn(edit Tryout), news: Str) {
    board = copy state.standings.board
    state.change(make_change, news: news)
    @moves = pins.moves_between(board, state.standings.board)
    @problem = none
    @subject = none
  }

  // The skill as it now is. If it has gone, the dialog says so.
  fn start_editing(id: Int) -> Skill? {
    @subject = id
    state.tryout.skill(id)
  }

  fn add() {
    name: Text = unicode.trim(@typed)
    @problem = refusals.skill_problem(state.tryout.skills, name, none)
    if @problem is not none { return }
    change(tryout => tryout.add_skill(name), "{name} is added.")
    @typed = ""
  }

  fn rename(id: Int, entered: Str) {
    skill = start_editing(id) else return
    renamed = Skill { ..skill, name: unicode.trim(entered) }
    @problem = refusals.skill_problem(state.tryout.skills, renamed.name, skill.id)
    if @problem is not none { return }
    change(tryout => tryout.update_skill(renamed), "{skill.name} is now called {renamed.name}.")
  }

  fn weigh(id: Int, weight: Weight) {
    skill = start_editing(id) else return
    weighed = Skill { ..skill, weight }
    change(tryout => tryout.update_skill(weighed), "{skill.name} has a weight of {weight}.")
  }

  // This reads nothing from the tryout first, so it needs no guard.
  fn remove(skill: Skill) {
    id = skill.id
    change(tryout => tryout.remove_skill(id), "{skill.name} and its marks are removed.")
  }

  <dialog.Dialog aria-label="Skills" on.close={on.close()}>
    <div class="stack">
      <h2>"Skills"</h2>
      <p class="muted">
        "An evaluator’s score for a child is the weighted average of the skills that they marked. Weights act within one evaluator’s score, so they do nothing if each evaluator marks one skill. Removing a skill removes its marks."
      </p>
      <ul tabindex="-1">
        for skill in state.tryout.skills {
          <li>
            if skill.id == overall.id {
              <b>{skill.name}</b>
            } else {
              <input
                autocomplete="off"
                aria-label="Name of {skill.name}"
                value={skill.name}
                on.focus={@subject = skill.id}
                on.change={dialogs.guard(() => rename(skill.id, value))}
              />
            }
            <select
              aria-label="Weight of {skill.name}"
              value={skill.weight}
              on.change={dialogs.guard(() => weigh(skill.id, value))}
            >
              for weight in 1..=5 { <option value="{weight}">"Weight {weight}"</option> }
            </select>
            if skill.id != overall.id {
              <button
                class="ghost icon danger"
                aria-label="Remove {skill.name}"
                on.click={remove(skill)}
              >
                <Icon name={icons.trash_2}/>
              </button>
            }
          </li>
        }
      </ul>
      <form on.submit={dialogs.guard(() => add())}>
        <input
          autocomplete="off"
          aria-label="New skill"
          placeholder="New skill"
          value={edit @typed}
        />
        <button>"Add skill"</button>
      </form>
      if @problem is some(message) { <p class="alert danger" role="alert">{message}</p> }
      if @subject is some(id) and state.tryout.skill(id) is none {
        <p class="alert danger" role="alert">"The skill was removed while you were editing it."</p>
      }
      if not @moves.is_empty() { <p class="alert moves">{words.every_move(@moves)}</p> }
      <footer class="row"><button class="primary end" on.click={on.close()}>"Done"</button></footer>
    </div>
  </dialog.Dialog>
}
