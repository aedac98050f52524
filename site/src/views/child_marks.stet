// The parts of a child's sheet that are about skills and days.
import ../rules/marks { Slot, days_of, overall, skill_average }
import ../rules/sheets/cells { to_day }
import ../rules/tryout { Evaluator, Player, Score }
import ../state
import ./day_field { DayField }
import ./dialogs
import ./score_field { MarkField }

pub view SkillAverages(player: Player) {
  // With only plain scores, this would repeat the plain average.
  if state.tryout.skills.size == 1 and player.breakdowns.is_empty() { return }

  given = player.scores.keys().map(id => player.marks_from(id))

  <section>
    <h3>"Skills " <small>"Plain averages, uncorrected"</small></h3>
    <dl class="skill-averages">
      for skill in state.tryout.skills {
        average = skill_average(given, skill.id)
        if average is none and skill.id == overall.id { continue }
        <div><dt>{skill.name}</dt><dd>{average.map(score => "{score}") else "–"}</dd></div>
      }
    </dl>
  </section>
}

// One evaluator's marks, with a row for each skill and a column for each day that they've marked.
pub view MarkGrid(player: Player, evaluator: Evaluator) {
  given = player.marks_from(evaluator.id)
  days = days_of(given)

  <div class="mark-grid" id="marks-{evaluator.id}" tabindex="-1">
    <table aria-label="{evaluator.name}’s marks">
      <thead>
        <tr>
          <th scope="col">"Skill"</th>
          for day in days key (day else -1) {
            <th scope="col">{state.tryout.day_name(day) else "No day"}</th>
          }
        </tr>
      </thead>
      <tbody>
        for skill in state.tryout.skills {
          if not given.any((slot, _) => slot.skill == skill.id) { continue }
          <tr>
            <th scope="row">{skill.name}</th>
            for day in days key (day else -1) {
              on_day = state.tryout.day_name(day).map(name => " on {name}") else ""
              <td>
                <MarkField
                  player={player}
                  evaluator={evaluator}
                  slot={Slot { skill: skill.id, day }}
                  label="{evaluator.name}’s mark for {skill.name}{on_day}"
                />
              </td>
            }
          </tr>
        }
      </tbody>
    </table>
  </div>
}

pub view AddMark(player: Player) {
  var evaluator_id: Int? = none
  var skill_id = overall.id
  var day = ""
  var mark: Score? = none
  var problem: Text? = none

  fn add() {
    @problem = "Choose an evaluator and a skill, and enter a mark from 1 to 10."
    by = state.tryout.evaluator(@evaluator_id else return)?.id else {
      @problem = "The evaluator was removed. Choose another."
      return
    }

    skill = state.tryout.skill(@skill_id)?.id else {
      @problem = "The skill was removed. Choose another."
      return
    }

    (child, named, number) = (player.id, to_day(@day), @mark else return)
    state.change(tryout => {
      slot = Slot { skill, day: named.map(name => tryout.enter_day(name)) }
      tryout.set_mark(child, by, slot, number)
    })

    @mark = none
    @problem = none
  }

  <details>
    <summary>"Add a mark for a skill or a day"</summary>
    <form on.submit={dialogs.guard(() => add())}>
      <div class="field-row">
        <label>
          "Evaluator"
          <select value={edit @evaluator_id}>
            <option value="">"Choose…"</option>
            for evaluator in state.tryout.evaluators {
              <option value="{evaluator.id}">{evaluator.name}</option>
            }
          </select>
        </label>
        <label>
          "Skill"
          <select value={edit @skill_id}>
            for skill in state.tryout.skills { <option value="{skill.id}">{skill.name}</option> }
          </select>
        </label>
      </div>
      <div class="field-row">
        <DayField day={edit @day}/>
        <label>"Mark" <input inputmode="decimal" autocomplete="off" value={edit @mark}/></label>
      </div>
      if @problem is some(message) { <p class="alert danger" role="alert">{message}</p> }
      <button>"Add mark"</button>
    </form>
  </details>
}
