import unicode
import ../rules/refusals
import ../rules/tryout { Evaluator }
import ../state
import ./form_dialog { FormDialog }

// Renames an evaluator, or adds one if `evaluator` is none.
pub view EvaluatorForm(evaluator: Evaluator?, on.close) {
  var opened: Text? = evaluator?.name
  var typed = evaluator?.name else ""
  var problem: Text? = none
  live now: Evaluator? = if evaluator?.id is some(id) { state.tryout.evaluator(id) } else { none }

  fn save() {
    name: Text = unicode.trim(@typed)
    if name == @opened { return on.close() }
    @problem = refusals.evaluator_problem(state.tryout.evaluators, name, evaluator?.id)
    if @problem is not none { return }
    if @now is some(now) {
      renamed = Evaluator { ..now, name }
      state.change(tryout => tryout.update_evaluator(renamed))
    } else {
      state.change(tryout => tryout.add_evaluator(name))
    }

    on.close()
  }

  <FormDialog
    title={if evaluator is none { "Add an evaluator" } else { "Rename evaluator" }}
    accept="Save"
    problem={@problem}
    on.submit={save()}
    on.close={on.close()}
  >
    <label>"Name" <input autocomplete="off" value={edit @typed}/></label>
  </FormDialog>
}
