// The dialog that's open, if any. Each names its subject by id, and gives way to a notice if that
// goes.
import widgets/dialog
import ../rules/tryout { Tryout }
import ../state
import ./child_form { ChildForm }
import ./evaluator_form { EvaluatorForm }
import ./file_menu { OpenCopy }
import ./import_form { ImportForm }
import ./player_sheet { PlayerSheet }
import ./skills { SkillsDialog }
import ./team_form { TeamForm }
import ./tryout_forms { NewTryoutForm, RenameForm }

pub type Dialog =
  | player(id: Int)
  | new_child
  | edit_child(id: Int)
  | new_team
  | edit_team(id: Int)
  | new_evaluator
  | edit_evaluator(id: Int)
  | skills
  | import_sheet
  | new_tryout
  | rename_tryout
  | open_copy

var current: Dialog? = none

// The id of the tryout that it was opened in.
var opened_in = 0

// Why the open dialog can't be used any more, if it can't.
live lapse: Text? = lapse_of(@current, @opened_in, state.tryout)

fn lapse_of(opened: Dialog?, tryout_id: Int, tryout: Tryout) -> Text? {
  match try opened {
    :new_tryout | :open_copy => none
    _ if tryout.id != tryout_id => "The tryout was replaced"
    :player(id) | :edit_child(id) if tryout.player(id) is none => "The child was removed"
    :edit_team(id) if tryout.team(id) is none => "The team was removed"
    :edit_evaluator(id) if tryout.evaluator(id) is none => "The evaluator was removed"
    else => none
  }
}

pub fn open(next: Dialog) { (@current, @opened_in) = (next, state.tryout.id) }

// Guards a form against another tab. It brings the tryout up to date, and calls `save` only if the
// dialog's subject is still there. Otherwise OpenDialog says why nothing was changed.
//
// In `save`, live values show the tryout as it now is, while a view's parameters are as last drawn.
pub fn guard(save: fn()) {
  state.catch_up()
  if @lapse is none { save() }
}

pub fn close() { @current = none }

pub view OpenDialog() {
  if @lapse is some(reason) {
    <dialog.AlertDialog aria-label="Nothing was changed" on.close={close()}>
      <div class="stack">
        <h2>"Nothing was changed"</h2>
        <p>"{reason} while this was open. Anything that you hadn’t saved in it is dropped."</p>
        <footer class="row"><button class="primary end" on.click={close()}>"OK"</button></footer>
      </div>
    </dialog.AlertDialog>
    return
  }

  shown = @current else return

  match shown {
    :player(id) => if state.standings.board.position_of(id) is some(child) {
      <PlayerSheet key={id} child={child} on.close={close()}/>
    }
    :new_child => <ChildForm key="new" player={none} on.close={close()}/>
    :edit_child(id) => if state.tryout.player(id) is some(player) {
      <ChildForm key={id} player={player} on.close={open(:player(id))}/>
    }
    :new_evaluator => <EvaluatorForm key="new" evaluator={none} on.close={close()}/>
    :edit_evaluator(id) => if state.tryout.evaluator(id) is some(evaluator) {
      <EvaluatorForm key={id} evaluator={evaluator} on.close={close()}/>
    }
    :skills => <SkillsDialog on.close={close()}/>
    :import_sheet => <ImportForm previewed={state.tryout} on.close={close()}/>
    :new_tryout => <NewTryoutForm on.close={close()}/>
    :rename_tryout => <RenameForm on.close={close()}/>
    :open_copy => <OpenCopy on.close={close()}/>
    :new_team => <TeamForm key="new" team={none} on.close={close()}/>
    :edit_team(id) => if state.tryout.team(id) is some(team) {
      <TeamForm key={id} team={team} on.close={close()}/>
    }
  }
}
