// The dialog that's open, if any. Each names its subject by id, so it closes if that's removed.
import ../state
import ./child_form { ChildForm }
import ./evaluator_form { EvaluatorForm }
import ./file_menu { OpenCopy }
import ./import_form { ImportForm }
import ./player_sheet { PlayerSheet }
import ./skills { SkillsDialog }
import ./team_form { TeamForm }
import ./tryout_forms { NewTryoutForm, RenameForm }

pub type Dialog =
  | player(id: Int)
  | new_child
  | edit_child(id: Int)
  | new_team
  | edit_team(id: Int)
  | new_evaluator
  | edit_evaluator(id: Int)
  | skills
  | import_sheet
  | new_tryout
  | rename_tryout
  | open_copy

var current: Dialog? = none

pub fn open(dialog: Dialog) { @current = dialog }

pub fn close() { @current = none }

pub view OpenDialog() {
  dialog = @current else return

  match dialog {
    :player(id) => if state.standings.board.position_of(id) is some(child) {
      <PlayerSheet key={id} child={child} on.close={close()}/>
    }
    :new_child => <ChildForm key="new" player={none} on.close={close()}/>
    :edit_child(id) => if state.tryout.player(id) is some(player) {
      <ChildForm key={id} player={player} on.close={open(:player(id))}/>
    }
    :new_evaluator => <EvaluatorForm key="new" evaluator={none} on.close={close()}/>
    :edit_evaluator(id) => if state.tryout.evaluator(id) is some(evaluator) {
      <EvaluatorForm key={id} evaluator={evaluator} on.close={close()}/>
    }
    :skills => <SkillsDialog on.close={close()}/>
    :import_sheet => <ImportForm on.close={close()}/>
    :new_tryout => <NewTryoutForm on.close={close()}/>
    :rename_tryout => <RenameForm on.close={close()}/>
    :open_copy => <OpenCopy on.close={close()}/>
    :new_team => <TeamForm key="new" team={none} on.close={close()}/>
    :edit_team(id) => if state.tryout.teams.first_where(team => team.id == id) is some(team) {
      <TeamForm key={id} team={team} on.close={close()}/>
    }
  }
}
