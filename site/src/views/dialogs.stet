// The dialog that's open, if any. Each names its subject by id, so it closes if that's removed.
import ../state
import ./player_sheet { PlayerSheet }

pub type Dialog = player(id: Int)

var current: Dialog? = none

pub fn open(dialog: Dialog) { @current = dialog }

pub fn close() { @current = none }

pub view OpenDialog() {
  dialog = @current else return

  match dialog {
    :player(id) => if state.standings.board.position_of(id) is some(child) {
      <PlayerSheet key={id} child={child} on.close={close()}/>
    }
  }
}
