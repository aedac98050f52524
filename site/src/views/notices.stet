// What someone needs to know before they start.
import ../state
import ./dialogs

pub view Notices() {
  if state.is_unreadable {
    <p class="alert danger screen-only" role="alert">
      "The tryout that was saved in this browser can’t be read, so this is the sample. If you saved a copy, open that."
    </p>
  }
  if state.standings.is_cut_short {
    <p class="alert warning" role="alert">
      "There are too many ways to share out these goalkeepers, so none is held back for a lower team. Check each team’s goalkeepers, and pin some to the teams that are short."
    </p>
  }
  if state.tryout.is_sample {
    <aside class="welcome screen-only">
      <p>
        <b>"Fair teams from uneven scores. "</b>
        "Some volunteers mark high and some mark low, so the board corrects for that before it proposes teams. These children are made up."
      </p>
      <button class="small primary" on.click={dialogs.open(:new_tryout)}>"Start your own"</button>
    </aside>
  } else if state.tryout.players.is_empty() {
    <aside class="welcome screen-only">
      <p>
        <b>"There are no children yet. "</b>
        "Paste the roster and its scores from a spreadsheet, or add the children one at a time."
      </p>
      <button class="small primary" on.click={dialogs.open(:import_sheet)}>
        "Paste a spreadsheet"
      </button>
    </aside>
  }
}
