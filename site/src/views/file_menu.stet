// Starting, saving and opening whole tryouts.
import browser
import icons { Icon }
import json { Json, RawJson }
import uploads
import widgets/dialog
import widgets/menus
import ../rules/sheets/export
import ../rules/sample { sample }
import ../rules/tryout { Tryout }
import ../state
import ./dialogs

pub view FileMenu() {
  <menus.Menu class="ghost" aria-label="Tryout menu">
    view label() {
      <Icon name={icons.menu}/><span class="wide-only">"Tryout"</span>
    }
    <menus.MenuItem on.click={dialogs.open(:new_tryout)}>"Start a new tryout"</menus.MenuItem>
    <menus.MenuItem on.click={dialogs.open(:rename_tryout)}>"Rename this tryout"</menus.MenuItem>
    <menus.MenuItem on.click={dialogs.open(:skills)}>"Skills"</menus.MenuItem>
    <menus.MenuItem on.click={load_sample()}>"Load the sample"</menus.MenuItem>
    <hr/>
    <menus.MenuItem on.click={download(" rosters.csv", export.rosters_csv(state.standings))}>
      "Download the rosters"
    </menus.MenuItem>
    <menus.MenuItem on.click={download(" scores.csv", export.scores_csv(state.tryout))}>
      "Download the scores"
    </menus.MenuItem>
    <hr/>
    <menus.MenuItem on.click={download(".json", json.encode(state.tryout))}>
      "Save a copy"
    </menus.MenuItem>
    <menus.MenuItem on.click={dialogs.open(:open_copy)}>"Open a saved copy"</menus.MenuItem>
  </menus.Menu>
}

fn download(ending: Str, contents: Str) {
  Files.download(File([contents], "{state.tryout.title}{ending}"))
}

action load_sample() {
  skip if running

  if state.has_own_work
      and not await dialog.confirm(
        "Load the sample?",
        detail: replacement_warning(),
        accept: "Replace",
        is_destructive: true,
      ) {
    return
  }

  state.replace(sample(), news: "The sample is loaded.")
}

pub fn replacement_warning() -> Text {
  "This takes the place of “{state.tryout.title}”. To keep that, choose “Save a copy” first."
}

// A Tryout's lists have defaults, so by itself it would read any JSON that has a title.
data Outline { players: List<RawJson>, evaluators: List<RawJson>, teams: List<RawJson> }
Outline is Json

fn read_copy(text: Str) -> Tryout? {
  _ = try json.try_decode<Outline>(text)
  json.try_decode<Tryout>(text)
}

pub view OpenCopy(on.close) {
  var is_unreadable = false

  action open(files: List<File>) {
    restart if running

    text = await Files.read_text(files.first() else return)
    tryout = read_copy(text else "") else {
      @is_unreadable = true
      return
    }

    state.replace(tryout, news: "Opened “{tryout.title}”.")
    await on.close()
  }

  <dialog.Dialog aria-label="Open a saved copy" on.close={on.close()}>
    <uploads.DropZone class="stack" on.files={open(value)}>
      <h2>"Open a saved copy"</h2>
      <p>
        "A copy has the children, scores, teams, pins and pairs, so another coach can carry on from it."
      </p>
      if state.has_own_work { <p class="alert warning">{replacement_warning()}</p> }
      if @is_unreadable {
        <p class="alert danger" role="alert">
          "That isn’t a saved tryout. For a spreadsheet, use “Import a sheet”."
        </p>
      }
      <div class="row">
        <button class="end" on.click={on.close()}>"Cancel"</button>
        <uploads.FileButton class="primary" accept=".json" multiple={false} on.files={open(value)}>
          "Choose a file"
        </uploads.FileButton>
      </div>
    </uploads.DropZone>
  </dialog.Dialog>
}
