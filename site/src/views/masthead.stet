// The tryout's name, the tabs and the tools.
import icons { Icon }
import widgets/tabs
import ../state
import ./dialogs
import ./file_menu { FileMenu }

pub table Screen | label: Str {
  board          | "Board"
  second_look    | "Second look"
  evaluators     | "Evaluators"
  scores         | "Scores"
}

pub view Masthead(edit screen: Screen) {
  <header class="masthead dark">
    <hgroup>
      <p>"Tryout Tier Board"</p>
      <h1>{state.tryout.title}</h1>
    </hgroup>
    <tabs.Tabs
      id="screens"
      aria-label="Screens"
      items={Screen.all}
      selected={@screen}
      on.select={@screen = value}
    >
      view label(tab) {
        {tab.label}
        if tab == :second_look and state.standings.listed_count() > 0 {
          <span class="tally">"{state.standings.listed_count()}"</span>
        }
      }
    </tabs.Tabs>
    <div class="tools">
      <button
        class="ghost icon"
        aria-label="Undo"
        data-tip="Undo"
        disabled={not state.can_undo}
        on.click={state.undo()}
      >
        <Icon name={icons.undo_2}/>
      </button>
      <button
        class="ghost icon"
        aria-label="Redo"
        data-tip="Redo"
        disabled={not state.can_redo}
        on.click={state.redo()}
      >
        <Icon name={icons.redo_2}/>
      </button>
      <button class="ghost" aria-label="Import a sheet" on.click={dialogs.open(:import_sheet)}>
        <Icon name={icons.upload}/><span class="wide-only">"Import a sheet"</span>
      </button>
      <FileMenu/>
    </div>
  </header>
}
