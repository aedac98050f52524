// A board that places young soccer players into tiers, after correcting for generous and strict
// evaluators.
import widgets/dialog
import widgets/shortcuts { Command }
import widgets/tabs
import widgets/toasts
import widgets/tooltips
import ./state
import ./views/board { BoardScreen }
import ./views/dialogs { OpenDialog }
import ./views/evaluators { EvaluatorsScreen }
import ./views/masthead { Masthead, Screen }
import ./views/notices { Notices }
import ./views/scores { ScoresScreen }
import ./views/second_look { SecondLookScreen }

type Shortcut = undo | redo

const commands: List<Command<Shortcut>> = [
  Command { id: :undo, label: "Undo", keys: "mod+z" },
  Command { id: :redo, label: "Redo", keys: "mod+shift+z" },
]

view Page() {
  var screen = Screen.board
  var listener = shortcuts.Listener()

  <div
    class="app"
    on.keydown={match @listener.press(event, commands) else return {
      :undo => state.undo()
      :redo => state.redo()
    }}
  >
    <Masthead screen={edit @screen}/>
    if @screen == :board { <Notices/> }
    <main>
      <tabs.Panel id="screens">
        match @screen {
          :board => <BoardScreen/>
          :second_look => <SecondLookScreen/>
          :evaluators => <EvaluatorsScreen/>
          :scores => <ScoresScreen/>
        }
      </tabs.Panel>
    </main>
    <OpenDialog/>
    <dialog.ConfirmDialog/>
    <toasts.ToastList/>
    <tooltips.Tooltips/>
  </div>
}
