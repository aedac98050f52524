// A board that places young soccer players into tiers, after correcting for generous and strict
// evaluators.
import widgets/tooltips
import ./state
import ./views/board { BoardScreen }

view Page() {
  <div class="app">
    <header class="masthead">
      <hgroup>
        <p>"Tryout Tier Board"</p>
        <h1>{state.tryout.title}</h1>
      </hgroup>
    </header>
    <main><BoardScreen/></main>
    <tooltips.Tooltips/>
  </div>
}
