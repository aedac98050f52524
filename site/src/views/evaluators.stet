// Who marks high and who marks low. Each circle has a chart of its own, since leans from different
// circles can't be compared.
import icons { Icon }
import widgets/menus
import ../rules/circle { Circle }
import ../rules/ratings { Lean }
import ../rules/tryout { Evaluator }
import ../state
import ./dialogs
import ./network { Network }
import ./words

pub view EvaluatorsScreen() {
  live circles = state.standings.ratings.circles
  live idle =
    state.tryout.evaluators.filter(evaluator => state.tryout.seen_count(evaluator.id) == 0)

  <div class="stack">
    <header class="intro">
      <hgroup>
        <h2>"Who marks high, and who marks low"</h2>
        <p>
          "Evaluators are compared on the children they both saw, so seeing a strong group doesn’t make anyone look generous."
        </p>
      </hgroup>
      <button on.click={dialogs.open(:new_evaluator)}>
        <Icon name={icons.plus}/>"Add evaluator"
      </button>
    </header>
    if state.tryout.evaluators.is_empty() {
      <p class="empty">"There are no evaluators yet."</p>
    } else {
      <div class="side-by-side">
        <div class="stack">
          for at, circle in @circles key at { <CircleChart circle={circle} is_main={at == 0}/> }
          if not @idle.is_empty() {
            <section class="card circle">
              <h3>"No scores yet"</h3>
              <ul>
                for evaluator in @idle { <Row evaluator={evaluator} lean={none} reach={1.0}/> }
              </ul>
            </section>
          }
        </div>
        <Network tryout={state.tryout} ratings={state.standings.ratings}/>
      </div>
    }
  </div>
}

view CircleChart(circle: Circle, is_main: Bool) {
  ratings = state.standings.ratings
  members = state.tryout.evaluators
    .filter(evaluator => circle.evaluators.has(evaluator.id))
    .sorted_by(evaluator => -circle.lean_of([evaluator.id]))
  leans = members.filter_map(evaluator => ratings.lean(evaluator.id))
  reach = max(1.0, leans.map(lean => lean.value.abs() + lean.margin).max() else 1.0)

  <section class="card circle" class.apart={not is_main}>
    <h3>
      if is_main { "Main circle " } else { "Not linked to the main circle " }
      <small>{words.children(circle.children)}</small>
    </h3>
    <p class="muted">
      if is_main {
        "Each bar is measured from this circle’s average, and is taken off that evaluator’s scores. The thin line is its margin of error."
      } else {
        "Nobody here shares a child with the main circle, so they aren’t compared with it. One second look can link them."
      }
    </p>
    <ul>
      for evaluator in members {
        <Row evaluator={evaluator} lean={ratings.lean(evaluator.id)} reach={reach}/>
      }
    </ul>
  </section>
}

view Row(evaluator: Evaluator, lean: Lean?, reach: F64) {
  <li>
    <div class="who">
      <b>{evaluator.name}</b>
      <small>
        "Saw {state.tryout.seen_count(evaluator.id)}"
        if not evaluator.is_available { " · Unavailable" }
      </small>
    </div>
    if lean is some(known) { <Bar lean={known} reach={reach}/> } else { <div class="no-bar"></div> }
    <span class="verdict">{lean.map(known => words.lean(known.value)) else "not compared"}</span>
    <Options evaluator={evaluator}/>
  </li>
}

// The track runs from `reach` points low to `reach` points high.
view Bar(lean: Lean, reach: F64) {
  scale = 50.0 / reach

  <div class="track" role="img" aria-label="Margin of error {words.points(lean.margin)}">
    <div
      class="bar"
      class.high={lean.value > 0.0}
      style.left="{50.0 + min(lean.value, 0.0) * scale}%"
      style.width="{lean.value.abs() * scale}%"
    ></div>
    <div
      class="whisker"
      style.left="{50.0 + (lean.value - lean.margin) * scale}%"
      style.width="{2.0 * lean.margin * scale}%"
    ></div>
  </div>
}

view Options(evaluator: Evaluator) {
  fn toggle() {
    (id, is_available) = (evaluator.id, not evaluator.is_available)
    state.change(tryout => {
      changed = Evaluator { ..(tryout.evaluator(id) else return), is_available }
      tryout.update_evaluator(changed)
    })
  }

  fn remove() {
    id = evaluator.id
    state.change(
      tryout => tryout.remove_evaluator(id),
      news: "{evaluator.name} and their scores are removed.",
    )
  }

  <menus.Menu class="ghost icon small" aria-label="Options for {evaluator.name}">
    view label() { <Icon name={icons.ellipsis_vertical}/> }
    <menus.CheckboxItem checked={evaluator.is_available} on.click={toggle()}>
      "Available for second looks"
    </menus.CheckboxItem>
    <menus.MenuItem on.click={dialogs.open(:edit_evaluator(evaluator.id))}>"Rename"</menus.MenuItem>
    <menus.MenuItem on.click={remove()}>"Remove, with their scores"</menus.MenuItem>
  </menus.Menu>
}
