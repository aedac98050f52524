// The second-look list as it's printed, with a slip for each evaluator. A slip has no ratings or
// teams on it, so that the evaluator comes to each child fresh.
import ../rules/second_look { rivals_of }
import ../rules/standings { Standings }
import ../state
import ./words

pub view Slips() {
  <div class="slips">
    for evaluator in state.tryout.evaluators {
      <Slip
        heading="Second look: {evaluator.name}"
        watched={state.standings.to_watch(evaluator.id)}
      />
    }
    <Slip heading="Still need a fresh evaluator" watched={state.standings.to_watch(none)}/>
  </div>
}

view Slip(heading: Str, watched: [Size]) {
  if watched.is_empty() { return }

  <section class="slip">
    <h2>{heading}</h2>
    <p>
      "{state.tryout.title}. Score each child from 1 to 10. Leave the box blank if you didn’t see them."
    </p>
    <ul>
      for child in watched {
        who = state.tryout.players[child].child
        <li>
          <b class="bib">{words.bib(who)}</b>
          <span class="child"><b>{who.name}</b>" "<small>{words.about(who)}</small></span>
          <span class="alongside">{alongside(state.standings, child, watched)}</span>
          <span class="box"></span>
        </li>
      }
    </ul>
  </section>
}

// Names the child's rivals who are on the same slip.
fn alongside(standings: Standings, child: Size, watched: [Size]) -> Text {
  rivals = rivals_of(child, standings.doubts).filter(rival => watched.has(rival))
  names = rivals.map(rival => standings.board.players[rival].child.name)
  if names.is_empty() { "" } else { "Watch alongside {words.listed(names)}" }
}
