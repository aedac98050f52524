// Every rated child as a dot on one scale. Switching to plain averages shows what the correction
// does.
import ../rules/standings { Standings }
import ./dialogs
import ./swarm { Spot, arrange, scale_for }
import ./words

// With more children than this, the dots are too small to show a bib.
const most_with_bibs = 80
const axis_height = 20.0

pub view Lineup(standings: Standings) {
  var is_corrected = true

  live ratings = standings.ratings.by_child.map(rating => rating?.value)
  live averages = standings.board.players.map(player => player.average())
  live scale = scale_for((@ratings + @averages).filter_map(value => value))
  live has_bibs = @ratings.size <= most_with_bibs
  live diameter = if @has_bibs { 20.0 } else { 9.0 }
  live corrected = arrange(@ratings, @scale, @diameter)
  live plain = arrange(@averages, @scale, @diameter)

  // There's room for the taller of the two, so that switching doesn't move the board.
  live height =
    F64(((@corrected + @plain).filter_map(spot => spot?.row).max() else 0) + 1) * @diameter + 4.0

  if @ratings.all(rating => rating is none) { return }

  <figure class="screen-only">
    <figcaption>
      <div class="segmented">
        <button class="small" aria-pressed={@is_corrected} on.click={@is_corrected = true}>
          "Corrected"
        </button>
        <button class="small" aria-pressed={not @is_corrected} on.click={@is_corrected = false}>
          "Plain averages"
        </button>
      </div>
      <p class="effect">
        "Correcting for the evaluators changes the column of "
        <b>{words.children(standings.corrected_count())}</b>"."
      </p>
    </figcaption>
    <svg
      viewBox="0 {-@height} {swarm.width} {@height + axis_height}"
      role="img"
      aria-label="The children along the rating scale, colored by team"
    >
      for tick in @scale.low..=@scale.high {
        x = @scale.x(F64(tick))
        <line x1={x} x2={x} y1={-@height} y2="3"/>
        <text class="tick" x={x} y="13">"{tick}"</text>
      }
      for child, player in standings.board.players key player.id {
        spot = (if @is_corrected { @corrected[child] } else { @plain[child] }) else continue
        <Dot
          standings={standings}
          child={child}
          spot={spot}
          diameter={@diameter}
          has_bib={@has_bibs}
        />
      }
    </svg>
  </figure>
}

view Dot(standings: Standings, child: Size, spot: Spot, diameter: F64, has_bib: Bool) {
  player = standings.board.players[child]
  rating = words.points(standings.ratings.by_child[child]?.value)

  <g
    class="dot"
    role="presentation"
    class.in-doubt={standings.doubts[child] is not none}
    class.close={standings.doubts[child] is some(:close(_))}
    data-tier={words.tier(standings.board, standings.board.places[child])}
    data-tip="{player.child.name}: rated {rating}, plain average {words.points(player.average())}"
    style.translate="{spot.x}px {-(F64(spot.row) + 0.5) * diameter}px"
    on.click={dialogs.open(:player(player.id))}
  >
    <circle r={diameter * 0.44} stroke-width={diameter * 0.11}/>
    if has_bib { <text>{words.bib(player.child)}</text> }
  </g>
}
