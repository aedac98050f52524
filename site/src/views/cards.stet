// A child's card on the board.
import icons { Icon }
import ../rules/doubts { Doubt }
import ../rules/standings { Standings }
import ../rules/tryout { Child }
import ../state
import ./dialogs
import ./words

pub data Partner { name: Text, is_apart: Bool }

pub data Card {
  id: Int,
  child: Child,
  rating: F64?,
  doubt: Doubt?,
  may_rise: Bool,
  is_pinned: Bool,
  // The column that plain averages would have put the child in, if that's a different one.
  uncorrected: Text?,
  has_risen: Bool,
  // A team that has room, if only the child's age keeps them from it.
  too_old_for: Text?,
  partner: Partner?,
}

pub fn card_of(standings: Standings, child: Size) -> Card {
  player = standings.board.players[child]
  (place, plain_place) = (standings.board.places[child], standings.uncorrected.places[child])
  is_waiting = player.pin is none and not player.scores.is_empty()
  Card {
    id: player.id,
    child: player.child,
    rating: standings.ratings.by_child[child]?.value,
    doubt: standings.doubts[child],
    may_rise: standings.may_rise_to[child] is not none,
    is_pinned: player.pin is not none,
    uncorrected: if place == plain_place { none } else { standings.board.column_name(plain_place) },
    has_risen: place < plain_place,
    too_old_for: if is_waiting {
      standings.board.barred_from(child).map(team => standings.board.column_name(team))
    } else {
      none
    },
    partner: standings.board.partner_of(child).map(other => Partner {
      name: standings.board.players[other].child.name,
      is_apart: standings.board.places[other] != place,
    }),
  }
}

pub view PlayerCard(card: Card) {
  <div class="player" class.moved={state.just_moved.has(card.id)}>
    <Shirt child={card.child}/>
    <div class="headline">
      <button class="plain name" on.click={dialogs.open(:player(card.id))}>
        {card.child.name}
      </button>
      if card.is_pinned { <Unpin card={card}/> }
      if card.uncorrected is some(column) { <Shift column={column} has_risen={card.has_risen}/> }
      <b class="rating">{words.points(card.rating)}</b>
    </div>
    <small>
      <span class="age">
        "Age {card.child.age}"
        if card.too_old_for is some(team) { ", over for {team}" }
      </span>
      if card.child.is_keeper { <abbr class="keeper" title="Goalkeeper">"GK"</abbr> }
      if card.doubt is some(doubt) {
        <DoubtTag doubt={doubt}/>
      } else if card.may_rise {
        <RiseTag/>
      }
      if card.partner is some(partner) { <PartnerTag partner={partner}/> }
    </small>
  </div>
}

view PartnerTag(partner: Partner) {
  <span class="partner" class.apart={partner.is_apart}>
    if partner.is_apart { "Apart from {partner.name}" } else { "With {partner.name}" }
  </span>
}

view Unpin(card: Card) {
  <button
    class="plain pin"
    aria-label="Unpin {card.child.name}"
    data-tip="Pinned by a coach. Click to unpin."
    on.click={state.unpin(card.id)}
  >
    <Icon name={icons.pin}/>
  </button>
}

view Shift(column: Str, has_risen: Bool) {
  live tip = words.without_correction(column)

  <span class="shift" class.risen={has_risen} role="img" aria-label={@tip} data-tip={@tip}>
    <Icon name={if has_risen { icons.arrow_up } else { icons.arrow_down }}/>
  </span>
}

pub view Shirt(child: Child) {
  <span class="shirt" class.in-goal={child.is_keeper}>{words.bib(child)}</span>
}

pub view DoubtTag(doubt: Doubt) {
  <span class="doubt" class.close={doubt is :close(_)}>{words.doubt_label(doubt)}</span>
}

pub view RiseTag() { <span class="doubt">"May move up"</span> }
