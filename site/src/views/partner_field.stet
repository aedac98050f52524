import text_search
import widgets/combobox
import ../rules/names { find_name, key_of }
import ../rules/tryout { Player }
import ../state

data Choice { id: Int?, label: Text }

const nobody = Choice { id: none, label: "Nobody" }

// The child whom this one goes with. Typing any part of a name narrows the list.
pub view PartnerField(player: Player) {
  var typed: Text? = none

  live offered = choices_for(state.tryout.players, player.id)
  live chosen = @offered.first_where(choice => choice.id == player.goes_with) else nobody
  live matches = matching(@offered, key_of(@typed else ""))

  fn choose(choice: Choice) {
    @typed = none
    if choice.id is some(id) { state.pair(player.id, id) } else { state.end_pair(player.id) }
  }

  // A whole name counts without being picked, and an emptied box means nobody.
  fn finish_typing() {
    text = copy (@typed else return)
    @typed = none
    if text.is_blank() { return choose(nobody) }
    choose(copy @offered[find_name(@offered.map(choice => choice.label), text) else return])
  }

  <label>
    "Goes with"
    <div>
      <combobox.Combobox
        mode={if @typed is none { :suggest } else { :auto_highlight }}
        placeholder={nobody.label}
        text={@typed else if @chosen == nobody { "" } else { @chosen.label }}
        options={@matches}
        on.input={@typed = value}
        on.pick={choose(value)}
        on.blur={finish_typing()}
      >
        view row(choice) { {choice.label} }
      </combobox.Combobox>
    </div>
  </label>
}

// Namesakes are told apart by their bibs.
fn choices_for(players: [Player], id: Int) -> List<Choice> {
  var counts = Map<Text, Int>()
  for player in players { counts.get_or_insert(key_of(player.child.name), 0) += 1 }

  free = players.filter(other => other.can_go_with(id)).map(other => {
    name = other.child.name
    bib = if counts[key_of(name)] > 1 { other.child.bib } else { none }
    Choice { id: other.id, label: bib.map(number => "{name} (bib {number})") else name }
  })

  [nobody] + free.sorted_by(choice => key_of(choice.label))
}

// Enter picks the first, so the names that begin with what was typed lead.
fn matching(choices: [Choice], typed: Str) -> List<Choice> {
  choices
    .filter(choice => {
      key = key_of(choice.label)

      // A search for Bo mustn't end a pair.
      if choice == nobody { key.starts_with(typed) } else { text_search.contains(key, typed) }
    })
    .sorted_by(choice => not key_of(choice.label).starts_with(typed))
}
