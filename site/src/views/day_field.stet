import text_search
import widgets/combobox
import ../state

// A box for any day's name, which suggests those that the tryout has.
pub view DayField(edit day: Text) {
  live matches = state.tryout.days.filter(name => name != @day and text_search.contains(name, @day))

  <label>
    "Day"
    <div>
      <combobox.Combobox
        placeholder="Optional"
        no_options=""
        text={@day}
        options={@matches}
        on.input={@day = value}
        on.pick={@day = value}
      >
        view row(name) { {name} }
      </combobox.Combobox>
    </div>
  </label>
}
