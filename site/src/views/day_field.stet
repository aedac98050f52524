import ../state

// A box for any day's name, which suggests those that the tryout has.
pub view DayField(edit day: Text) {
  <label>
    "Day" <input autocomplete="off" list="days" placeholder="Optional" value={edit @day}/>
  </label>
  <datalist id="days">
    for name in state.tryout.days { <option value={name}></option> }
  </datalist>
}
