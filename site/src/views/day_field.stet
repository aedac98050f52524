import ../state

// A box for any day's name, which suggests those that the tryout has.
pub view DayField(edit day: Text, placeholder: Str) {
  <label>
    "Day" <input autocomplete="off" list="days" placeholder={placeholder} value={edit @day}/>
  </label>
  <datalist id="days">
    for name in state.tryout.days { <option value={name}></option> }
  </datalist>
}
