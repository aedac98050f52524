import test_tabs { BrowserTab, css }
import ../rules/tryout { Child, Limits, Tryout }
import ./pages {
  card, choose_for, columns, edit_details, last_toast, open_with, place, refusal, small_tryout,
}

with test_tabs

fn save(tab: BrowserTab, fields: [(Str, Str)]) {
  for (label, text) in fields { tab.type(label, text) }

  tab.click("Save")
}

test "a new child needs a name, an age and a bib of their own" {
  tab = open_with(small_tryout())
  tab.click("Add child")
  save(tab, [("Name", " ava ")])
  expect refusal(tab).starts_with("Enter the child’s age")
  save(tab, [("Age this season", "10")])
  expect refusal(tab) == "Ava is already entered. If there are two, give each a bib."
  save(tab, [("Bib", "2")])
  expect refusal(tab) == "Ben already has bib 2."
  save(tab, [("Bib", "20"), ("Name", " ")])
  expect refusal(tab) == "Enter the child’s name."
  save(tab, [("Name", "Ava")])
  expect columns(tab) == ["Ava Ben", "Cy Dee Flo", "Gus Ava Eve"]
}

test "a form that's canceled changes nothing, and starts afresh" {
  tab = open_with(small_tryout())
  tab.click("Add child")
  tab.type("Name", "Half")
  tab.click("Cancel")
  tab.click("Add child")
  expect tab.value("Name") == "" and tab.count(css(".player")) == 7
}

test "a corrected age takes a pinned child off a team that they're too old for" {
  tab = open_with(small_tryout())
  place(tab, "Ava", "Pin to Reds")
  edit_details(tab, "Ava")
  save(tab, [("Age this season", "12")])
  expect columns(tab) == ["Ben Cy", "Ava Dee Flo", "Gus Eve"]
  expect last_toast(tab).starts_with("The pin no longer fits for Ava.")
}

test "a child who's removed comes back with their scores" {
  tab = open_with(small_tryout())
  tab.click(card("Ava"))
  tab.click("Remove child")
  expect columns(tab) == ["Ben Cy", "Dee Eve Flo", "Gus"]
  tab.click("Undo")
  expect columns(tab) == ["Ava Ben", "Cy Dee Flo", "Gus Eve"]
}

test "a team's new limits are kept at once" {
  tab = open_with(small_tryout())
  choose_for(tab, "Blues", "Edit name and limits")
  save(tab, [("Roster size", "1"), ("Goalkeepers", "2")])
  expect refusal(tab) == "A team can’t have more goalkeepers than places."
  save(tab, [("Roster size", "2"), ("Goalkeepers", "0"), ("Oldest age", "11")])
  expect columns(tab) == ["Ava Ben", "Cy Eve", "Gus Dee Flo"]
}

test "teams can be added, reordered and removed" {
  tab = open_with(small_tryout())
  tab.click("Add team")
  save(tab, [("Name", "reds")])
  expect refusal(tab) == "There’s already a team called Reds."
  save(tab, [("Name", "Golds")])
  expect columns(tab) == ["Ava Ben", "Cy Dee Flo", "Eve", "Gus"]
  expect tab.texts(css(".tier .count")) == ["2 of 2", "3 of 3", "1 of 3", "1"]

  choose_for(tab, "Reds", "Move down a tier")
  choose_for(tab, "Golds", "Move up a tier")
  expect tab.texts(css(".tier h2")) == ["Blues", "Golds", "Reds", "Not placed"]
  choose_for(tab, "Golds", "Remove team")
  expect columns(tab) == ["Ava Ben Flo", "Cy Eve", "Gus Dee"]
}

test "a tryout that was saved with two spellings of a name opens with both, and each can be edited" {
  var tryout = Tryout("Spring")
  for name in ["St Mary's", "St Mary’s"] { tryout.add_team(name, Limits { size: 2 }) }

  for name in ["Bo O'Neil", "Bo O’Neil"] { tryout.add_player(Child { name, age: 10 }) }

  tab = open_with(tryout)
  expect columns(tab) == ["", "", "Bo O'Neil Bo O’Neil"]
  choose_for(tab, "St Mary’s", "Edit name and limits")
  save(tab, [("Roster size", "3")])
  expect tab.texts(css(".tier .count")) == ["0 of 2", "0 of 3", "2"]

  edit_details(tab, "Bo O'Neil")
  save(tab, [("Bib", "1")])
  tab.click("Close")
  edit_details(tab, "Bo O’Neil")
  save(tab, [("Name", "Bo O'Neil")])
  expect refusal(tab) == "Bo O'Neil is already entered. If there are two, give each a bib."
  save(tab, [("Name", "Bo O’Neil"), ("Bib", "1")])
  expect refusal(tab) == "Bo O'Neil already has bib 1."
  save(tab, [("Bib", "2")])
  expect tab.count(css("form .alert")) == 0 and not tab.is_visible("Save")
}
