import test_tabs { BrowserTab, css }
import ../rules/helpers { any_age, change_child, six_children, under_11 }
import ../rules/tryout { Child, Limits, Tryout }
import ./pages { card, columns, enter, go_to, last_toast, open_with, small_tryout }

with test_tabs

// The four children whom both saw leave three spare scores and no disagreement, so the noise is
// sqrt(2 / 5). Ben's margin is that times sqrt(1 + 1/8), and his gap from Cy has the variance
// 0.4 × 2.5, so 0.1 is a tenth of a standard error.
test "the sheet shows how a rating comes about, and why it's a close call" {
  tab = open_with(small_tryout())
  tab.click(card("Ben"))
  expect tab.texts(css("dialog hgroup p")) == ["Age 11 · Reds"]
  expect tab.texts(css(".figures dd")) == ["6.5 ± 0.7", "5.5", "1"]
  expect tab.texts(css(".correction")) == ["marks 1.0 low, so counts as 6.5"]
  expect tab.texts(css(".reason"))
    == ["Close call Just ahead of Cy (Blues), with a 46% chance that it’s the other way round."]
}

test "a child with no scores has dashes, and is placed once one is entered" {
  tab = open_with(small_tryout())
  tab.click(card("Gus"))
  expect tab.texts(css(".figures dd")) == ["–", "–", "0"]
  tab.type("Stan’s score for Gus", "8")
  tab.press("enter")
  expect tab.texts(css(".figures dd")) == ["9.0 ± 0.7", "8.0", "1"]
  expect last_toast(tab).contains("Gus moves to Reds.")
}

test "a score that's cleared stops counting, and a zero isn't taken" {
  tab = open_with(small_tryout())
  tab.click(card("Ava"))
  for mistake in ["0", "11", "good"] {
    tab.type("Stan’s score for Ava", mistake)
    tab.press("tab")
    expect tab.texts(css(".figures dd")) == ["8.0 ± 0.4", "8.0", "2"]
  }

  tab.type("Stan’s score for Ava", "")
  tab.press("enter")

  // With three shared children left, the margin is sqrt(2 / 4) × sqrt(1 + 1/6).
  expect tab.texts(css(".figures dd")) == ["8.0 ± 0.8", "9.0", "1"]
}

test "a child can be pinned and unpinned without dragging" {
  tab = open_with(small_tryout())
  tab.click(card("Dee"))
  expect tab.is_visible("Too old for Reds.")
  expect tab.texts(css("option[disabled]")) == ["Pin to Reds (too old)"]
  tab.type("Placement", "Pin to Not placed")
  expect columns(tab) == ["Ava Ben", "Cy Eve Flo", "Gus Dee"]
  tab.type("Placement", "Let the ratings decide")
  expect columns(tab) == ["Ava Ben", "Cy Dee Flo", "Gus Eve"]
}

test "a place that isn't in doubt has its reason too" {
  tab = open_with(small_tryout())
  for (name, reason) in [
    ("Ava", "Placed by rating"),
    ("Flo", "Blues needs a goalkeeper"),
    ("Eve", "No team that"),
  ] {
    tab.click(card(name))
    expect tab.texts(css(".reason"))[0].starts_with(reason)
    tab.click("Close")
  }
}

test "the reason says that a goalkeeper was held back, and who got a place by it" {
  tab = open_with(six_children([any_age, any_age, under_11], ["Fay"]))
  expect columns(tab) == ["Ava Cal", "Dan Fay", "Bea Eli", ""]
  for (name, reason) in [
    ("Ava", "Red needs a goalkeeper, and this is the strongest one left for that place."),
    (
      "Bea",
      "Green needs a goalkeeper. This one earned a place on Red, but a lower team would then have gone without.",
    ),
    (
      "Fay",
      "Blue needs a goalkeeper, and this is the strongest one left, with Bea held back for a lower team.",
    ),
  ] {
    tab.click(card(name))
    expect tab.texts(css(".reason")) == [reason]
    tab.click("Close")
  }
}

test "the reasons follow two goalkeepers who were put in order" {
  var tryout = six_children([any_age, any_age, under_11], [])
  for at, age in [11, 10, 10, 11, 10, 10] {
    change_child(edit tryout, at, child => child = Child { ..child, age, is_keeper: at < 4 })
  }

  tab = open_with(tryout)
  expect columns(tab) == ["Ava Bea", "Dan Eli", "Cal Fay", ""]
  for (name, reason) in [
    ("Bea", "Placed by rating, on the highest team that had room and is open at this age."),
    (
      "Cal",
      "Green needs a goalkeeper. This one earned a place on Blue, but a lower team would then have gone without.",
    ),
    (
      "Dan",
      "Blue needs a goalkeeper, and this is the strongest one left, with Cal held back for a lower team.",
    ),
  ] {
    tab.click(card(name))
    expect tab.texts(css(".reason")) == [reason]
    tab.click("Close")
  }
}

test "a score that settles a close call doesn't move the buttons under it" {
  tab = open_with(small_tryout())
  tab.click(card("Ben"))
  before = tab.bounding_box("Edit details")
  tab.type("Stan’s score for Ben", "9")
  tab.press("enter")
  expect tab.texts(css(".reason"))[0].starts_with("Placed by rating")
  expect tab.bounding_box("Edit details").y == before.y
}

test "a score that's still being typed is kept when the sheet is closed" {
  tab = open_with(small_tryout())
  tab.click(card("Gus"))
  tab.type("Stan’s score for Gus", "8")
  tab.click("Close")
  expect columns(tab)[0] == "Gus Ava"
}

test "the sheet says where a child would be without the correction" {
  tab = open_with(small_tryout())
  tab.press_in(card("Ben"), "enter")
  expect tab.has_text(css("dialog"), "Without the correction: Blues")
  tab.click("Close")
  tab.press_in(card("Ava"), "enter")
  expect tab.has_text(css("dialog"), "Without the correction: Reds")
}

// Dee takes the second place, on a score from Walt, who saw nobody else.
fn with_unlinked_child() -> Tryout {
  var tryout = Tryout("Spring")
  tryout.add_team("Reds", Limits { size: 2, keepers: 0 })
  for name in ["Gail", "Stan", "Walt"] { tryout.add_evaluator(name) }

  enter(edit tryout, "Ann", 10, [8.0, 8.0])
  enter(edit tryout, "Bo", 10, [7.0, 7.0])
  enter(edit tryout, "Cy", 10, [3.0, 3.0])
  enter(edit tryout, "Dee", 10, [none, none, 7.1])
  tryout
}

fn flags(tab: BrowserTab) -> List<Text> {
  (names, tags) = (tab.texts(css(".player:has(.doubt) .name")), tab.texts(css(".player .doubt")))
  List.filled_by(names.size, at => "{names[at]}: {tags[at]}")
}

const waits =
  "This place waits on children who aren’t linked. Without them, this child would be on Reds."

test "a child who loses a place to an unlinked one may move up, but needs no second look" {
  tab = open_with(with_unlinked_child())
  expect columns(tab) == ["Ann Dee", "Bo Cy"]
  expect flags(tab) == ["Dee: Not linked", "Bo: May move up"]
  tab.click(card("Bo"))
  expect tab.texts(css(".reason"))
    == ["No team that this child is young enough for has room. May move up {waits}"]
  tab.click("Close")
  go_to(tab, "Second look")
  expect tab.texts(css(".assignment .name")) == ["Dee"] and tab.texts(css(".tally")) == ["1"]
}

test "the warning goes once the unlinked child is pinned, or linked" {
  tab = open_with(with_unlinked_child())
  tab.click(card("Dee"))
  tab.type("Placement", "Pin to Reds")
  expect flags(tab) == ["Dee: Not linked"]

  tab.type("Placement", "Let the ratings decide")
  tab.type("Gail’s score for Dee", "6")
  tab.click("Close")
  expect columns(tab) == ["Ann Bo", "Dee Cy"] and flags(tab).is_empty()
}

test "a close call's card stays as it is, and the sheet gives both reasons" {
  var tryout = with_unlinked_child()
  for evaluator in tryout.evaluators[..2].list() {
    tryout.set_score(tryout.players[0].id, evaluator.id, 7.1)
  }

  tab = open_with(tryout)
  expect flags(tab) == ["Ann: Close call", "Dee: Not linked", "Bo: Close call"]
  tab.click(card("Bo"))
  reason = tab.texts(css(".reason"))[0]
  expect reason.starts_with("Close call Just behind Ann (Reds)") and reason.ends_with(waits)
}

test "a score that ends the warning doesn't move the buttons under it" {
  tab = open_with(with_unlinked_child())
  tab.click(card("Bo"))
  before = tab.bounding_box("Edit details")
  tab.type("Gail’s score for Bo", "1")
  tab.type("Stan’s score for Bo", "1")
  tab.press("enter")
  expect not tab.has_text(css(".reason"), waits)
  expect tab.bounding_box("Edit details").y == before.y
}
