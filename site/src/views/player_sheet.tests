import test_tabs { css }
import ../rules/helpers { any_age, change_child, six_children, under_11 }
import ../rules/tryout { Child }
import ./pages { card, columns, last_toast, open_with, small_tryout }

with test_tabs

// The four children whom both saw leave three spare scores and no disagreement, so the noise is
// sqrt(2 / 5). Ben's margin is that times sqrt(1 + 1/8), and his gap from Cy has the variance
// 0.4 × 2.5, so 0.1 is a tenth of a standard error.
test "the sheet shows how a rating comes about, and why it's a close call" {
  tab = open_with(small_tryout())
  tab.click(card("Ben"))
  expect tab.texts(css("dialog hgroup p")) == ["Age 11 · Reds"]
  expect tab.texts(css(".figures dd")) == ["6.5 ± 0.7", "5.5", "1"]
  expect tab.texts(css(".correction")) == ["marks 1.0 low, so counts as 6.5"]
  expect tab.texts(css(".reason"))
    == ["Close call Just ahead of Cy (Blues), with a 46% chance that it’s the other way round."]
}

test "a child with no scores has dashes, and is placed once one is entered" {
  tab = open_with(small_tryout())
  tab.click(card("Gus"))
  expect tab.texts(css(".figures dd")) == ["–", "–", "0"]
  tab.type("Stan’s score for Gus", "8")
  tab.press("enter")
  expect tab.texts(css(".figures dd")) == ["9.0 ± 0.7", "8.0", "1"]
  expect last_toast(tab).contains("Gus moves to Reds.")
}

test "a score that's cleared stops counting, and a zero isn't taken" {
  tab = open_with(small_tryout())
  tab.click(card("Ava"))
  for mistake in ["0", "11", "good"] {
    tab.type("Stan’s score for Ava", mistake)
    tab.press("tab")
    expect tab.texts(css(".figures dd")) == ["8.0 ± 0.4", "8.0", "2"]
  }

  tab.type("Stan’s score for Ava", "")
  tab.press("enter")

  // With three shared children left, the margin is sqrt(2 / 4) × sqrt(1 + 1/6).
  expect tab.texts(css(".figures dd")) == ["8.0 ± 0.8", "9.0", "1"]
}

test "a child can be pinned and unpinned without dragging" {
  tab = open_with(small_tryout())
  tab.click(card("Dee"))
  expect tab.is_visible("Too old for Reds.")
  expect tab.texts(css("option[disabled]")) == ["Pin to Reds (too old)"]
  tab.type("Placement", "Pin to Not placed")
  expect columns(tab) == ["Ava Ben", "Cy Eve Flo", "Gus Dee"]
  tab.type("Placement", "Let the ratings decide")
  expect columns(tab) == ["Ava Ben", "Cy Dee Flo", "Gus Eve"]
}

test "a place that isn't in doubt has its reason too" {
  tab = open_with(small_tryout())
  for (name, reason) in [
    ("Ava", "Placed by rating"),
    ("Flo", "Blues needs a goalkeeper"),
    ("Eve", "No team that"),
  ] {
    tab.click(card(name))
    expect tab.texts(css(".reason"))[0].starts_with(reason)
    tab.click("Close")
  }
}

test "the reason says that a goalkeeper was held back, and who got a place by it" {
  tab = open_with(six_children([any_age, any_age, under_11], ["Fay"]))
  expect columns(tab) == ["Ava Cal", "Dan Fay", "Bea Eli", ""]
  for (name, reason) in [
    ("Ava", "Red needs a goalkeeper, and this is the strongest one left for that place."),
    (
      "Bea",
      "Green needs a goalkeeper. This one earned a place on Red, but a lower team would then have gone without.",
    ),
    (
      "Fay",
      "Blue needs a goalkeeper, and this is the strongest one left, with Bea held back for a lower team.",
    ),
  ] {
    tab.click(card(name))
    expect tab.texts(css(".reason")) == [reason]
    tab.click("Close")
  }
}

test "the reasons follow two goalkeepers who were put in order" {
  var tryout = six_children([any_age, any_age, under_11], [])
  for at, age in [11, 10, 10, 11, 10, 10] {
    change_child(edit tryout, at, child => child = Child { ..child, age, is_keeper: at < 4 })
  }

  tab = open_with(tryout)
  expect columns(tab) == ["Ava Bea", "Dan Eli", "Cal Fay", ""]
  for (name, reason) in [
    ("Bea", "Placed by rating, on the highest team that had room and is open at this age."),
    (
      "Cal",
      "Green needs a goalkeeper. This one earned a place on Blue, but a lower team would then have gone without.",
    ),
    (
      "Dan",
      "Blue needs a goalkeeper, and this is the strongest one left, with Cal held back for a lower team.",
    ),
  ] {
    tab.click(card(name))
    expect tab.texts(css(".reason")) == [reason]
    tab.click("Close")
  }
}

test "a score that settles a close call doesn't move the buttons under it" {
  tab = open_with(small_tryout())
  tab.click(card("Ben"))
  before = tab.bounding_box("Edit details")
  tab.type("Stan’s score for Ben", "9")
  tab.press("enter")
  expect tab.texts(css(".reason"))[0].starts_with("Placed by rating")
  expect tab.bounding_box("Edit details").y == before.y
}

test "a score that's still being typed is kept when the sheet is closed" {
  tab = open_with(small_tryout())
  tab.click(card("Gus"))
  tab.type("Stan’s score for Gus", "8")
  tab.click("Close")
  expect columns(tab)[0] == "Gus Ava"
}

test "the sheet says where a child would be without the correction" {
  tab = open_with(small_tryout())
  tab.press_in(card("Ben"), "enter")
  expect tab.has_text(css("dialog"), "Without the correction: Blues")
  tab.click("Close")
  tab.press_in(card("Ava"), "enter")
  expect tab.has_text(css("dialog"), "Without the correction: Reds")
}
