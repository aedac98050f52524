import test_tabs { css, open_tab, wait }
import ../rules/tryout { Limits, Tenths, Tryout }
import ./pages { card, columns, drag, enter, hold_over, last_toast, open_with, small_tryout }

with test_tabs

const proposed: List<Text> = ["Ava Ben", "Cy Dee Flo", "Gus Eve"]

test "dragging into a full team pins the child, and the last pick makes room" {
  tab = open_with(small_tryout())
  drag(tab, "Eve", "Ava")
  expect columns(tab) == ["Ava Eve", "Ben Cy Flo", "Gus Dee"]
  expect last_toast(tab)
    .contains("Eve is pinned to Reds. Dee moves to Not placed. Ben moves to Blues.")

  tab.reload()
  tab.click("Unpin Eve")
  expect columns(tab) == proposed
}

test "a child who's too old is refused, and nothing changes" {
  tab = open_with(small_tryout())
  drag(tab, "Dee", "Ava")
  expect columns(tab) == proposed and tab.is_disabled("Undo")
  expect last_toast(tab).contains("Dee is 12, which is too old for Reds.")
}

test "a team whose places are all pinned takes nobody else" {
  tab = open_with(small_tryout())
  drag(tab, "Eve", "Ava")
  drag(tab, "Gus", "Ava")
  drag(tab, "Ava", "Eve")
  expect columns(tab)[0] == "Gus Eve"
  expect last_toast(tab).contains("Every place on Reds is pinned.")
}

test "a held card shows what dropping it would do, and Escape puts it back" {
  tab = open_with(small_tryout())
  hold_over(tab, "Flo", "Ava")
  expect tab.texts(css(".forecast")) == ["Ben moves to Blues."]
  expect tab.texts(css(".keepers")) == ["1 GK", "0 of 1 GK"]

  tab.press("escape")
  tab.pointer_up()
  expect columns(tab) == proposed and tab.count(css(".forecast")) == 0
  expect tab.texts(css(".keepers")) == ["0 GK", "1 GK"]
}

test "a held card names up to four others who would move, and counts any more" {
  var tryout = Tryout("Spring")
  for number in 1..=5 { tryout.add_team("T{number}", Limits { size: 1, keepers: 0 }) }

  tryout.add_evaluator("Gail")
  for at, name in ["Ann", "Bo", "Cy", "Di", "Ed", "Flo"] {
    enter(edit tryout, name, 10, [Tenths.units(90 - 10 * at)])
  }

  (over, forecast) = each(
    ("Ann", "5 children change columns."),
    ("Bo", "Bo moves to T3. Cy moves to T4. Di moves to T5. Ed moves to Not placed."),
  )
  tab = open_with(tryout)
  tab.resize(1800, 900)
  hold_over(tab, "Flo", over)
  expect tab.texts(css(".forecast")) == [forecast]
}

test "a card that's moved within its column isn't pinned" {
  tab = open_with(small_tryout())
  drag(tab, "Flo", "Cy")
  expect columns(tab) == proposed and tab.is_disabled("Undo")
}

test "a move can be undone and redone, until another tab changes the tryout" {
  tab = open_with(small_tryout())
  drag(tab, "Cy", "Ava")
  tab.press("ctrl+z")
  expect columns(tab) == proposed
  tab.click("Redo")
  expect columns(tab)[0] == "Ava Cy"

  other = open_tab("/")
  other.click("Unpin Cy")
  wait(1s)
  expect columns(tab) == proposed and tab.is_disabled("Undo")
}

test "a card can be moved with the keyboard" {
  tab = open_with(small_tryout())
  tab.focus("Move Cy")
  for key in ["space", "left", "space"] { tab.press(key) }

  expect columns(tab) == ["Ava Cy", "Ben Dee Flo", "Gus Eve"]
}

test "a card that's held over a team it can't join says why before it's dropped" {
  tab = open_with(small_tryout())
  hold_over(tab, "Dee", "Ava")
  expect tab.texts(css(".forecast.refused")) == ["Dee is 12, which is too old for Reds."]
  expect tab.texts(css(".tier .count")) == ["2 of 2", "3 of 3", "2"]
}
