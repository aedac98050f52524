import random
import test_tabs { css, open_tab }
import ../rules/helpers { any_age, draw_club, six_children, under_11 }
import ../rules/tryout { Limits }
import ./pages { columns, enter, open_with, small_tryout }

with test_tabs

test "the first visit shows the sample, with each child once" {
  tab = open_tab("/")
  expect tab.texts(css(".tier h2")) == ["Premier", "Select", "United", "Academy", "Not placed"]
  names = tab.texts(css(".tier .name"))
  expect names.size == 54 and Set.of(names).size == 54
}

test "the columns follow the corrected ratings" {
  tab = open_with(small_tryout())
  expect columns(tab) == ["Ava Ben", "Cy Dee Flo", "Gus Eve"]
  expect tab.texts(css(".tier .rating")) == ["8.0", "6.5", "6.4", "5.0", "2.0", "–", "3.0"]
  expect tab.texts(css(".tier .shirt")) == ["3", "2", "4", "1", "6", "7", "5"]
}

test "each column shows its size, its age limit and its goalkeepers" {
  tab = open_with(small_tryout())
  expect tab.texts(css(".tier .count")) == ["2 of 2", "3 of 3", "2"]
  expect tab.texts(css(".limits span")) == ["Age 11 and under", "0 GK", "Any age", "1 GK"]
}

test "a team that no goalkeeper is young enough for says so, and holds nobody back" {
  tab = open_with(six_children([any_age, any_age, under_11], ["Ava", "Bea", "Fay"]))
  expect columns(tab) == ["Ava Bea", "Cal Fay", "Dan Eli", ""]
  expect tab.texts(css(".keepers")) == ["2 GK", "1 GK", "0 of 1 GK"]
}

test "cards mark the doubts, and the children whom the correction moved" {
  tab = open_with(small_tryout())
  expect tab.texts(css(".player:has(.doubt) .name")) == ["Ben", "Cy", "Gus"]
  expect tab.texts(css(".tier .doubt")) == ["Close call", "Close call", "No scores"]
  expect tab.texts(css(".player:has(.shift) .name")) == ["Ben", "Cy"]
  expect tab.attribute(css(".shift.risen"), "aria-label") == "Without the correction: Blues"
}

test "a card says so if age keeps a child from an empty place" {
  var tryout = small_tryout()
  tryout.add_team("Minis", Limits { size: 5, max_age: 10 })
  enter(edit tryout, "Hal", 11, [2.0])
  tab = open_with(tryout)
  expect columns(tab)[2..] == ["Eve", "Gus Hal"]
  expect tab.texts(css("[data-tier=none] .age")) == ["Age 11", "Age 11, over for Minis"]
}

// This runs each search to its limit. It's kept in the simulated browser, since Chromium gives a
// page only 30 seconds to load, which a busy machine may not manage.
test "the board says so if it took too long to share out the goalkeepers" {
  set_time_limit(15m)
  expect open_with(small_tryout()).count(css(".alert")) == 0

  teams = List.filled_by(38, at => Limits { size: 8, max_age: 19 - at * 10 / 38, keepers: 3 })
  var rng = random.new(1)
  tab = open_with(draw_club(edit rng, teams, 300, 150, 19))
  expect tab.has_text(css(".alert"), "none is held back for a lower team")
  expect tab.count(css(".player")) == 300
}
