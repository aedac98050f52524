import test_tabs { BrowserTab, css, role }
import ./pages { choose_for, columns, enter, go_to, open_with, small_tryout }

with test_tabs

// Una is the only one who saw Hal, and saw nobody else.
fn open_evaluators() -> BrowserTab {
  var tryout = small_tryout()
  tryout.add_evaluator("Una")
  enter(edit tryout, "Hal", 10, [none, none, 1.5])
  tab = open_with(tryout)
  go_to(tab, "Evaluators")
  tab
}

test "each circle is charted apart, and a lone evaluator isn't compared" {
  tab = open_evaluators()
  expect tab.texts(css(".circle h3"))
    == ["Main circle 6 children", "Not linked to the main circle 1 child"]
  expect tab.texts(css(".circle .who")) == ["Gail Saw 5", "Stan Saw 5", "Una Saw 1"]
  expect tab.texts(css(".verdict")) == ["marks 1.0 high", "marks 1.0 low", "not compared"]
}

// The margin is sqrt(2 / 5) × sqrt(1 / 8) = 0.224, so the track reaches 1.224 each way.
test "a bar runs from the middle of its track, to the right for a generous evaluator" {
  tab = open_evaluators()
  track = tab.bounding_boxes(css(".track"))[0]
  bars = tab.bounding_boxes(css(".bar"))
  (middle, point) = (track.x + track.width / 2.0, track.width / 2.0 / 1.224)
  expect bars[0].x.is_near(middle, 1.0) and bars[0].width.is_near(point, 1.0)
  expect bars[1].x.is_near(middle - point, 1.0) and bars[1].width.is_near(point, 1.0)
  expect tab.bounding_boxes(css(".whisker"))[0].width.is_near(0.447 * point, 1.0)
}

test "the drawing joins only the evaluators who share a child" {
  tab = open_evaluators()
  expect tab.texts(css("figure text")) == ["Gail", "Stan", "Una"]
  expect tab.attribute(css("figure line"), "data-tip") == "Gail and Stan share 4 children"
  expect tab.attribute(css("figure line"), "x2")
    == tab.attribute(css("g.compared:not(.high) .dot"), "cx")
}

test "one second look links a lone evaluator, and corrects the child they saw" {
  tab = open_evaluators()
  go_to(tab, "Second look")
  tab.type("New score for Hal from Stan", "3.5")
  tab.click("Save new scores")
  go_to(tab, "Evaluators")
  expect tab.texts(css(".circle h3")) == ["Main circle 7 children"]
  expect tab.texts(css(".verdict")) == ["marks 2.0 high", "marks about average", "marks 2.0 low"]
}

test "evaluators can be added, renamed, stood down and removed" {
  tab = open_evaluators()
  tab.click("Add evaluator")
  tab.type("Name", "gail")
  tab.click("Save")
  expect tab.is_visible("Gail is already an evaluator.")
  tab.type("Name", "Vic")
  tab.click("Save")

  choose_for(tab, "Una", "Rename")
  tab.type("Name", "Uma")
  tab.click("Save")
  choose_for(tab, "Stan", "Remove, with their scores")
  tab.click("Options for Uma")
  tab.click(role(:menuitemcheckbox))
  expect tab.texts(css(".circle .who")) == ["Gail Saw 5", "Uma Saw 1 · Unavailable", "Vic Saw 0"]

  tab.press("escape")
  go_to(tab, "Board")
  expect columns(tab) == ["Ava Cy", "Dee Eve Flo", "Ben Gus Hal"]
}

test "a line is thicker where more children are shared" {
  var tryout = small_tryout()
  tryout.add_evaluator("Una")
  enter(edit tryout, "Hal", 10, [none, 2.0, 2.0])
  tab = open_with(tryout)
  go_to(tab, "Evaluators")
  expect tab.attribute(css("line[data-tip*='share 4']"), "stroke-width")?.to_float() == 7.0
  expect tab.attribute(css("line[data-tip*='share 1']"), "stroke-width")?.to_float() == 2.5
}

test "the keyboard can find out how many children two evaluators share" {
  tab = open_evaluators()
  tab.press_in(css("summary"), "enter")
  expect tab.texts(css("details li")) == ["Gail and Stan share 4 children"]
}
