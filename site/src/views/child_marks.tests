import test_tabs { BrowserTab, css }
import ../rules/helpers { with_sheet }
import ../rules/tryout { Tryout }
import ./pages { card, go_to, open_with, rated, skills_tryout, small_tryout }

with test_tabs

fn averages(tab: BrowserTab) -> List<Text> {
  (skills, numbers) = (tab.texts(css(".skill-averages dt")), tab.texts(css(".skill-averages dd")))
  List.filled_by(skills.size, at => "{skills[at]} {numbers[at]}")
}

fn add_mark(tab: BrowserTab, skill: Str, day: Str, mark: Str) {
  tab.type("Skill", skill)
  tab.type("Day", day)
  tab.type("Mark", mark)
  tab.click("Add mark")
}

fn set_box(tab: BrowserTab, box: Str, mark: Str) {
  tab.type(box, mark)
  tab.press("enter")
}

test "the sheet has each skill's average, and each mark, but one score" {
  tab = open_with(skills_tryout())
  tab.click(card("Ann"))
  expect tab.texts(css(".figures dd"))[1..] == ["6.7", "1"]
  expect tab.is_visible("Plain averages, uncorrected")
  expect averages(tab) == ["Dribbling 8.0", "Passing 6.0", "Shooting 6.0"]
  expect tab.texts(css(".mark-grid th"))
    == ["Skill", "Sat", "Sun", "Dribbling", "Passing", "Shooting"]
  expect tab.value("Gail’s mark for Dribbling on Sat") == "9.0"
  expect tab.value("Gail’s mark for Dribbling on Sun") == "7.0"
  expect tab.value("Gail’s mark for Passing on Sun") == ""
  expect tab.texts(css("button.score")) == ["6.7"] and not tab.is_visible("Gail’s score for Ann")

  set_box(tab, "Gail’s mark for Dribbling on Sat", "3")
  set_box(tab, "Gail’s mark for Passing on Sun", "10")
  expect averages(tab) == ["Dribbling 5.0", "Passing 8.0", "Shooting 6.0"]
  expect tab.texts(css("button.score")) == ["6.3"]
}

test "a skill's average counts each mark alike, and is a dash if there's none" {
  tab = open_with(
    with_sheet(skills_tryout(), "Name,Evaluator,Dribbling,Overall\nAnn,Stan,2,\nCy,Stan,,5")
  )
  tab.click(card("Ann"))
  expect averages(tab)[0] == "Dribbling 6.0"
  tab.click("Close")
  tab.click(card("Cy"))
  expect averages(tab) == ["Overall 5.0", "Dribbling –", "Passing –", "Shooting 4.0"]
  expect tab.value("Stan’s score for Cy") == "5.0"
}

test "marks are added and cleared, and the score is rounded only once" {
  tab = open_with(skills_tryout())
  tab.click(card("Di"))
  tab.click(css("dialog summary"))
  add_mark(tab, "Dribbling", "Sat", "7")
  expect tab.has_text(css("dialog .alert"), "Choose an evaluator")

  tab.type("Evaluator", "Gail")
  add_mark(tab, "Dribbling", "Sat", "7")
  add_mark(tab, "Dribbling", "Sun", "7.1")
  add_mark(tab, "Passing", "sat", "7")
  expect tab.texts(css("button.score")) == ["7.0"] and tab.count(css("dialog .alert")) == 0
  set_box(tab, "Gail’s mark for Passing on Sat", "")
  expect tab.texts(css("button.score")) == ["7.1"] and averages(tab)[0] == "Dribbling 7.1"

  set_box(tab, "Gail’s mark for Dribbling on Sat", "")
  set_box(tab, "Gail’s mark for Dribbling on Sun", "")
  expect tab.texts(css(".reason .doubt")) == ["No scores"]
    and tab.value("Gail’s score for Di") == ""
}

test "a plain score stays as the mark with no day, once there's another" {
  tab = open_with(small_tryout())
  tab.click(card("Cy"))
  expect tab.count(css(".skill-averages, .mark-grid, button.score")) == 0
  tab.click(css("dialog summary"))
  tab.type("Evaluator", "Gail")
  add_mark(tab, "Overall", "Sun", "9")
  expect tab.value("Gail’s mark for Overall") == "7.4" and averages(tab) == ["Overall 8.2"]
  expect tab.texts(css(".correction")) == ["marks 1.0 high, so counts as 7.2"]

  set_box(tab, "Gail’s mark for Overall on Sun", "")
  expect tab.value("Gail’s score for Cy") == "7.4" and tab.count(css(".mark-grid")) == 0
}

test "a box in the grid of scores leads to its marks" {
  tab = open_with(with_sheet(skills_tryout(), "Name,Evaluator,Dribbling,Passing\nAnn,Stan,5,4.4"))
  go_to(tab, "Scores")
  expect tab.texts(css("button.score")) == ["6.7", "4.7", "7.0", "4.0"]
  tab.click("Stan’s score for Ann is 4.7. Show the marks")
  expect tab.texts(css("dialog h2")) == ["Ann"]
  expect tab.is_focused(css(".mark-grid:has([aria-label^='Stan’s'])"))
}

test "a second look is the Overall mark, and any mark ends one that isn't saved" {
  tab = open_with(skills_tryout())
  go_to(tab, "Second look")
  tab.type("New score for Di from Gail", "2")
  is_saved = each(true, false)
  if is_saved { tab.click("Save new scores") }
  go_to(tab, "Board")
  tab.click(card("Di"))
  tab.click(css("dialog summary"))
  tab.type("Evaluator", "Gail")
  add_mark(tab, "Passing", "", "4")
  tab.click("Close")
  expect rated(tab).has(if is_saved { "Di 3.0" } else { "Di 4.0" })
  go_to(tab, "Second look")
  expect not tab.is_visible("New score for Di from Gail")
}

test "six skills on three days fit a phone" {
  var cells =
    "Name,Age,Evaluator,Day,Dribbling,Passing,Shooting,Defending,First touch,Game awareness"
  for day in ["Saturday", "Sunday", "Wednesday"] {
    cells.add("\nAnn,10,Gail,{day},10,10,10,10,10,10")
  }

  tab = open_with(with_sheet(Tryout("Spring"), cells))
  tab.resize(360, 720)
  tab.click(card("Ann"))
  tab.click(css("dialog summary"))
  expect tab.count(css(".mark-grid input")) == 18
  for part in ["dialog", ".mark-grid", ".skill-averages"] {
    expect not tab.overflows_horizontally(css(part))
  }
}

test "a day that the tryout has can be picked" {
  tab = open_with(skills_tryout())
  tab.click(card("Di"))
  tab.click(css("dialog summary"))
  tab.type("Day", "su")
  expect tab.texts(css("[role=option]")) == ["Sun"]
  tab.click(css("[role=option]"))
  expect tab.value("Day") == "Sun"
}
