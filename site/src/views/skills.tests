import test_tabs { BrowserTab, css, open_tab, wait }
import ./pages { choose, columns, go_to, last_toast, open_with, paste, rated, skills_tryout }

with test_tabs

fn open_skills() -> BrowserTab {
  tab = open_with(skills_tryout())
  choose(tab, "Skills")
  tab
}

test "a weight says who moves, and outlasts a reload and a saved copy" {
  tab = open_skills()
  expect tab.has_text(css("dialog"), "they do nothing if each evaluator marks one skill")
  expect tab.value("Weight of Dribbling") == "1"
  tab.type("Weight of Dribbling", "Weight 3")
  expect last_toast(tab)
    == "Dribbling has a weight of 3. Ann moves to Reds. Bo moves to Not placed. ×"
  expect tab.texts(css(".moves")) == ["To Reds: Ann. To Not placed: Bo."]

  tab.reload()
  choose(tab, "Save a copy")
  other = open_tab("/", browser: "laptop")
  choose(other, "Open a saved copy")
  other.add_file("copy.json", "application/json", tab.downloads()[0].body)
  other.type(css("input[type=file]"), "copy.json")
  wait(1s)
  for each_tab in [tab, other] {
    expect rated(each_tab) == ["Ann 7.2", "Di –", "Bo 6.2", "Cy 4.0"]
    choose(each_tab, "Skills")
    expect each_tab.value("Weight of Dribbling") == "3"
  }
}

test "a skill's marks go with it, until that's undone" {
  tab = open_skills()
  before = tab.stored(:local, "tryout")
  tab.click("Remove Shooting")
  tab.click("Done")
  expect rated(tab) == ["Ann 7.0", "Cy –", "Di –", "Bo 6.5"]
  go_to(tab, "Second look")
  expect tab.is_visible("New score for Cy from Gail")

  tab.click("Undo")
  go_to(tab, "Board")
  expect rated(tab) == ["Bo 7.0", "Di –", "Ann 6.7", "Cy 4.0"] and columns(tab)[0] == "Bo"
  expect tab.stored(:local, "tryout") == before
}

test "a skill is added or renamed in a step of its own, and Overall is neither renamed nor removed" {
  tab = open_skills()
  expect tab.count(css("dialog li")) == 4
    and tab.count(css("dialog li:first-child :is(input, button)")) == 0
  tab.type("New skill", " Pace ")
  tab.click("Add skill")
  expect tab.value("Weight of Pace") == "1" and tab.value("New skill") == ""
  tab.type("Name of Shooting", "Finishing")
  tab.click("Done")
  expect rated(tab).has("Cy 4.0")

  choose(tab, "Skills")
  expect tab.is_visible("Remove Finishing")
  tab.click("Done")
  tab.click("Undo")
  choose(tab, "Skills")
  expect tab.is_visible("Remove Shooting") and tab.is_visible("Remove Pace")
}

test "a name that's blank, taken or a sheet's own heading is refused" {
  tab = open_skills()
  for (name, problem) in [
    (" ", "Enter the skill’s name."),
    ("passing", "Passing is already a skill."),
    ("OVERALL", "Overall is already a skill."),
    ("Position", "In a sheet, “Position” means something else. Choose another name."),
  ] {
    for box in ["New skill", "Name of Shooting"] {
      tab.type(box, name)
      tab.press("enter")
      expect tab.texts(css("dialog .alert")) == [problem]
    }
  }

  expect tab.count(css("dialog li")) == 4 and tab.value("Name of Shooting") == "Shooting"
}

test "a weight in one tab reaches a mark that's imported in another" {
  tab = open_skills()
  other = open_tab("/")
  paste(other, "Name,Evaluator,Dribbling,Passing\nDi,Gail,9,1")
  tab.type("Weight of Dribbling", "Weight 3")
  wait(1s)
  other.click("Import")
  wait(1s)
  for each_tab in [tab, other] {
    expect rated(each_tab) == ["Ann 7.2", "Di 7.0", "Bo 6.2", "Cy 4.0"]
  }
}
