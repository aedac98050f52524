import json
import test_tabs { BrowserTab, css, wait }
import ../rules/tryout { Child, Evaluator }
import ./interruptions { Interruption, interrupt }
import ./pages { columns, go_to, last_toast, open_with, saved, small_tryout }

with test_tabs

fn open_list() -> BrowserTab {
  tab = open_with(small_tryout())
  go_to(tab, "Second look")
  tab
}

test "each child in doubt is listed under an evaluator who hasn't scored them" {
  tab = open_list()
  expect tab.texts(css(".tally")) == ["3"]
  expect tab.texts(css(".assignment h3")) == ["Gail 2 children", "Stan 1 child"]
  expect tab.texts(css(".assignment .name")) == ["Ben", "Gus", "Cy"]
  expect tab.texts(css(".assignment li p"))[2]
    == "Just behind Ben (Reds), with a 46% chance that it’s the other way round."
}

test "new scores wait to be saved together, and then settle the call" {
  tab = open_list()
  tab.click("Save new scores")
  expect last_toast(tab).starts_with("Type the new scores")

  tab.type("New score for Ben from Gail", "6")
  tab.type("New score for Cy from Stan", "7")
  go_to(tab, "Board")
  expect columns(tab)[0] == "Ava Ben"
  go_to(tab, "Second look")
  tab.click("Save new scores")
  expect last_toast(tab).starts_with("Saved 2 scores. Ben moves to Blues. Cy moves to Reds.")
  expect tab.texts(css(".assignment .name")) == ["Gus"]
}

test "a typed score is saved even if the list has changed since" {
  tab = open_list()
  tab.type("New score for Ben from Gail", "6")
  tab.type("New score for Gus from Gail", "2")
  go_to(tab, "Scores")
  tab.type("Stan’s score for Cy", "3")
  go_to(tab, "Second look")
  tab.click("Save new scores")
  expect last_toast(tab).starts_with("Saved 2 scores.")
}

test "a typed score is still there after a reload" {
  tab = open_list()
  tab.type("New score for Ben from Gail", "6")
  tab.press("tab")
  tab.reload()
  go_to(tab, "Second look")
  expect tab.value("New score for Ben from Gail") == "6.0"
}

test "every typed score stays in sight and is saved, whatever happens in between" {
  set_time_limit(3m)
  tab = open_list()
  typed = [("Ben from Gail", "6.1"), ("Gus from Gail", "2.2"), ("Cy from Stan", "7.3")]
  for (who, score) in typed { tab.type("New score for {who}", score) }

  // Opening the copy goes by way of "Start a new list", which needs printed slips.
  first = each(Interruption.all.filter(interruption => interruption != :saved_copy))
  for interruption in [first, :reload] {
    interrupt(tab, interruption)
    for (who, score) in typed { expect tab.value("New score for {who}") == score }
  }

  tab.click("Save new scores")
  tryout = saved(tab)
  (gail, stan) = (tryout.evaluators[0].id, tryout.evaluators[1].id)
  expect tryout.players[1].scores.get(gail) == 6.1 and tryout.players[6].scores.get(gail) == 2.2
  expect tryout.players[3].scores.get(stan) == 7.3
}

test "a score that's typed for one child is never offered for another with the same id" {
  tab = open_list()
  tab.type("New score for Gus from Gail", "6")
  tab.press("enter")

  var other = small_tryout()
  other.describe_player(other.players[6].id, Child { name: "Zed", age: 9 })
  tab.store(:local, "tryout", json.encode(other))
  wait(1s)
  expect tab.value("New score for Zed from Gail") == ""
  tab.click("Save new scores")
  expect last_toast(tab).starts_with("Type the new scores")
}

test "a child whom no available evaluator is new to is still listed" {
  var tryout = small_tryout()
  tryout.update_evaluator(Evaluator { ..tryout.evaluators[1], is_available: false })
  tab = open_with(tryout)
  go_to(tab, "Second look")
  expect tab.texts(css(".assignment h3")) == ["No fresh evaluator 1 child", "Gail 2 children"]
  expect tab.texts(css(".assignment .name")) == ["Cy", "Ben", "Gus"]
}

// Cy is 0.4 behind, with a standard error of 1, which is a chance of 34%.
test "the level of caution decides how wide a gap is flagged" {
  var tryout = small_tryout()
  tryout.set_score(tryout.players[3].id, tryout.evaluators[0].id, 7.1)
  tab = open_with(tryout)
  go_to(tab, "Second look")
  expect tab.texts(css(".tally")) == ["3"]
  tab.type("Flag a chance of error from", "2 in 5")
  expect tab.texts(css(".tally")) == ["1"]
}

test "the printout has a slip for each evaluator, and gives away no rating or team" {
  tab = open_list()
  expect not tab.is_visible(css(".slip")) and tab.screen().contains("Reds")
  tab.set_printing(true)
  expect tab.texts(css(".slip h2")) == ["Second look: Gail", "Second look: Stan"]
  expect tab.texts(css(".slip .bib")) == ["2", "7", "4"]
  expect tab.texts(css(".slip .child")) == ["Ben Age 11", "Gus Age 11", "Cy Age 11"]
  expect not tab.screen().contains("Reds") and not tab.screen().contains("6.5")
}

test "a slip says which rivals to watch side by side" {
  var tryout = small_tryout()
  vic = tryout.add_evaluator("Vic")
  tryout.set_score(tryout.players[2].id, vic, 8.0)
  for busy in tryout.evaluators[..2].list() {
    tryout.update_evaluator(Evaluator { ..busy, is_available: false })
  }

  tab = open_with(tryout)
  go_to(tab, "Second look")
  tab.set_printing(true)
  expect tab.texts(css(".slip li"))
    == ["2 Ben Age 11 Watch alongside Cy", "4 Cy Age 11 Watch alongside Ben", "7 Gus Age 11"]
}
