import json
import test_tabs { BrowserTab, css, open_tab, role, wait }
import ../rules/tryout { Child, Evaluator, Tryout }
import ./pages { card, columns, go_to, last_toast, open_with, small_tryout }

with test_tabs

fn open_list() -> BrowserTab {
  tab = open_with(small_tryout())
  go_to(tab, "Second look")
  tab
}

test "each child in doubt is listed under an evaluator who hasn't scored them" {
  tab = open_list()
  expect tab.texts(css(".tally")) == ["3"]
  expect tab.texts(css(".assignment h3")) == ["Gail 2 children", "Stan 1 child"]
  expect tab.texts(css(".assignment .name")) == ["Ben", "Gus", "Cy"]
  expect tab.texts(css(".assignment li p"))[2]
    == "Just behind Ben (Reds), with a 46% chance that it’s the other way round."
}

test "new scores wait to be saved together, and then settle the call" {
  tab = open_list()
  tab.click("Save new scores")
  expect last_toast(tab).starts_with("Type the new scores")

  tab.type("New score for Ben from Gail", "6")
  tab.type("New score for Cy from Stan", "7")
  go_to(tab, "Board")
  expect columns(tab)[0] == "Ava Ben"
  go_to(tab, "Second look")
  tab.click("Save new scores")
  expect last_toast(tab).starts_with("Saved 2 scores. Ben moves to Blues. Cy moves to Reds.")
  expect tab.texts(css(".assignment .name")) == ["Gus"]
}

test "a typed score is saved even if the list has changed since" {
  tab = open_list()
  tab.type("New score for Ben from Gail", "6")
  tab.type("New score for Gus from Gail", "2")
  go_to(tab, "Scores")
  tab.type("Stan’s score for Cy", "3")
  go_to(tab, "Second look")
  tab.click("Save new scores")
  expect last_toast(tab).starts_with("Saved 2 scores.")
}

test "a typed score is still there after a reload" {
  tab = open_list()
  tab.type("New score for Ben from Gail", "6")
  tab.press("tab")
  tab.reload()
  go_to(tab, "Second look")
  expect tab.value("New score for Ben from Gail") == "6.0"
}

type Interruption = reload | pin | new_bib | new_score | less_caution | stand_down | other_tab

fn interrupt(tab: BrowserTab, interruption: Interruption) {
  go_to(tab, "Board")
  match interruption {
    :reload => tab.reload()
    :pin => {
      tab.click(card("Ben"))
      tab.type("Placement", "Pin to Blues")
      tab.click("Close")
    }
    :new_bib => {
      tab.click(card("Gus"))
      tab.click("Edit details")
      tab.type("Bib", "70")
      tab.click("Save")
      tab.click("Close")
    }
    :new_score => {
      tab.click(card("Gus"))
      tab.type("Stan’s score for Gus", "1")
      tab.click("Close")
    }
    :less_caution => {
      go_to(tab, "Second look")
      tab.type("Flag a chance of error from", "2 in 5")
    }
    :stand_down => {
      go_to(tab, "Evaluators")
      tab.click("Options for Gail")
      tab.click(role(:menuitemcheckbox))
      tab.press("escape")
    }
    :other_tab => {
      other = open_tab("/")
      other.click(card("Cy"))
      other.type("Placement", "Pin to Not placed")
      other.close()
      wait(1s)
    }
  }
}

test "every typed score stays in sight and is saved, whatever happens in between" {
  tab = open_list()
  typed = [("Ben from Gail", "6.1"), ("Gus from Gail", "2.2"), ("Cy from Stan", "7.3")]
  for (who, score) in typed { tab.type("New score for {who}", score) }

  for interruption in [each(Interruption.all), :reload] {
    interrupt(tab, interruption)
    go_to(tab, "Second look")
    for (who, score) in typed { expect tab.value("New score for {who}") == score }
  }

  tab.click("Save new scores")
  saved = json.decode<Tryout>(tab.stored(:local, "tryout") else "")
  (gail, stan) = (saved.evaluators[0].id, saved.evaluators[1].id)
  expect saved.players[1].scores.get(gail) == 6.1 and saved.players[6].scores.get(gail) == 2.2
  expect saved.players[3].scores.get(stan) == 7.3
}

test "a score that's typed for one child is never offered for another with the same id" {
  tab = open_list()
  tab.type("New score for Gus from Gail", "6")
  tab.press("enter")

  var other = small_tryout()
  other.describe_player(other.players[6].id, Child { name: "Zed", age: 9 })
  tab.store(:local, "tryout", json.encode(other))
  wait(1s)
  expect tab.value("New score for Zed from Gail") == ""
  tab.click("Save new scores")
  expect last_toast(tab).starts_with("Type the new scores")
}

test "a child whom no available evaluator is new to is still listed" {
  var tryout = small_tryout()
  tryout.update_evaluator(Evaluator { ..tryout.evaluators[1], is_available: false })
  tab = open_with(tryout)
  go_to(tab, "Second look")
  expect tab.texts(css(".assignment h3")) == ["No fresh evaluator 1 child", "Gail 2 children"]
  expect tab.texts(css(".assignment .name")) == ["Cy", "Ben", "Gus"]
}

// Cy is 0.4 behind, with a standard error of 1, which is a chance of 34%.
test "the level of caution decides how wide a gap is flagged" {
  var tryout = small_tryout()
  tryout.set_score(tryout.players[3].id, tryout.evaluators[0].id, 7.1)
  tab = open_with(tryout)
  go_to(tab, "Second look")
  expect tab.texts(css(".tally")) == ["3"]
  tab.type("Flag a chance of error from", "2 in 5")
  expect tab.texts(css(".tally")) == ["1"]
}

test "the printout has a slip for each evaluator, and gives away no rating or team" {
  tab = open_list()
  expect not tab.is_visible(css(".slip")) and tab.screen().contains("Reds")
  tab.set_printing(true)
  expect tab.texts(css(".slip h2")) == ["Second look: Gail", "Second look: Stan"]
  expect tab.texts(css(".slip .bib")) == ["2", "7", "4"]
  expect tab.texts(css(".slip .child")) == ["Ben Age 11", "Gus Age 11", "Cy Age 11"]
  expect not tab.screen().contains("Reds") and not tab.screen().contains("6.5")
}

test "a slip says which rivals to watch side by side" {
  var tryout = small_tryout()
  vic = tryout.add_evaluator("Vic")
  tryout.set_score(tryout.players[2].id, vic, 8.0)
  for busy in tryout.evaluators[..2].list() {
    tryout.update_evaluator(Evaluator { ..busy, is_available: false })
  }

  tab = open_with(tryout)
  go_to(tab, "Second look")
  tab.set_printing(true)
  expect tab.texts(css(".slip li"))
    == ["2 Ben Age 11 Watch alongside Cy", "4 Cy Age 11 Watch alongside Ben", "7 Gus Age 11"]
}
