// What the page tests share.
import json
import test_tabs { BrowserTab, css, open_blank_tab, role, wait }
import ../rules/helpers { with_sheet }
import ../rules/tryout { Age, Child, Limits, Score, Tryout }

// Gail marks a point high, and Stan a point low. So the ratings are Ava 8.0, Ben 6.5, Cy 6.4,
// Dee 5.0, Eve 3.0 and Flo 2.0. By plain averages, Cy's 7.4 would beat Ben's 5.5.
pub fn small_tryout() -> Tryout {
  var tryout = Tryout("Spring")
  tryout.add_team("Reds", Limits { size: 2, max_age: 11, keepers: 0 })
  tryout.add_team("Blues", Limits { size: 3 })
  tryout.add_evaluator("Gail")
  tryout.add_evaluator("Stan")
  enter(edit tryout, "Dee", 12, [6.0, 4.0])
  enter(edit tryout, "Ben", 11, [none, 5.5])
  enter(edit tryout, "Ava", 10, [9.0, 7.0])
  enter(edit tryout, "Cy", 11, [7.4, none])
  enter(edit tryout, "Eve", 10, [4.0, 2.0])
  enter(edit tryout, "Flo", 10, [3.0, 1.0], is_keeper: true)
  enter(edit tryout, "Gus", 11, [])
  tryout
}

// Reds and then Blues, each with two places, for any age and with no goalkeeper.
pub fn two_teams() -> Tryout {
  var tryout = Tryout("Spring")
  for name in ["Reds", "Blues"] { tryout.add_team(name, Limits { size: 2, keepers: 0 }) }

  tryout
}

// The same teams, with Ann and Bo on Reds and Cy on Blues.
pub fn three_children() -> Tryout {
  with_sheet(two_teams(), "Name,Bib,Age,Gail\nAnn,1,10,9\nBo,2,10,7\nCy,3,10,5")
}

// Adds a child with the next bib, and a score or none from each evaluator in turn.
pub fn enter(edit tryout: Tryout, name: Str, age: Age, scores: [Score?], is_keeper: Bool = false) {
  bib = tryout.players.size + 1
  id = tryout.add_player(Child { name, age, bib, is_keeper })
  for at, score in scores {
    evaluator_id = tryout.evaluators[at].id
    tryout.set_score(id, evaluator_id, score)
  }
}

pub const two_days = """
  Name,Age,Evaluator,Day,Dribbling,Passing,Shooting
  Ann,10,Gail,Sat,9,6,6
  Ann,10,Gail,Sun,7,,
  Bo,10,Gail,Sat,5,8,8
  Cy,10,Gail,Sat,,0,4
  Di,10,,,,,
  """

// Bo is rated 7.0 and has the only place. Ann is rated 6.7 and Cy 4.0.
pub fn skills_tryout() -> Tryout {
  var tryout = with_sheet(Tryout("Spring"), two_days)
  tryout.add_team("Reds", Limits { size: 1, keepers: 0 })
  tryout
}

pub fn open_with(tryout: Tryout) -> BrowserTab {
  tab = open_blank_tab()
  tab.store(:local, "tryout", json.encode(tryout))
  tab.visit("/")
  tab
}

pub fn saved(tab: BrowserTab) -> Tryout {
  json.decode<Tryout>(tab.stored(:local, "tryout") else "")
}

// The names in each column, such as ["Ava Ben", "Cy"].
pub fn columns(tab: BrowserTab) -> List<Text> {
  List.filled_by(tab.count(css(".tier")), at => {
    tab.texts(css(".tier:nth-child({at + 1}) .name")).join(" ")
  })
}

// Each card's name and rating, in the board's order, such as "Ava 8.0".
pub fn rated(tab: BrowserTab) -> List<Text> {
  (names, ratings) = (tab.texts(css(".tier .name")), tab.texts(css(".tier .rating")))
  List.filled_by(names.size, at => "{names[at]} {ratings[at]}")
}

pub fn card(name: Str) -> Text { css(".tier .name", text: name) }

// Drags a child's card to the column that another child is in.
pub fn drag(tab: BrowserTab, name: Str, beside: Str) { tab.drag(card(name), card(beside)) }

pub fn hold_over(tab: BrowserTab, name: Str, over: Str) {
  tab.point_at(card(name), 5.0, 5.0)
  tab.pointer_down()
  tab.point_at(card(name), 15.0, 5.0)
  tab.point_at(card(over), 5.0, 5.0)
  wait(300ms)
}

pub fn last_toast(tab: BrowserTab) -> Text { tab.texts(css(".toast")).first() else "" }

pub fn choose(tab: BrowserTab, option: Str) {
  tab.click("Tryout menu")
  tab.click(role(:menuitem, option))
}

// Chooses from the menu of a team or an evaluator.
pub fn choose_for(tab: BrowserTab, name: Str, option: Str) {
  tab.click("Options for {name}")
  tab.click(role(:menuitem, option))
}

pub fn go_to(tab: BrowserTab, screen: Str) { tab.click(css("[role=tab]", showing: screen)) }

// Pins or unpins a child from their sheet, and closes it.
pub fn place(tab: BrowserTab, name: Str, placement: Str) {
  tab.click(card(name))
  tab.type("Placement", placement)
  tab.click("Close")
}

pub fn edit_details(tab: BrowserTab, name: Str) {
  tab.click(card(name))
  tab.click("Edit details")
}

pub fn toggle_available(tab: BrowserTab, evaluator: Str) {
  go_to(tab, "Evaluators")
  tab.click("Options for {evaluator}")
  tab.click(role(:menuitemcheckbox))
  tab.press("escape")
}

// Opens the import with this sheet in it, which shows the preview.
pub fn paste(tab: BrowserTab, cells: Str) {
  tab.click("Import a sheet")
  paste_over(tab, cells)
}

pub fn import_sheet(tab: BrowserTab, cells: Str, starts_afresh: Bool = false) {
  paste(tab, cells)
  afresh = "Start a new tryout in place of this one"
  if tab.is_checked(afresh) != starts_afresh { tab.click(afresh) }
  tab.click("Import")
}

// Puts another sheet in the import that's open.
pub fn paste_over(tab: BrowserTab, cells: Str) { tab.type("Paste the cells here", cells) }

pub fn findings(tab: BrowserTab) -> List<Text> { tab.texts(css(".findings li")) }

pub fn warnings(tab: BrowserTab) -> List<Text> { tab.texts(css("form .alert.warning li")) }

// Why the open form is refused, or nothing.
pub fn refusal(tab: BrowserTab) -> Text { tab.texts(css("form .alert.danger")).join("") }
