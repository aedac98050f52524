// Printed slips stay valid while the list changes around them.
import test_tabs { BrowserTab, css, open_tab }
import ./interruptions { Interruption, interrupt }
import ./pages {
  card, choose, columns, go_to, import_sheet, open_with, rated, small_tryout, toggle_available,
}

with test_tabs

// Each row that has a box, as in "Ben from Gail".
fn pairings(tab: BrowserTab) -> List<Text> {
  var found = List<Text>()
  for at, heading in tab.texts(css(".assignment h3")) {
    if heading.starts_with("No fresh evaluator") { continue }
    evaluator = heading.cut(' ').0
    for name in tab.texts(css(".assignment:nth-child({at + 1}) .name")) {
      expect tab.is_visible("New score for {name} from {evaluator}")
      found.push("{name} from {evaluator}")
    }
  }

  found
}

fn marked(tab: BrowserTab, mark: Str) -> List<Text> {
  names = tab.texts(css(".assignment .name"))
  rows = tab.texts(css(".assignment li:has(.name)"))
  List
    .filled_by(names.size, at => at)
    .filter(at => rows[at].contains(mark))
    .map(at => names[at])
    .sorted()
}

fn print_slips(tab: BrowserTab) -> List<Text> {
  go_to(tab, "Second look")
  tab.click("Print slips")
  pairings(tab)
}

// Prints the sample's slips, and saves Dana's. Returns the pairings that are still on paper.
fn save_danas_slip(tab: BrowserTab) -> List<Text> {
  printed = print_slips(tab)
  tab.type("New score for Amara Diallo from Dana", "7")
  tab.type("New score for Greta Vogel from Dana", "4")
  tab.click("Save new scores")
  tab.reload()
  go_to(tab, "Second look")
  printed.filter(pairing => not pairing.ends_with("from Dana"))
}

test "saving one slip leaves the others as they were printed" {
  tab = open_tab("/")
  on_paper = save_danas_slip(tab)
  expect pairings(tab) == on_paper and on_paper.size == 12
  expect on_paper.has("Andre Lewis from Marcus") and on_paper.has("Imani Brooks from Walt")
  expect marked(tab, "No longer in doubt") == ["Isla Murray", "Kofi Mensah", "Max Keller"]
  expect marked(tab, "Not printed yet").is_empty()
  expect tab.texts(css(".tally")) == ["12"]
}

test "an evaluator who's unavailable gives up their slip, and a new list ends them all" {
  tab = open_tab("/")
  on_paper = save_danas_slip(tab)
  toggle_available(tab, "Ingrid")
  go_to(tab, "Second look")
  expect marked(tab, "Not printed yet") == ["Luca Moretti", "Priya Nair", "Sam Whitaker"]
  expect pairings(tab).size == 12 and not pairings(tab).any(pairing => pairing.ends_with("Ingrid"))
  expect pairings(tab).count(pairing => on_paper.has(pairing)) == 9

  tab.click("Undo")
  expect pairings(tab) == on_paper and marked(tab, "Not printed yet").is_empty()

  tab.click("Start a new list")
  expect pairings(tab).size == 9 and pairings(tab).has("Andre Lewis from Dana")
  expect tab.count(css(".mark")) == 0 and not tab.is_visible("Start a new list")
  tab.click("Undo")
  expect pairings(tab) == on_paper
}

const small_slips: List<Text> = ["Ben from Gail", "Gus from Gail", "Cy from Stan"]

test "a printed pairing keeps its box through every other change, and a reprint" {
  set_time_limit(3m)
  tab = open_with(small_tryout())
  expect print_slips(tab) == small_slips

  // An evaluator who stands down gives up their slip.
  others = Interruption.all.filter(interruption => interruption != :stand_down)
  for interruption in each(others, others.reversed()) {
    interrupt(tab, interruption)
    expect small_slips.all(pairing => pairings(tab).has(pairing))
    expect marked(tab, "Not printed yet").all(name => name is not "Ben" | "Gus" | "Cy")
  }

  listed = pairings(tab)
  expect print_slips(tab) == listed and marked(tab, "Not printed yet").is_empty()
}

test "a score ends its pairing by any route, and Undo brings that back" {
  tab = open_with(small_tryout())
  _ = print_slips(tab)
  if each(true, false) {
    import_sheet(tab, "Name,Gail\nGus,1")
  } else {
    go_to(tab, "Scores")
    tab.type("Gail’s score for Gus", "1")
    go_to(tab, "Second look")
  }

  expect pairings(tab) == ["Ben from Gail", "Cy from Stan"]
  tab.click("Undo")
  expect pairings(tab) == small_slips and tab.count(css(".mark")) == 0
}

test "a reprint has a child who's no longer in doubt, and doesn't give that away" {
  tab = open_with(small_tryout())
  _ = print_slips(tab)
  interrupt(tab, :pin)
  expect marked(tab, "No longer in doubt").has("Ben")
  tab.set_printing(true)
  expect tab.texts(css(".slip .child")) == ["Ben Age 11", "Gus Age 11", "Cy Age 11"]
  expect not tab.screen().contains("doubt")
}

test "undoing or redoing an earlier change doesn't end a printed pairing" {
  tab = open_with(small_tryout())
  interrupt(tab, each(Interruption.pin, :sheet))
  is_redone = each(false, true)
  if is_redone { tab.click("Undo") }
  printed = print_slips(tab)

  tab.click(if is_redone { "Redo" } else { "Undo" })
  expect printed.all(pairing => pairings(tab).has(pairing))
  expect tab.is_visible("Start a new list")
}

test "a new list can be undone and redone" {
  tab = open_with(small_tryout())
  _ = print_slips(tab)
  interrupt(tab, :pin)
  tab.click("Start a new list")
  fresh = pairings(tab)
  expect not fresh.has("Ben from Gail")
  tab.click("Undo")
  expect pairings(tab).has("Ben from Gail")
  tab.click("Redo")
  expect pairings(tab) == fresh and not tab.is_visible("Start a new list")
}

test "Undo puts a child back on the earlier of two slips" {
  tab = open_with(small_tryout())
  _ = print_slips(tab)
  toggle_available(tab, "Gail")
  go_to(tab, "Second look")
  tab.click("Print slips")
  expect tab.is_visible("New score for Gus from Stan")
  tab.click("Undo")
  expect pairings(tab) == small_slips
}

test "one tryout's slips don't follow Undo into another" {
  tab = open_with(small_tryout())
  cells = "Name,Age,A,B,C\nAnn,9,5,5,5\nBo,9,,,\nCal,9,,,\nDi,9,,,\nEd,9,,,"
  import_sheet(tab, cells, starts_afresh: true)
  expect print_slips(tab).size == 4
  tab.click("Undo")
  expect pairings(tab) == small_slips and not tab.is_visible("Start a new list")
}

test "a mark for a skill ends its pairing, which removing the skill doesn't bring back" {
  tab = open_tab("/")
  (sample_columns, sample_ratings) = (columns(tab), rated(tab))
  _ = print_slips(tab)
  import_sheet(tab, "Name,Evaluator,Passing\nAmara Diallo,Dana,7\nGreta Vogel,Dana,")
  expect not tab.texts(css(".assignment .name")).has("Amara Diallo")
  expect pairings(tab).has("Greta Vogel from Dana")
  expect marked(tab, "No longer in doubt").has("Greta Vogel")

  go_to(tab, "Board")
  expect rated(tab).has("Amara Diallo 4.9")
  tab.click(card("Amara Diallo"))
  expect tab.texts(css(".figures dd"))[2] == "4" and tab.has_text(css("dialog hgroup"), "United")
  tab.click("Close")

  choose(tab, "Skills")
  tab.click("Remove Passing")
  tab.click("Done")
  expect columns(tab) == sample_columns and rated(tab) == sample_ratings
  go_to(tab, "Second look")
  expect pairings(tab).has("Amara Diallo from Dana")
  expect marked(tab, "Not printed yet") == ["Amara Diallo"]
}
