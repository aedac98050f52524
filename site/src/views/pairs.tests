import test_tabs { BrowserTab, css, open_tab, wait }
import ../rules/helpers { change_child }
import ../rules/tryout { Limits, Team, Tenths, Tryout }
import ./pages {
  card, choose, columns, drag, edit_details, enter, go_to, hold_over, import_sheet, last_toast,
  open_with, place,
}

with test_tabs

const proposed: List<Text> = ["Ann Bo Cy", "Di Ed Flo", "Gus"]
const apart: List<Text> = ["Bo: Apart from Ed", "Ed: Apart from Bo"]
const together: List<Text> = ["Bo: With Ed", "Ed: With Bo"]

// Gail alone has scored them, from Ann's 9 down to Gus's 3.
fn seven_children() -> Tryout {
  var tryout = Tryout("Spring")
  for name in ["Reds", "Blues"] { tryout.add_team(name, Limits { size: 3, keepers: 0 }) }

  tryout.add_evaluator("Gail")
  for at, name in ["Ann", "Bo", "Cy", "Di", "Ed", "Flo", "Gus"] {
    enter(edit tryout, name, 10, [Tenths.units(90 - 10 * at)])
  }

  tryout
}

fn bo_with_ed() -> Tryout {
  var tryout = seven_children()
  (bo, ed) = (tryout.players[1].id, tryout.players[4].id)
  tryout.pair(bo, ed)
  tryout
}

fn with_young_reds() -> Tryout {
  var tryout = bo_with_ed()
  tryout.update_team(Team {
    ..tryout.teams[0],
    limits: Limits { size: 3, max_age: 10, keepers: 0 },
  })

  tryout
}

fn pinned(tab: BrowserTab) -> Text { tab.texts(css(".player:has(.pin) .name")).join(" ") }

// What the cards say of pairs, in the board's order, such as "Bo: With Ed".
fn tags(tab: BrowserTab) -> List<Text> {
  (names, said) = (tab.texts(css(".player:has(.partner) .name")), tab.texts(css(".partner")))
  List.filled_by(names.size, at => "{names[at]}: {said[at]}")
}

fn set_partner(tab: BrowserTab, name: Str, partner: Str) {
  tab.click(card(name))
  tab.click("Goes with")
  tab.click(css("[role=option]", text: partner))
  tab.click("Close")
}

// What's in the child's "Goes with", and what it offers.
fn partner_field(tab: BrowserTab, name: Str) -> (Text, Text) {
  tab.click(card(name))
  tab.click("Goes with")
  shown = (tab.value("Goes with"), tab.texts(css("[role=option]")).join(", "))
  tab.press("escape")
  tab.click("Close")
  shown
}

test "a pair is made on one sheet, shows on both, and moves nobody" {
  tab = open_with(seven_children())
  set_partner(tab, "Bo", "Ed")
  expect columns(tab) == proposed and pinned(tab) == "" and tags(tab) == apart
  expect partner_field(tab, "Ed") == ("Bo", "Nobody, Ann, Bo, Cy, Di, Flo, Gus")
  expect partner_field(tab, "Ann") == ("", "Nobody, Cy, Di, Flo, Gus")
  go_to(tab, "Second look")
  expect tab.is_visible("Nobody needs a second look.")

  go_to(tab, "Board")
  tab.click("Undo")
  expect tags(tab).is_empty() and tab.is_disabled("Undo")
}

test "a held card counts the partner, who's brought from another pin" {
  tab = open_with(seven_children())
  place(tab, "Ann", "Pin to Blues")
  place(tab, "Gus", "Pin to Not placed")
  set_partner(tab, "Ann", "Gus")
  expect columns(tab) == ["Bo Cy Di", "Ann Ed Flo", "Gus"] and pinned(tab) == "Ann Gus"

  hold_over(tab, "Ann", "Bo")
  expect tab.texts(css(".forecast"))
    == ["Gus moves to Reds. Cy moves to Blues. Di moves to Blues. Flo moves to Not placed."]
  tab.pointer_up()
  expect columns(tab) == ["Ann Bo Gus", "Cy Di Ed", "Flo"]
}

test "ending a pair leaves the pins, and each then moves alone" {
  tab = open_with(bo_with_ed())
  drag(tab, "Ed", "Ann")
  set_partner(tab, "Ed", "Nobody")
  expect columns(tab)[0] == "Ann Bo Ed" and pinned(tab) == "Bo Ed" and tags(tab).is_empty()
  drag(tab, "Ed", "Di")
  expect columns(tab) == proposed and pinned(tab) == "Bo Ed"
}

test "a partner can be typed, and other words change nothing" {
  var tryout = bo_with_ed()
  for name in ["Alfred", "Eddie", "Ann"] { enter(edit tryout, name, 10, [1.0]) }

  tab = open_with(tryout)
  tab.click(card("Bo"))
  for (typed, key, partner) in [
    ("Zed", "tab", "Ed"),
    ("Bo", "enter", "Ed"),
    ("fre", "tab", "Ed"),
    ("fre", "enter", "Alfred"),
    ("ed", "enter", "Ed"),
    (" eddie ", "tab", "Eddie"),
    ("Ann", "tab", "Eddie"),
    ("bib 10", "enter", "Ann (bib 10)"),
    ("", "tab", ""),
  ] {
    tab.type("Goes with", typed)
    tab.press(key)
    tab.focus("Placement")
    expect tab.value("Goes with") == partner
    expect tags(tab).size == if partner.is_empty() { 0 } else { 2 }
  }

  tab.type("Goes with", "Ed")
  tab.click("Close")
  expect tags(tab) == apart
}

test "two tabs can't put one child in two pairs" {
  tab = open_with(seven_children())
  other = open_tab("/")
  other.click(card("Ann"))
  other.type("Goes with", "Ed")
  set_partner(tab, "Bo", "Ed")
  other.press("enter")
  wait(1s)
  expect tags(tab) == apart and tags(other) == apart
}

test "an open sheet stops offering a pin once another tab's pair rules it out" {
  var tryout = with_young_reds()
  change_child(edit tryout, 6, child => child.age = 11)
  tab = open_with(tryout)
  other = open_tab("/")
  tab.click(card("Di"))
  expect tab.count(css("option[disabled]")) == 0
  set_partner(other, "Di", "Gus")
  expect tab.texts(css("option[disabled]")) == ["Pin to Reds (Gus is too old)"]
  expect tab.value("Goes with") == "Gus"
}

test "a long list covers neither its box nor the child's name, on a phone" {
  tab = open_tab("/")
  tab.resize(375, 720)
  tab.click(card("Leo Brandt"))
  tab.click("Goes with")
  (list, field) = (tab.bounding_box(css("[role=listbox]")), tab.bounding_box("Goes with"))
  heading = tab.bounding_box(css("dialog h2"))
  expect list.y >= heading.y + heading.height
  expect list.y + list.height <= field.y or list.y >= field.y + field.height
}

test "a partner's long name stays on the card, on a phone" {
  var tryout = bo_with_ed()
  change_child(edit tryout, 4, child => child.name = "Ed {"Featherstonehaugh".repeat(3)}")
  tab = open_with(tryout)
  tab.resize(375, 720)
  expect not tab.overflows_horizontally(css(".tier:first-child"))
  expect not tab.overflows_horizontally(css(".tier:first-child .apart"))
}

test "dragging one of a pair pins both, as one step" {
  tab = open_with(bo_with_ed())
  hold_over(tab, "Ed", "Ann")
  expect tab.texts(css(".forecast")) == ["Cy moves to Blues."]
  tab.pointer_up()
  expect columns(tab) == ["Ann Bo Ed", "Cy Di Flo", "Gus"] and pinned(tab) == "Bo Ed"
  expect last_toast(tab).contains("Bo and Ed are pinned to Reds. Cy moves to Blues.")
  expect tags(tab) == together and tab.count(css(".apart")) == 0

  tab.click("Undo")
  expect columns(tab) == proposed and pinned(tab) == "" and tab.is_disabled("Undo")
  expect tags(tab) == apart and tab.count(css(".apart")) == 2
}

test "either child's sheet pins and unpins both" {
  tab = open_with(bo_with_ed())
  place(tab, "Ed", "Pin to Not placed")
  expect columns(tab) == ["Ann Cy Di", "Flo Gus", "Bo Ed"] and pinned(tab) == "Bo Ed"
  expect tags(tab) == together
  place(tab, "Bo", "Let the ratings decide")
  expect columns(tab) == proposed and pinned(tab) == ""
  expect last_toast(tab).contains("Ed is unpinned too.")
}

test "a pair is refused whole if one is too old, or there's only one place" {
  var tryout = with_young_reds()
  change_child(edit tryout, 4, child => child.age = 11)
  tab = open_with(tryout)
  for name in ["Di", "Flo"] { place(tab, name, "Pin to Blues") }

  hold_over(tab, "Bo", "Di")
  one_place = "Bo goes with Ed, and Blues has only one place that isn’t pinned to someone else."
  expect tab.texts(css(".forecast.refused")) == [one_place]
  tab.pointer_up()
  expect columns(tab) == proposed
    and pinned(tab) == "Di Flo"
    and last_toast(tab).contains(one_place)

  tab.click(card("Bo"))
  expect tab.texts(css("option[disabled]"))
    == ["Pin to Reds (Ed is too old)", "Pin to Blues (no room for both)"]
  tab.type("Placement", "Pin to Not placed")
  tab.click("Close")
  drag(tab, "Bo", "Ann")
  expect columns(tab) == ["Ann Cy Gus", "Di Flo", "Bo Ed"]
  expect last_toast(tab).contains("Bo goes with Ed, who is 11, which is too old for Reds.")
}

test "removing a child ends their pair, and Undo brings it back" {
  tab = open_with(bo_with_ed())
  drag(tab, "Ed", "Ann")
  tab.click(card("Ed"))
  tab.click("Remove child")
  expect columns(tab) == ["Ann Bo Cy", "Di Flo Gus", ""]
  expect pinned(tab) == "Bo" and tags(tab).is_empty()

  tab.click("Undo")
  expect columns(tab)[0] == "Ann Bo Ed" and pinned(tab) == "Bo Ed" and tags(tab) == together
}

test "an import, a reload and a saved copy each keep a pair" {
  tab = open_with(bo_with_ed())
  import_sheet(tab, "Name,Gail\nEd,8.5")
  expect columns(tab) == ["Ann Ed Bo", "Cy Di Flo", "Gus"] and pinned(tab) == ""
  expect tags(tab) == ["Ed: With Bo", "Bo: With Ed"]
  tab.reload()
  expect tags(tab) == ["Ed: With Bo", "Bo: With Ed"]

  choose(tab, "Save a copy")
  other = open_tab("/", browser: "laptop")
  choose(other, "Open a saved copy")
  other.add_file("copy.json", "application/json", tab.downloads()[0].body)
  other.drop_files(css("dialog h2"), ["copy.json"])
  wait(1s)
  expect tags(other) == ["Ed: With Bo", "Bo: With Ed"]
}

test "the downloads and the second look are the same with a pair as without" {
  var seen = List<List<Text>>()
  for start in [seven_children(), bo_with_ed()] {
    var tryout = copy start
    tryout.add_evaluator("Stan")
    (ed, gail) = (tryout.players[4].id, tryout.evaluators[0].id)
    tryout.set_score(ed, gail, none)
    tab = open_with(tryout)
    for file in ["rosters", "scores"] { choose(tab, "Download the {file}") }

    go_to(tab, "Second look")
    expect tab.has_text(css("main"), "Ed")
    latest = tab.downloads()[2 * seen.size..]
    seen.push(latest.map(file => file.text()) + tab.texts(css("main")))
    tab.close()
  }

  expect seen[0] == seen[1]
}

test "a pair that a corrected age splits is told of, and shown as apart" {
  tab = open_with(with_young_reds())
  place(tab, "Ed", "Pin to Reds")
  edit_details(tab, "Ed")
  tab.type("Age this season", "11")
  tab.click("Save")
  expect last_toast(tab).starts_with("The pin no longer fits for Ed.")
  expect columns(tab) == proposed and pinned(tab) == "Bo" and tags(tab) == apart
}

test "a partner is found however their apostrophes and spaces are typed" {
  var tryout = seven_children()
  enter(edit tryout, "Jo O'Neil", 10, [1.0])
  tab = open_with(tryout)
  tab.click(card("Bo"))
  tab.type("Goes with", "jo  o’neil")
  tab.press(each("tab", "enter"))
  expect tags(tab) == ["Bo: Apart from Jo O'Neil", "Jo O'Neil: Apart from Bo"]
}
