import test_tabs { BrowserTab, css, open_tab }
import ../rules/helpers { change_child }
import ../rules/tryout { Limits, Team, Tenths, Tryout }
import ./pages { card, columns, drag, enter, hold_over, last_toast, open_with }

with test_tabs

const proposed: List<Text> = ["Ann Bo Cy", "Di Ed Flo", "Gus"]

// Gail alone has scored them, from Ann's 9 down to Gus's 3.
fn seven_children() -> Tryout {
  var tryout = Tryout("Spring")
  for name in ["Reds", "Blues"] { tryout.add_team(name, Limits { size: 3, keepers: 0 }) }

  tryout.add_evaluator("Gail")
  for at, name in ["Ann", "Bo", "Cy", "Di", "Ed", "Flo", "Gus"] {
    enter(edit tryout, name, 10, [Tenths.units(90 - 10 * at)])
  }

  tryout
}

fn bo_with_ed() -> Tryout {
  var tryout = seven_children()
  (bo, ed) = (tryout.players[1].id, tryout.players[4].id)
  tryout.pair(bo, ed)
  tryout
}

fn pinned(tab: BrowserTab) -> Text { tab.texts(css(".player:has(.pin) .name")).join(" ") }

fn place(tab: BrowserTab, name: Str, placement: Str) {
  tab.click(card(name))
  tab.type("Placement", placement)
  tab.click("Close")
}

test "dragging one of a pair pins both, as one step" {
  tab = open_with(bo_with_ed())
  hold_over(tab, "Ed", "Ann")
  expect tab.texts(css(".forecast")) == ["Cy moves to Blues."]
  tab.pointer_up()
  expect columns(tab) == ["Ann Bo Ed", "Cy Di Flo", "Gus"] and pinned(tab) == "Bo Ed"
  expect last_toast(tab).contains("Bo and Ed are pinned to Reds. Cy moves to Blues.")

  tab.click("Undo")
  expect columns(tab) == proposed and pinned(tab) == "" and tab.is_disabled("Undo")
}

test "either child's sheet pins and unpins both" {
  tab = open_with(bo_with_ed())
  place(tab, "Ed", "Pin to Not placed")
  expect columns(tab) == ["Ann Cy Di", "Flo Gus", "Bo Ed"] and pinned(tab) == "Bo Ed"
  place(tab, "Bo", "Let the ratings decide")
  expect columns(tab) == proposed and pinned(tab) == ""
  expect last_toast(tab).contains("Ed is unpinned too.")
}

test "a pair is refused whole if one is too old, or there's only one place" {
  var tryout = bo_with_ed()
  tryout.update_team(Team {
    ..tryout.teams[0],
    limits: Limits { size: 3, max_age: 10, keepers: 0 },
  })

  change_child(edit tryout, 4, child => child.age = 11)
  tab = open_with(tryout)
  for name in ["Di", "Flo"] { place(tab, name, "Pin to Blues") }

  hold_over(tab, "Bo", "Di")
  one_place = "Bo goes with Ed, and Blues has only one place that isn’t pinned to someone else."
  expect tab.texts(css(".forecast.refused")) == [one_place]
  tab.pointer_up()
  expect columns(tab) == proposed
    and pinned(tab) == "Di Flo"
    and last_toast(tab).contains(one_place)

  tab.click(card("Bo"))
  expect tab.texts(css("option[disabled]"))
    == ["Pin to Reds (Ed is too old)", "Pin to Blues (no room for both)"]
  tab.type("Placement", "Pin to Not placed")
  tab.click("Close")
  drag(tab, "Bo", "Ann")
  expect columns(tab) == ["Ann Cy Gus", "Di Flo", "Bo Ed"]
  expect last_toast(tab).contains("Bo goes with Ed, who is 11, which is too old for Reds.")
}
