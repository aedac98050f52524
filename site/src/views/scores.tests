import test_tabs { BrowserTab, css, open_tab, wait }
import ./pages { columns, go_to, open_with, small_tryout }

with test_tabs

fn open_scores() -> BrowserTab {
  tab = open_with(small_tryout())
  go_to(tab, "Scores")
  tab
}

fn cells(tab: BrowserTab, column: Int) -> Text {
  tab.texts(css("tbody tr > :nth-child({column})")).join(",")
}

test "the grid has each score, with blanks for the missing ones" {
  tab = open_scores()
  expect cells(tab, 1) == "Dee,Ben,Ava,Cy,Eve,Flo,Gus"
  expect cells(tab, 6) == "5.0,6.5,8.0,6.4,3.0,2.0,"
  expect cells(tab, 7) == "Blues,Reds,Reds,Blues,Not placed,Blues,Not placed"
  expect tab.value("Gail’s score for Cy") == "7.4" and tab.value("Stan’s score for Cy") == ""
}

test "a score goes to the right child while the grid is searched" {
  tab = open_scores()
  tab.type("Find a child", "cy")
  wait(1s)
  tab.type("Gail’s score for Cy", "9.5")
  tab.press("enter")
  expect cells(tab, 6) == "8.5" and cells(tab, 7) == "Reds"
  tab.click("Undo")
  expect tab.value("Gail’s score for Cy") == "7.4"
}

test "scores that are typed in two tabs are both kept" {
  tab = open_scores()
  other = open_tab("/")
  go_to(other, "Scores")
  tab.type("Gail’s score for Gus", "10")
  other.type("Stan’s score for Gus", "8")
  other.press("enter")
  tab.press("enter")
  wait(1s)
  for each_tab in [tab, other] { expect cells(each_tab, 6).ends_with(",9.0") }

  go_to(other, "Board")
  expect columns(other)[0] == "Gus Ava"
}
