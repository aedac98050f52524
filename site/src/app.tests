import test_tabs { css, open_tab }
import ./views/pages { go_to }

with test_tabs

test "every screen fits a phone" {
  tab = open_tab("/")
  tab.resize(375, 720)
  for screen in Screen.all {
    go_to(tab, screen.label)
    expect not tab.overflows_horizontally(css("html"))
  }
}
