import test_tabs { BrowserTab, css, wait }
import ./pages { columns, open_with, small_tryout }

with test_tabs

// Reads each dot's value off the drawing, by where it is between the ticks for 2 and 8.
fn plotted(tab: BrowserTab) -> List<Text> {
  ticks = tab.bounding_boxes(css(".tick")).map(box => box.x + box.width / 2.0)
  tab.bounding_boxes(css(".dot circle")).map(box => {
    (2.0 + 6.0 * (box.x + box.width / 2.0 - ticks[0]) / (ticks[6] - ticks[0])).to_fixed(1)
  })
}

test "each rated child is plotted at their rating, or at their plain average" {
  tab = open_with(small_tryout())
  tab.resize(1300, 800)
  expect tab.texts(css(".tick")) == ["2", "3", "4", "5", "6", "7", "8"]
  expect tab.texts(css(".dot")) == ["1", "2", "3", "4", "5", "6"]
  expect plotted(tab) == ["5.0", "6.5", "8.0", "6.4", "3.0", "2.0"]
  expect tab.texts(css(".dot[data-tier='1']")) == ["2", "3"]
  expect tab.texts(css(".effect b")) == ["2 children"]

  tab.click("Plain averages")
  wait(2s)
  expect plotted(tab) == ["5.0", "5.5", "8.0", "7.4", "3.0", "2.0"]
  expect columns(tab)[0] == "Ava Ben"
}
