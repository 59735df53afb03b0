// Where an outcome's labels really are, in Chromium.
import test_tabs { BrowserTab, css }
import ./volunteer { about_to_retest, answer, halves, plus }

with test_tabs

fn labels_on_the_dot(tab: BrowserTab) -> Int {
  dot = tab.bounding_box(css(".corner i"))
  tab.bounding_boxes(css(".tag, .leg-label")).count(label => label.overlaps(dot))
}

test "the corner's dot can be seen on a phone, after a miss by one square" {
  tab = about_to_retest("wrong_corner", "read", "Six")
  tab.resize(390, 800)
  tab.click("Start a call-out")
  (east, north) = halves(tab)
  answer(tab, east, plus(north, 1))
  expect labels_on_the_dot(tab) == 0
}
