// A distance is never parted from its unit at the end of a line.
import test_tabs { BrowserTab, css, wait }
import ./tabs { Device, opened, phone }
import ./volunteer { answer, answer_rightly, go_on, halves }

with test_tabs

test "a line can't break inside the 10 m of a call's hint, or of the legend" {
  tab = opened(device: Device { ..phone, width: 320, height: 568 })
  tab.click("Eight")
  tab.click("Start a call-out")
  answer_rightly(tab)
  expect tab.is_visible("Lines every 10\u{a0}m")
  tab.click("Next call")
  expect tab.has_text(css(".radio .hint"), "10\u{a0}m")
}

// Each distance on the page that a line could break inside.
fn breakable_distances(tab: BrowserTab) -> List<Text> {
  screen = tab.screen()
  words = screen.split_in(ascii_set(" \n.,[]")).list()
  var found = List<Text>()
  for i in 1..words.size {
    is_after_number = words[i - 1].bytes.last()?.is_digit() == true
    if is_after_number and words[i] is "m" | "km" { found.push("{words[i - 1]} {words[i]}") }
  }

  found
}

test "no distance can be parted from its unit, on any screen" {
  set_time_limit(120s)
  tab = opened(device: phone)
  tab.click(css(".slips button", text: "Rounding up"))
  expect breakable_distances(tab) == []
  tab.click("Four")
  tab.click("Start a call-out")
  for number in 1..=10 {
    expect breakable_distances(tab) == []
    if number <= 2 {
      (east, north) = halves(tab)
      answer(tab, north, east)
    } else {
      wait(31s)
    }

    expect breakable_distances(tab) == []
    go_on(tab, number)
  }

  expect breakable_distances(tab) == [] and tab.has_text(css(".radio"), "\u{a0}km astray in all")
}
