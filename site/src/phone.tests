import test_tabs { BrowserTab, css, wait }
import ./rules/saves { due }
import ./tabs { Device, called_out, opened }
import ./volunteer { answer, answer_rightly, go_on, halves, outcome, ruler }

with test_tabs

const phone = Device { width: 360, height: 700, has_touch: true }

fn fits(tab: BrowserTab) -> Bool { not tab.overflows_horizontally(css("html, .radio, .answer")) }

test "the numbers are beside the map, and the call and the map share one screen" {
  tab = opened(device: phone)
  expect fits(tab)
  tab.click("Eight")
  tab.click("Start a call-out")
  map = tab.bounding_box(css("#map"))
  (south, west) = (tab.bounding_box(css(".margin.south")), tab.bounding_box(css(".margin.west")))
  expect south.x == map.x and south.width == map.width and south.y.is_near(map.y + map.height, 1.0)
  expect west.y == map.y and west.height == map.height and (west.x + west.width).is_near(map.x, 1.0)
  expect fits(tab) and map.width > 290.0 and south.y + south.height < 700.0

  answer_rightly(tab)
  expect outcome(tab) == "Found"
  tab.click("Next call")
  expect not tab.is_focused("Grid reference")
  (east, north) = halves(tab)
  answer(tab, north, east)
  expect fits(tab)
}

test "a pinch zooms, and drops no pin" {
  tab = called_out(device: phone)
  tab.finger_down(css("#map"), 400.0, 500.0)
  tab.finger_down(css("#map"), 600.0, 500.0, finger: 2)
  tab.finger_move(css("#map"), 800.0, 500.0, finger: 2)
  tab.finger_up(finger: 2)
  tab.finger_up()
  wait(1s)
  expect ruler(tab, "south").span.is_near(2500.0, 100.0) and tab.count(css(".pin")) == 0
}

test "the figures are in sight on a small phone that's held sideways" {
  tab = opened(device: phone)
  tab.resize(740, 360)
  tab.click("Start a call-out")
  wait(1s)
  expect 0.0 <= tab.bounding_box(css("h2.figures")).y < 300.0
}

test "a line can't break inside the 10 m of a call's hint, or of the legend" {
  tab = opened(device: phone)
  tab.resize(320, 568)
  tab.click("Eight")
  tab.click("Start a call-out")
  answer_rightly(tab)
  expect tab.is_visible("Lines every 10\u{a0}m")
  tab.click("Next call")
  expect tab.has_text(css(".radio .hint"), "10\u{a0}m")
}

// Each distance on the page that a line could break inside.
fn breakable_distances(tab: BrowserTab) -> List<Text> {
  screen = tab.screen()
  words = screen.split_in(ascii_set(" \n.,[]")).list()
  var found = List<Text>()
  for i in 1..words.size {
    is_after_number = words[i - 1].bytes.last()?.is_digit() == true
    if is_after_number and words[i] is "m" | "km" { found.push("{words[i - 1]} {words[i]}") }
  }

  found
}

test "no distance can be parted from its unit, on any screen" {
  set_time_limit(120s)
  tab = opened(device: phone)
  tab.click(css(".slips button", text: "Rounding up"))
  expect breakable_distances(tab) == []
  tab.click("Four")
  tab.click("Start a call-out")
  for number in 1..=10 {
    expect breakable_distances(tab) == []
    if number <= 2 {
      (east, north) = halves(tab)
      answer(tab, north, east)
    } else {
      wait(31s)
    }

    expect breakable_distances(tab) == []
    go_on(tab, number)
  }

  expect breakable_distances(tab) == [] and tab.has_text(css(".radio"), "\u{a0}km astray in all")
}

test "the outcome of a far miss fits the narrowest phone" {
  tab = opened(["Six"], [due(:dropped_zeros, :read)])
  tab.resize(320, 568)
  tab.click("Start a call-out")
  (east, north) = halves(tab)
  answer(tab, east.trim_prefix("0"), north.trim_prefix("0"))
  expect tab.has_text(css(".message"), "Dropped zeros") and fits(tab)
}
