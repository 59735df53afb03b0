// Whether the page fits its window. The clock is running from the moment that a call opens, so all
// that it takes to answer has to be in sight without scrolling.
import test_tabs { BoundingBox, BrowserTab, css, wait }
import ./rules/question { Task }
import ./rules/saves { due }
import ./tabs { Device, called_out, opened, phone, retested_on_paper }
import ./volunteer { answer, answer_rightly, halves, outcome, plus, practise }

with test_tabs

data WindowSize { width: Int, height: Int }

fn WindowSize.holds(self, box: BoundingBox) -> Bool {
  0.0 <= box.x <= F64(@width) - box.width and 0.0 <= box.y <= F64(@height) - box.height
}

// The smallest are those of a small phone, held either way.
fn windows() -> List<WindowSize> {
  [320, 375, 500, 568, 683, 820, 844, 1030, 1280]
    .flat_map(width => [320, 390, 480, 568, 650, 800, 1000].map(height => WindowSize {
      width,
      height,
    }))
    .filter(window => max(window.width, window.height) >= 568)
}

// Eight figures are the widest.
const widest = "Eight"

fn out_of_sight(tab: BrowserTab, window: WindowSize) -> List<Text> {
  parts: List<Text> = [".radio", ".window", ".margin.south", ".margin.west"]
  parts.filter(part => not window.holds(tab.bounding_box(css(part))))
}

test "a call, its map and the margins' numbers are in sight together, in a window of any shape" {
  set_time_limit(120s)
  tab = called_out([widest], [due(:rounded_up, each(Task.all))])
  for window in windows() {
    tab.resize(window.width, window.height)
    expect (window, out_of_sight(tab, window)) == (window, [])
    expect (window, tab.overflows_horizontally(css("html, .radio, .answer, .legend")))
      == (window, false)

    // The map isn't made to fit by shrinking it to nothing.
    side = tab.bounding_box(css(".window")).width
    expect (window, side >= 0.4 * F64(min(window.width, window.height))) == (window, true)
  }
}

test "the outcome of the furthest miss fits across a window of any shape" {
  set_time_limit(120s)
  tab = called_out([widest], [due(:rounded_up, :read)])
  (east, north) = halves(tab)
  answer(tab, if east < "5" { "9999" } else { "0000" }, if north < "5" { "9999" } else { "0000" })
  for window in windows() {
    tab.resize(window.width, window.height)
    expect (window, tab.overflows_horizontally(css("html, .radio, .answer, .legend")))
      == (window, false)
  }
}

test "the next call is in sight, even if the page was scrolled down to read about the last" {
  set_time_limit(120s)
  tab = opened([widest], [due(:rounded_up, :read)])
  window = each(WindowSize { width: 700, height: 1000 }, WindowSize { width: 844, height: 390 })
  tab.resize(window.width, window.height)
  tab.click("Start a call-out")
  (east, north) = halves(tab)
  answer(tab, north, plus(east, 1))
  tab.scroll_by(css(".inquiry"), 0.0, 900.0)
  wait(1s)
  expect out_of_sight(tab, window).has(".radio")
  tab.press("enter")
  expect tab.is_visible("Call 2 of 10") and out_of_sight(tab, window) == []
}

test "the romer's button is in sight with a paper call and its map, in a window of any shape" {
  set_time_limit(120s)
  tab = retested_on_paper(:rounded_up, each(Task.all))
  for window in windows() {
    tab.resize(window.width, window.height)
    expect (window, out_of_sight(tab, window)) == (window, [])
    expect (window, window.holds(tab.bounding_box("Romer"))) == (window, true)
    expect (window, tab.overflows_horizontally(css("html, .radio, .answer, .legend")))
      == (window, false)

    side = tab.bounding_box(css(".window")).width
    expect (window, side >= 0.4 * F64(min(window.width, window.height))) == (window, true)
  }
}

test "a practice call is in sight with its map and the slip's name, in a window of any shape" {
  set_time_limit(120s)
  tab = opened(["Paper map", "Six"])
  practise(tab, "Swapped halves")
  for window in windows() {
    tab.resize(window.width, window.height)
    expect (window, out_of_sight(tab, window)) == (window, [])
    expect (window, window.holds(tab.bounding_box(css("h1 span")))) == (window, true)
    expect (window, tab.overflows_horizontally(css("html, h1"))) == (window, false)
  }
}

fn fits(tab: BrowserTab) -> Bool { not tab.overflows_horizontally(css("html, .radio, .answer")) }

test "the numbers are beside the map, and the call and the map share one screen" {
  tab = opened(device: phone)
  expect fits(tab)
  tab.click("Eight")
  tab.click("Start a call-out")
  map = tab.bounding_box(css("#map"))
  (south, west) = (tab.bounding_box(css(".margin.south")), tab.bounding_box(css(".margin.west")))
  expect south.x == map.x and south.width == map.width and south.y.is_near(map.y + map.height, 1.0)
  expect west.y == map.y and west.height == map.height and (west.x + west.width).is_near(map.x, 1.0)
  expect fits(tab) and map.width > 290.0 and south.y + south.height < 700.0

  answer_rightly(tab)
  expect outcome(tab) == "Found"
  tab.click("Next call")
  expect not tab.is_focused("Grid reference")
  (east, north) = halves(tab)
  answer(tab, north, east)
  expect fits(tab)
}

test "the figures are in sight on a small phone that's held sideways" {
  tab = opened(device: Device { ..phone, width: 740, height: 360 })
  tab.click("Start a call-out")
  wait(1s)
  expect 0.0 <= tab.bounding_box(css("h2.figures")).y < 300.0
}

test "the outcome of a far miss fits the narrowest phone" {
  tab = called_out(["Six"], [due(:dropped_zeros, :read)], Device { width: 320, height: 568 })
  (east, north) = halves(tab)
  answer(tab, east.trim_prefix("0"), north.trim_prefix("0"))
  expect tab.has_text(css(".message"), "Dropped zeros") and fits(tab)
}
