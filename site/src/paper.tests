// Call-outs on the paper map.
import test_tabs { BrowserTab, css, wait }
import ./rules/question { Task }
import ./tabs { called_out, opened, retested_on_paper }
import ./volunteer {
  answer_rightly, halves, leading, metres_of, outcome, place_of, ruler, shows_square, steer, tap_at,
  timer,
}

with test_tabs

const no_eight = "Paper has no eight-figure calls. Eight and Mixed give six instead."

fn chosen(tab: BrowserTab) -> List<Text> { tab.texts(css(".setup [aria-pressed=true]")) }

test "old choices open on the training grid, and paper has six figures where that has eight" {
  set_time_limit(120s)
  tab = opened()
  tab.store(:local, "settings", `{"level":{"only":"eight"},"is_timed":true}`)
  tab.reload()
  expect chosen(tab) == ["Training grid", "Eight"] and tab.is_checked("Against the clock")
  expect not tab.is_visible(no_eight)

  tab.click("Paper map")
  tab.reload()
  expect chosen(tab) == ["Paper map", "Eight"] and tab.is_visible(no_eight)
  tab.click("Start a call-out")
  for number in 1..=10 {
    expect timer(tab) == "60 s of daylight" and tab.has_text(css(".radio .hint"), "100\u{a0}m")
    answer_rightly(tab)
    tab.click(if number < 10 { "Next call" } else { "Stand down" })
  }

  tab.click("Training grid")
  tab.click("Start a call-out")
  expect timer(tab) == "75 s of daylight" and halves(tab).0.size == 4
  answer_rightly(tab)
  tab.click("Next call")
  wait(1s)
  expect tab.is_visible("Lines every 10\u{a0}m")
}

test "a call-out keeps its map when another tab chooses the other" {
  tab = called_out(["Paper map", "Six"])
  opened().click("Training grid")
  answer_rightly(tab)
  tab.click("Next call")
  expect timer(tab) == "60 s of daylight"
  tab.click("Stand down")
  expect chosen(tab) == ["Training grid", "Six"]
}

fn has_only_kilometres(tab: BrowserTab) -> Bool {
  tab.count(css(".mesh:not(.every-1000, .every-10000), .square")) == 0
    and tab.texts(css(".margin span")).all(number => number.size == 2)
    and tab.is_visible("Lines every 1\u{a0}km")
}

test "a reading opens on its kilometre square, and no zoom brings a finer line until it's marked" {
  set_time_limit(120s)
  tab = retested_on_paper(:dropped_zeros, :read, level: each("Four", "Six"))
  (east, north) = halves(tab)
  expect shows_square(tab, east, north) and has_only_kilometres(tab)
  while tab.is_enabled("Zoom in") {
    tab.click("Zoom in")
    wait(2s)
    expect shows_square(tab, east, north) and has_only_kilometres(tab)
  }

  nearest = tab.attribute(css(".mesh.every-1000"), "d")
  tab.scroll_by(css("#map"), 0.0, -3000.0)
  tab.press_in(css("#map"), "+")
  wait(2s)
  expect tab.attribute(css(".mesh.every-1000"), "d") == nearest and has_only_kilometres(tab)

  answer_rightly(tab)
  expect outcome(tab) == "Found"
  tab.click("Zoom in")
  wait(2s)
  expect tab.count(css(".mesh.every-100")) == 1 and not has_only_kilometres(tab)
}

test "a tap closes in on the pin's whole square, which isn't lit, and the pin stays where it's put" {
  set_time_limit(120s)
  tab = retested_on_paper(:swapped_halves, :plot)
  (west, south) = (ruler(tab, "south").start, ruler(tab, "west").start)
  for (across, up) in [(20.0, 20.0), (4980.0, 4980.0), (1020.0, 3980.0), (3910.0, 1110.0)] {
    (east, north) = (west + across, south + up)
    tap_at(tab, east, north)
    expect ruler(tab, "south").span < 2000.0 and has_only_kilometres(tab)
    expect shows_square(tab, leading(east, 2), leading(north, 2))
    expect place_of(tab, ".pin").0.is_near(east, 8.0)
      and place_of(tab, ".pin").1.is_near(north, 8.0)
    tab.click("Show all")
    wait(2s)
  }

  // A second tap may be over the line.
  tap_at(tab, west + 2500.0, south + 2500.0)
  tap_at(tab, west + 3100.0, south + 2500.0)
  expect shows_square(tab, leading(west + 3100.0, 2), leading(south + 2500.0, 2))
}

test "the keys move the pin by steps that aren't tenths, and can still find the casualty" {
  set_time_limit(120s)
  tab = retested_on_paper(:swapped_halves, :plot)
  tab.press("up")
  var steps = List<F64>()
  for (zoom, key) in [("-", "up"), ("-", "shift+up"), ("+", "up"), ("+", "shift+up")] {
    tab.press(zoom)
    wait(2s)
    before = place_of(tab, ".pin").1
    tab.press(key)
    wait(2s)
    steps.push((place_of(tab, ".pin").1 - before).round())
  }

  expect steps == [59.0, 354.0, 23.0, 138.0]
  (east, north) = halves(tab)
  steer(tab, metres_of("{east}5"), metres_of("{north}5"))
  expect shows_square(tab, east, north) and has_only_kilometres(tab)
  tab.press("enter")
  expect outcome(tab) == "Found"
}

test "the first screen's map follows the choice" {
  tab = opened(["Paper map"])
  expect tab.texts(css(".readings b")) == ["04 06", "044 062"]
  for (map, spacing) in [("Paper map", "1\u{a0}km"), ("Training grid", "100\u{a0}m")] {
    tab.click(map)
    tab.click(css(".readings button", showing: "100\u{a0}m square"))
    wait(2s)
    expect tab.is_visible("Lines every {spacing}")
  }
}

test "nothing that's done at random breaks the page, on paper" {
  set_time_limit(120s)
  tab = retested_on_paper(:misjudged_tenths, each(Task.all))
  tab.run_random_steps(60)
}
