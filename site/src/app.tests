import test_tabs { BrowserTab, css, role, wait }
import ./rules/saves { due }
import ./tabs { asked_to_read, called_out, opened }
import ./volunteer {
  answer, answer_rightly, drag, halves, is_plotting, metres_of, outcome, place_of, ruler, tap,
}

with test_tabs

test "someone who goes by the margins finds all ten casualties" {
  set_time_limit(120s)
  tab = called_out()
  for number in 1..=10 {
    expect tab.is_visible("Call {number} of 10") and is_plotting(tab) == (number % 2 == 1)
    expect tab.count(css(".casualty")) == (if is_plotting(tab) { 0 } else { 1 })
    side = if number <= 2 { "1\u{a0}km" } else if number <= 8 { "100\u{a0}m" } else { "10\u{a0}m" }
    expect tab.has_text(css(".radio .hint"), " {side} square")
    expect is_plotting(tab) or tab.value("Grid reference") == ""
    answer_rightly(tab)
    expect outcome(tab) == "Found"
    if number < 10 { tab.click("Next call") }
  }

  expect tab.count(css(".progress .is-found")) == 10
  tab.click("Debrief")
  expect outcome(tab) == "10 of 10 found"
}

test "the example in README.md runs as it's shown" {
  (north, told) = each(("003", "Found"), ("030", "Dropped zeros. 2.7 km astray"))
  tab = called_out(["Six"])
  expect tab.texts(css(".radio h2")) == ["396 003"]
  answer(tab, "396", north)
  expect tab.texts(css(".radio strong, .radio h2")).join(" ") == told
}

test "nothing is sent without a pin" {
  tab = called_out()
  tab.click("Send the team")
  expect tab.texts(role(:alert)) == ["Put a pin on the map first."]
  tap(tab, 500.0, 500.0)
  expect tab.count(role(:alert)) == 0 and tab.is_visible("Call 1 of 10")
}

test "figures that can't be made out are asked for again, and aren't marked" {
  tab = asked_to_read()
  tab.press("enter")
  expect tab.texts(role(:alert)) == ["Type the four figures first."]
  tab.type("Grid reference", "123 456")
  tab.press("enter")
  expect tab.texts(role(:alert)) == ["Say again: control needs four figures, and heard 6."]
  tab.type("Grid reference", "NY 12")
  tab.press("enter")
  expect tab.texts(role(:alert))
    == ["Say again: control needs just the four figures, with no letters."]
  answer_rightly(tab)
  expect outcome(tab) == "Found"
}

test "figures that are typed after moving the map aren't lost" {
  tab = asked_to_read()
  if each(true, false) { tap(tab, 500.0, 500.0) } else { tab.click("Zoom in") }
  for key in ["0", "3", "0", "7"] { tab.press(key) }
  expect tab.value("Grid reference") == "0307" and tab.is_focused("Grid reference")
}

test "sending twice doesn't skip the outcome" {
  tab = called_out()
  tap(tab, 500.0, 500.0)
  if each(true, false) {
    tab.double_click("Send the team")
  } else {
    for _ in 0..2 { tab.press("enter") }
  }

  expect tab.is_visible("Call 1 of 10") and tab.is_visible("Next call")
}

test "an Enter that's held down doesn't skip the outcome" {
  tab = called_out(["Six"], [due(:rounded_up, :read)])
  (east, north) = halves(tab)
  tab.type("Grid reference", "{east} {north}")
  tab.key_down("enter")
  for _ in 0..20 {
    wait(100ms)
    tab.key_repeat("enter")
  }

  expect outcome(tab) == "Found" and tab.is_visible("Call 1 of 10")
  tab.key_up("enter")
  tab.press("enter")
  expect outcome(tab) == "" and tab.is_visible("Call 2 of 10")
}

test "a right click puts no pin, and 0 leaves the pin and the view as they are" {
  tab = called_out(["Six"], [due(:rounded_up, :plot)])
  tab.right_click(css("#map"))
  expect tab.count(css(".pin")) == 0

  tap(tab, 400.0, 400.0)
  wait(1s)
  before = (place_of(tab, ".pin"), ruler(tab, "south"), ruler(tab, "west"))
  expect ruler(tab, "south").span < 2500.0
  tab.press_in(css("#map"), "0")
  wait(2s)
  expect (place_of(tab, ".pin"), ruler(tab, "south"), ruler(tab, "west")) == before
}

test "a drag moves the map and not the pin" {
  tab = called_out()
  tap(tab, 450.0, 450.0)
  tab.click("Zoom in")
  wait(1s)
  (before, start) = (place_of(tab, ".pin"), ruler(tab, "south").start)
  drag(tab, :mouse, (600.0, 300.0), (400.0, 300.0))
  expect ruler(tab, "south").start.is_near(start + 500.0, 5.0)
  expect place_of(tab, ".pin").0.is_near(before.0, 1.0)
}

test "a call can be answered with the keys alone" {
  tab = called_out()
  (east, north) = halves(tab)
  tab.press("up")
  while place_of(tab, ".pin").0 < metres_of(east) { tab.press("right") }
  while place_of(tab, ".pin").0 > metres_of(east) + 1000.0 { tab.press("left") }
  while place_of(tab, ".pin").1 < metres_of(north) { tab.press("up") }
  while place_of(tab, ".pin").1 > metres_of(north) + 1000.0 { tab.press("down") }
  tab.press("enter")
  wait(1s)
  expect outcome(tab) == "Found"
  tab.press("enter")
  expect tab.is_focused("Grid reference")
}

test "zooming in by key makes the pin's steps finer" {
  tab = called_out(["Eight"])
  tab.press("up")
  var steps = List<F64>()
  for zooms in [0, 1, 2] {
    for _ in 0..zooms { tab.press("+") }
    wait(1s)
    before = place_of(tab, ".pin").1
    tab.press("up")
    wait(1s)
    steps.push((place_of(tab, ".pin").1 - before).round())
  }

  expect steps == [1000.0, 100.0, 10.0]
}

fn is_in_sight(tab: BrowserTab, mark: Str) -> Bool {
  (east, north) = place_of(tab, mark)
  (across, up) = (ruler(tab, "south"), ruler(tab, "west"))
  0.0 < east - across.start < across.span and 0.0 < north - up.start < up.span
}

test "the map follows a pin that's moved by the keys" {
  tab = called_out()
  tab.press("up")
  for _ in 0..2 { tab.press("+") }
  wait(1s)
  for key in ["left", "left", "down"] {
    tab.press(key)
    wait(1s)
    expect is_in_sight(tab, ".pin")
  }
}

test "zooming in keeps the pin in sight, and doesn't give away where the casualty is" {
  tab = called_out()
  middle = ruler(tab, "south").start + 2500.0
  tab.click("Zoom in")
  wait(1s)
  closer = ruler(tab, "south")
  expect closer.span < 4000.0 and (closer.start + closer.span / 2.0).is_near(middle, 1.0)

  tab.click("Show all")
  wait(1s)
  tap(tab, 100.0, 100.0)
  tab.click("Zoom in")
  wait(1s)
  expect ruler(tab, "south").span < 4000.0 and is_in_sight(tab, ".pin")
}

test "zooming in keeps a pin at the edge of the sheet in sight" {
  tab = called_out()
  tap(tab, 20.0, 500.0)
  tab.click("Zoom in")
  wait(1s)
  expect is_in_sight(tab, ".pin")
}

test "wherever the pin is in the view, it's still in sight after zooming" {
  set_time_limit(120s)
  tab = opened()
  tab.click(css(".readings button", showing: each("1\u{a0}km square", "10\u{a0}m square")))
  wait(1s)
  for x in [2.0, 500.0, 998.0] {
    for y in [2.0, 500.0, 998.0] {
      tap(tab, x, y)
      for button in ["Zoom in", "Zoom out"] {
        tab.click(button)
        wait(2s)
        expect is_in_sight(tab, ".pin")
      }
    }
  }
}

test "each call is on new hills, which stay the same while it's marked" {
  tab = called_out()
  first = tab.attribute(css(".woods"), "d")
  answer_rightly(tab)
  expect first is not none and tab.attribute(css(".woods"), "d") == first
  tab.click("Next call")
  expect tab.attribute(css(".woods"), "d") != first
}

test "the wheel zooms in, and Show all comes back out" {
  tab = called_out()
  tab.scroll_by(css("#map"), 0.0, -300.0)
  expect ruler(tab, "south").span < 4500.0
  tab.click("Show all")
  wait(1s)
  expect ruler(tab, "south").span.is_near(5000.0, 1.0)
}

test "nothing that's done at random breaks the page" {
  set_time_limit(120s)
  tab = if each(true, false) { called_out() } else { opened() }
  tab.run_random_steps(60)
}

test "nothing of an abandoned answer is left for the next call-out" {
  tab = called_out()
  tap(tab, 500.0, 500.0)
  tab.click("Stand down")
  tab.click("Start a call-out")
  expect tab.count(css(".pin")) == 0 and tab.is_visible("Call 1 of 10")
}
