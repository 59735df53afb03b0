import test_tabs { BrowserTab, css, wait }
import ./tabs { asked_to_read, called_out, opened }
import ./volunteer {
  answer_rightly, halves, metres_of, outcome, pin, plus, point_labels, ruler, timer,
}

with test_tabs

test "a call that isn't sent in time is lost, and blames no slip" {
  tab = asked_to_read()
  (east, north) = halves(tab)
  tab.type("Grid reference", "{north} {east}")
  wait(28s)
  expect timer(tab) == "1 s of daylight"
  wait(1500ms)
  expect outcome(tab) == "Too late" and tab.count(css(".board li")) == 0
  expect point_labels(tab) == ["Casualty {east} {north}"]
}

test "a pin that isn't sent in time isn't marked, whether it's right or wrong" {
  tab = called_out()
  (east, north) = halves(tab)
  inward = if metres_of(east) < ruler(tab, "south").start + 2500.0 { 1 } else { -1 }
  pin(tab, plus(east, each(0, inward)), north)
  expect tab.count(css(".pin")) == 1
  wait(30s)
  expect outcome(tab) == "Too late" and tab.count(css(".board li")) == 0
}

test "a press that comes just too late doesn't skip the outcome" {
  tab = called_out()
  wait(30100ms)
  tab.press("enter")
  expect outcome(tab) == "Too late"
}

test "the gap in a reference that's still being typed doesn't skip the outcome" {
  tab = asked_to_read()
  wait(29800ms)
  for key in ["2", "3", "space"] {
    tab.press(key)
    wait(400ms)
  }

  expect outcome(tab) == "Too late"
}

test "no key that belongs to an answer skips a lost call's outcome, however late it comes" {
  set_time_limit(120s)
  tab = if each(true, false) { asked_to_read() } else { called_out() }
  wait(30100ms)
  progress = tab.texts(css(".progress p"))
  for pause in [0ms, 600ms, 5s] {
    wait(pause)
    for key in ["0", "7", "space", ",", "backspace", "left", "+", "enter"] {
      tab.press(key)
      expect outcome(tab) == "Too late"
    }
  }

  // The keys alone still lead on.
  tab.press("tab")
  tab.press("enter")
  expect outcome(tab) == "" and tab.texts(css(".progress p")) != progress
}

test "each call has all of its time, and none is spent on reading an outcome" {
  tab = called_out()
  wait(20s)
  answer_rightly(tab)
  wait(5m)
  expect outcome(tab) == "Found"
  tab.click("Next call")
  expect timer(tab) == "30 s of daylight"
}

test "the light holds while the page is hidden" {
  tab = called_out()
  wait(10100ms)
  tab.hide()
  wait(5m)
  tab.show()
  expect timer(tab) == "20 s of daylight"
  expect (tab.attribute(css(".daylight i"), "style") else "").contains("66.7%")
}

test "standing down stops the clock" {
  tab = called_out()
  wait(20s)
  tab.click("Stand down")
  tab.click("Start a call-out")
  wait(20100ms)
  expect timer(tab) == "10 s of daylight"
}

test "the choices are kept, and finer references are given longer" {
  tab = opened()
  (level, digits, time) = each(("Six", 3, "45 s of daylight"), ("Eight", 4, "75 s of daylight"))
  tab.click(level)
  tab.reload()
  tab.click("Start a call-out")
  expect halves(tab).0.size == digits and timer(tab) == time
}

test "without the clock, a call waits" {
  tab = called_out(["Against the clock"])
  wait(5m)
  expect timer(tab) == "" and tab.is_visible("Send the team")
}

test "the warning comes with ten seconds left" {
  tab = called_out()
  wait(19100ms)
  expect timer(tab) == "11 s of daylight" and tab.count(css(".daylight.is-failing")) == 0
  wait(1s)
  expect timer(tab) == "10 s of daylight" and tab.count(css(".daylight.is-failing")) == 1
}

fn darkness(tab: BrowserTab) -> F64 {
  style = tab.attribute(css(".dusk"), "style") else ""
  (_, some(opacity)) = style.cut_text("opacity:") else panic("the dusk has no opacity")
  opacity.cut(';').0.trim().to_float() else panic("not a number")
}

test "the map darkens through the second half of a call" {
  tab = called_out()
  wait(14100ms)
  expect timer(tab) == "16 s of daylight" and darkness(tab) == 0.0
  wait(2s)
  at_first = darkness(tab)
  expect timer(tab) == "14 s of daylight" and at_first > 0.0
  wait(9s)
  expect timer(tab) == "5 s of daylight" and darkness(tab) > at_first
}
