import test_tabs { BrowserTab }
import ../volunteer { about_to_retest, halves, outcome, plus, tap }

with test_tabs

fn reading() -> BrowserTab {
  tab = about_to_retest("dropped_zeros", "read", "Six")
  tab.click("Start a call-out")
  tab
}

fn press_each(tab: BrowserTab, keys: Str) {
  for key in keys.chars {
    tab.press(if key == ' ' { "space" } else { "{key}" })
  }
}

test "a figure can be put right, and the gap typed, after clicking the map" {
  tab = reading()
  (east, north) = halves(tab)
  press_each(tab, plus(east, 1))
  tap(tab, 500.0, 500.0)
  tab.press("backspace")
  press_each(tab, east[2..])
  tap(tab, 500.0, 500.0)
  press_each(tab, " {north}")
  expect tab.value("Grid reference") == "{east} {north}"
  tab.press("enter")
  expect outcome(tab) == "Found"
}
