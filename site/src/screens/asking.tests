import test_tabs { BrowserTab, css, wait }
import ../rules/saves { due }
import ../tabs { called_out }
import ../volunteer { drag, halves, outcome, plus, ruler, tap }

with test_tabs

fn reading() -> BrowserTab { called_out(["Six"], [due(:dropped_zeros, :read)]) }

fn press_each(tab: BrowserTab, keys: Str) {
  for key in keys.chars {
    tab.press(if key == ' ' { "space" } else { "{key}" })
  }
}

test "a figure can be put right, and the gap typed, after clicking the map" {
  tab = reading()
  (east, north) = halves(tab)
  press_each(tab, plus(east, 1))
  tap(tab, 500.0, 500.0)
  tab.press("backspace")
  press_each(tab, east[2..])
  tap(tab, 500.0, 500.0)
  press_each(tab, " {north}")
  expect tab.value("Grid reference") == "{east} {north}"
  tab.press("enter")
  expect outcome(tab) == "Found"
}

type Touch = click | drag | margin | zoom_in | zoom_out

fn touch_map(tab: BrowserTab, touch: Touch) {
  match touch {
    :click => tap(tab, 500.0, 500.0)
    :drag => drag(tab, :mouse, (600.0, 300.0), (400.0, 300.0))
    :margin => tab.click(css(".margin.south"))
    :zoom_in => tab.click("Zoom in")
    :zoom_out => tab.click("Zoom out")
  }
}

test "each key of an answer does what it does in the field, however the map was touched" {
  set_time_limit(120s)
  touch = each(Touch.all)
  tab = reading()
  for (before, key) in [
    ("33", "0"), ("33", "7"), ("33", "space"), ("33", ","), ("33", "."), ("33", "/"),
    ("3é", "backspace"),
  ] {
    tab.type("Grid reference", before)
    tab.press(key)
    untouched = tab.value("Grid reference")

    tab.type("Grid reference", before)
    touch_map(tab, touch)
    tab.press(key)
    expect (key, tab.value("Grid reference")) == (key, untouched)
    expect tab.is_focused("Grid reference")

    // A zoom button would be disabled once the map had gone as far as it can.
    if touch == :zoom_in { tab.click("Show all") }
    if touch == :zoom_out { tab.click("Zoom in") }
  }
}

test "the map's keys, and Space on a button that the keys have reached, aren't typed" {
  tab = reading()
  tab.type("Grid reference", "33")
  (target, key) = each((css("#map"), "-"), ("Zoom out", "space"))
  wait(2s)
  span = ruler(tab, "south").span
  tab.press_in(target, key)
  wait(2s)
  expect ruler(tab, "south").span > 1.5 * span and tab.value("Grid reference") == "33"
}

test "a figure isn't typed with Ctrl, Alt or Meta held" {
  tab = reading()
  tab.type("Grid reference", "33")
  tap(tab, 500.0, 500.0)
  for modifier in ["ctrl", "alt", "meta"] {
    tab.press("{modifier}+7")
    expect (modifier, tab.value("Grid reference")) == (modifier, "33")
  }

  tab.press("7")
  expect tab.value("Grid reference") == "337"
}
