// A hand that's still on the map as that turns to something else.
import test_tabs { BrowserTab, css, wait }
import ./volunteer {
  about_to_retest, halves, metres_of, outcome, place_of, position_of, retested_on_paper,
  romer_corner, ruler, tap,
}

with test_tabs

fn shows_casualty(tab: BrowserTab) -> Bool {
  map = tab.bounding_box(css("#map"))
  [".casualty circle", ".square.is-right", ".tag.for-casualty"].all(part => {
    tab.count(css(part)) == 1 and tab.bounding_box(css(part)).overlaps(map)
  })
}

// Taps the corner of the sheet that's furthest from the casualty, so that the map closes in there.
fn look_in_the_wrong_place(tab: BrowserTab) {
  (east, north) = halves(tab)
  (x, y) = position_of(tab, metres_of(east), metres_of(north))
  for _ in 0..2 {
    tap(tab, if x < 500.0 { 900.0 } else { 100.0 }, if y < 500.0 { 900.0 } else { 100.0 })
  }

  pin = place_of(tab, ".pin")
  expect (pin.0 - metres_of(east)).hypot(pin.1 - metres_of(north)) > 2500.0
}

fn wait_for_dusk(tab: BrowserTab) {
  left = tab.texts(css(".daylight span"))[0].cut(' ').0.to_int() else panic("not seconds")
  wait(1s * (left - 2))
}

// Goes on with a gesture for a second after the light has gone.
fn go_on_too_late(tab: BrowserTab, carry_on: fn(Int)) {
  var step = 0, late_steps = 0
  while late_steps < 10 {
    step += 1
    carry_on(step)
    wait(100ms)
    if outcome(tab) == "Too late" { late_steps += 1 }
  }
}

test "if the light goes during a drag, the map goes to the casualty, and a new drag moves it" {
  set_time_limit(120s)
  tab = about_to_retest("rounded_up", "plot", "Eight")
  tab.click("Start a call-out")
  look_in_the_wrong_place(tab)
  wait_for_dusk(tab)
  tab.point_at(css("#map"), 400.0, 400.0)
  tab.pointer_down()
  go_on_too_late(tab, step => tab.point_at(css("#map"), 420.0 + 5.0 * F64(step), 400.0))
  tab.pointer_up()
  wait(2s)
  expect shows_casualty(tab)

  before = ruler(tab, "south")
  tab.point_at(css("#map"), 400.0, 400.0)
  tab.pointer_down()
  tab.point_at(css("#map"), 600.0, 400.0)
  tab.pointer_up()
  expect ruler(tab, "south").start.is_near(before.start - before.span / 5.0, 1.0)
}

test "if the light goes during a drag of the romer, the map goes to the casualty, with no pin" {
  set_time_limit(120s)
  tab = retested_on_paper("misjudged_tenths", "plot")
  tab.resize(390, 800)
  look_in_the_wrong_place(tab)
  wait_for_dusk(tab)
  corner = romer_corner(tab)
  (x, y) = position_of(tab, corner.0 - 50.0, corner.1 - 50.0)
  tab.finger_down(css("#map"), x, y)
  tab.finger_move(css("#map"), x, y - 30.0)
  expect romer_corner(tab).1 > corner.1 + 30.0
  go_on_too_late(tab, step => tab.finger_move(css("#map"), x + 2.0 * F64(step), y - 30.0))
  tab.finger_up()
  wait(2s)
  expect shows_casualty(tab) and tab.count(css(".pin")) == 0
}
