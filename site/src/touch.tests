// Working the map with fingers. romer.tests does so for the romer.
import test_tabs { css, wait }
import ./tabs { called_out, phone }
import ./volunteer { ruler }

with test_tabs

test "a pinch zooms, and drops no pin" {
  tab = called_out(device: phone)
  tab.finger_down(css("#map"), 400.0, 500.0)
  tab.finger_down(css("#map"), 600.0, 500.0, finger: 2)
  tab.finger_move(css("#map"), 800.0, 500.0, finger: 2)
  tab.finger_up(finger: 2)
  tab.finger_up()
  wait(1s)
  expect ruler(tab, "south").span.is_near(2500.0, 100.0) and tab.count(css(".pin")) == 0
}

test "a touch that's interrupted drops no pin" {
  tab = called_out()
  tab.finger_down(css("#map"), 250.0, 330.0)
  tab.cancel_touch()
  expect tab.count(css(".pin")) == 0
  tab.tap(css("#map"))
  expect tab.count(css(".pin")) == 1
}
