import test_tabs { css, open_tab, role, wait }

with test_tabs

test "the map's lines are numbered, with their leading zeros" {
  tab = open_tab("/")
  expect tab.texts(css(".margin.south span")) == ["03", "04", "05", "06", "07", "08"]
  expect tab.texts(css(".margin.west span")) == ["04", "05", "06", "07", "08", "09"]
}

test "a tap drops the pin and closes in on it, and a drag only moves the map" {
  tab = open_tab("/")
  tab.point_at(css("#map"), 250.0, 330.0)
  tab.pointer_down()
  tab.pointer_up()
  wait(1s)
  expect tab.texts(css("output")) == ["042 073"]
  expect tab.texts(css(".margin.south span")) == ["04", "05"]

  tab.point_at(css("#map"), 750.0, 330.0)
  tab.pointer_down()
  tab.point_at(css("#map"), 250.0, 330.0)
  tab.pointer_up()
  expect tab.texts(css("output")) == ["042 073"]
  expect tab.texts(css(".margin.south span")) == ["05", "06"]
}

test "a touch that's interrupted drops no pin" {
  tab = open_tab("/")
  tab.finger_down(css("#map"), 250.0, 330.0)
  tab.cancel_touch()
  expect tab.count(css(".pin")) == 0
}

test "the arrow keys move the pin by the finest lines that can be seen" {
  tab = open_tab("/")
  tab.press_in(css("#map"), "up")
  expect tab.texts(css("output")) == ["055 065"]
  for key in ["up", "left", "+", "right", "down", "down"] { tab.press(key) }
  expect tab.texts(css("output")) == ["046 073"]
}
