import test_tabs { BrowserTab, css, wait }
import ../tabs { opened }
import ../volunteer {
  is_romer_out, place_of, point_labels, romer_corner, shows_square, tap, tap_at,
}

with test_tabs

fn readings(tab: BrowserTab) -> List<Text> { tab.texts(css(".readings b")) }

test "a tap gives that place's reference at each precision" {
  tab = opened()
  expect tab.texts(css(".margin.south span")) == ["02", "03", "04", "05", "06", "07"]
  expect readings(tab) == ["04 06", "044 062", "0447 0623"]

  // This is 1.17 km east of line 02, and 0.85 km north of line 03.
  tap(tab, 235.0, 829.0)
  expect readings(tab) == ["03 03", "031 038", "0317 0385"]
}

test "choosing a precision shows the way to that square" {
  tab = opened()
  expect point_labels(tab) == ["then north to 06", "East to 04"]
  expect tab.attribute(css(".route.eastward"), "d") == "M0 986H400"
  expect tab.attribute(css(".route.northward"), "d") == "M400 986V400"
  tab.click(css(".readings button", showing: "10\u{a0}m square"))
  wait(1s)
  expect point_labels(tab) == ["then north to 0623", "East to 0447"]
  expect tab.is_visible("Lines every 10\u{a0}m")
}

test "each example is diagnosed as the slip on its button" {
  tab = opened()
  (slip, team, distance) = each(
    ("Swapped halves", "062 044", "2.5 km"),
    ("Wrong corner", "045 063", "144 m"),
    ("Rounding up", "045 062", "82 m"),
    ("Dropped zeros", "44 62", "69.1 km"),
  )

  tab.click(css(".slips button", text: slip))
  wait(1s)
  expect tab.texts(css(".cause h4")) == ["{slip} {distance}"]
  expect point_labels(tab) == ["Team {team}", "Casualty 044 062"]

  tab.click(css(".slips button", text: slip))
  wait(1s)
  expect tab.count(css(".cause")) == 0 and tab.is_disabled("Zoom out")
}

test "a tap on the map puts an example away" {
  tab = opened()
  tab.click(css(".slips button", text: "Dropped zeros"))
  wait(1s)
  tap(tab, 900.0, 100.0)
  expect tab.count(css(".cause")) == 0
    and readings(tab)[0] == "06 07"
    and tab.is_disabled("Zoom out")
}

test "the lesson's sheet is back after a call-out" {
  tab = opened()
  tab.click(css(".slips button", text: "Dropped zeros"))
  tab.click("Start a call-out")
  tab.click("Stand down")
  wait(1s)
  expect tab.texts(css(".margin.west span")) == ["03", "04", "05", "06", "07", "08"]
  expect tab.count(css(".cause")) == 0
}

test "choosing paper goes back to four figures and the whole sheet" {
  tab = opened()
  tab.click(css(".readings button", showing: "10\u{a0}m square"))
  wait(1s)
  expect tab.texts(css(".readings [aria-pressed=true] b")) == ["0447 0623"]
  tab.click("Paper map")
  wait(1s)
  expect readings(tab) == ["04 06", "044 062"]
  expect tab.texts(css(".readings [aria-pressed=true] b")) == ["04 06"]
  expect tab.texts(css(".margin.south span")) == ["02", "03", "04", "05", "06", "07"]
}

test "on paper, there's an example of each of five slips" {
  set_time_limit(120s)
  tab = opened(["Paper map"])
  for (slip, distance) in [
    ("Swapped halves", "2.5 km"), ("Wrong corner", "144 m"), ("Rounding up", "82 m"),
    ("Dropped zeros", "69.1 km"), ("Misjudged tenths", "221 m"),
  ] {
    tab.click(css(".slips button", text: slip))
    wait(1s)
    expect tab.texts(css(".cause h4")) == ["{slip} {distance}"]
  }

  expect tab.is_visible("The easting's tenth was given as 2 and is 4.")
  expect tab.is_visible("Lines every 100\u{a0}m")
  tab.click("Training grid")
  expect tab.count(css(".slips button")) == 4 and tab.count(css(".cause, .romer-lesson")) == 0
}

test "the lesson says how to read and plot the pin's place with the romer" {
  tab = opened(["Paper map"])
  tab.click("Show it on the pin")
  wait(1s)
  expect romer_corner(tab).0.is_near(4470.5, 1.0) and romer_corner(tab).1.is_near(6230.5, 1.0)
  expect shows_square(tab, "044", "062")

  tap_at(tab, 4050.0, 6950.0)
  expect romer_corner(tab).0.is_near(place_of(tab, ".pin").0, 1.0)
  expect tab.texts(css(".romer-lesson p")) == [
    "To read, put its corner on the place, and take the last mark before each line. At the pin, "
      + "line 04 falls between marks 0 and 1 of the west arm, which gives 040, "
      + "and line 06 falls between marks 9 and 10 of the south arm, which gives 069.",
    "To plot 040 069, slide it until line 04 falls between marks 0 and 1, "
      + "and line 06 falls between marks 9 and 10. The pin goes to its corner.",
  ]
}

test "the romer's own button is a choice for the calls, and being shown it isn't" {
  set_time_limit(120s)
  tab = opened(["Paper map"])
  button = each("Romer", "Show it on the pin")
  tab.click(button)
  expect is_romer_out(tab)
  tab.click("Six")
  tab.click("Start a call-out")
  expect is_romer_out(tab) == (button == "Romer")
  tab.click("Stand down")
  expect is_romer_out(tab) == (button == "Romer")
  tab.click("Training grid")
  expect not is_romer_out(tab) and not tab.is_visible("Romer") and tab.count(css(".route")) == 2
}

test "an arrow key that puts an example away takes the romer along with the pin" {
  tab = opened(["Paper map"])
  tab.click("Romer")
  tab.click(css(".slips button", text: "Misjudged tenths"))
  wait(1s)
  tab.press_in(css("#map"), "right")
  wait(1s)
  expect place_of(tab, ".pin").0 > 4480.0
    and romer_corner(tab).0.is_near(place_of(tab, ".pin").0, 1.0)
}
