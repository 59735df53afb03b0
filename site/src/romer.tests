// Working the romer. screen.tests measures what it then reads.
import test_tabs { BrowserTab, css, open_blank_tab, wait }
import ./volunteer {
  answer, answer_rightly, halves, is_romer_out, metres_of, outcome, place_of, plus,
  retested_on_paper, romer_corner, ruler, shows_square, tap_at,
}

with test_tabs

fn is_at(place: (F64, F64), wanted: (F64, F64)) -> Bool {
  place.0.is_near(wanted.0, 8.0) and place.1.is_near(wanted.1, 8.0)
}

fn go_on(tab: BrowserTab) {
  answer_rightly(tab)
  tab.click("Next call")
}

test "only six figures on paper have a romer, and not once they're marked" {
  set_time_limit(120s)
  tab = retested_on_paper("swapped_halves", "read")
  tab.click("Romer")
  expect is_romer_out(tab) and tab.attribute("Romer", "aria-pressed") == "true"
  answer_rightly(tab)
  expect not is_romer_out(tab) and not tab.is_visible("Romer")

  for (map, level) in [
    ("Paper map", "Four"), ("Training grid", "Six"), ("Training grid", "Eight"),
  ] {
    for button in ["Stand down", map, level, "Start a call-out"] { tab.click(button) }
    expect not is_romer_out(tab) and not tab.is_visible("Romer")
  }
}

test "the romer is away at first, and then as it was last chosen" {
  set_time_limit(120s)
  tab = retested_on_paper("swapped_halves", "read")
  expect not is_romer_out(tab)
  tab.click("Romer")
  go_on(tab)
  expect is_romer_out(tab) and tab.count(css(".pin")) == 0
  tab.reload()
  tab.click("Start a call-out")
  expect is_romer_out(tab)
  tab.click("Romer")
  go_on(tab)
  expect not is_romer_out(tab)
}

test "a retest that needs the romer opens with it out, for that call alone" {
  set_time_limit(120s)
  slip = each("misjudged_tenths", "rounded_up", "wrong_corner", "swapped_halves", "dropped_zeros")
  tab = retested_on_paper(slip, "read")
  expect is_romer_out(tab) == (slip is "misjudged_tenths" | "rounded_up" | "wrong_corner")
  go_on(tab)
  expect not is_romer_out(tab)
}

test "a mixed call-out on paper retests misjudged tenths at calls 3 and 7, with the romer" {
  set_time_limit(120s)
  tab = open_blank_tab()
  tab.store(
    :local,
    "recalls",
    `{"recalls":[["misjudged_tenths",{"task":"read","metres":122,"owed":2,"wait":0}]]}`,
  )
  tab.visit("/")
  tab.set_frame_rate(2)
  tab.click("Paper map")
  tab.click("Start a call-out")
  for number in 1..=10 {
    expect (number, is_romer_out(tab)) == (number, number is 3 | 7)
    expect tab.is_visible("Romer") == (number > 2)
    answer_rightly(tab)
    note = tab.texts(css(".recall-note"))
      .join("")
      .replace("That was a retest for misjudged tenths. ", "")
    expect note == match number {
      3 => "1 more to pass."
      7 => "You've cleared it."
      else => ""
    }

    if number < 10 { tab.click("Next call") }
  }
}

test "a romer that was out and put away again still lets the wrong corner be told" {
  set_time_limit(120s)
  tab = retested_on_paper("swapped_halves", "read")
  for _ in 0..2 { tab.click("Romer") }
  (east, north) = halves(tab)
  (lines, slip) = each((1, "Wrong corner"), (-1, "Misjudged tenths"))
  answer(tab, plus(east, lines), north)
  expect tab.texts(css(".message strong")) == ["{slip}."]
    and not tab.has_text(css(".inquiry"), "would fit")

  // It counts for nothing in the next call.
  tab.click("Next call")
  (next_east, next_north) = halves(tab)
  answer(tab, plus(next_east, if next_east.ends_with("9") { -1 } else { 1 }), next_north)
  expect tab.texts(css(".message strong")) == ["Misjudged tenths."]
}

test "it never comes out on the casualty, and a tap puts its corner just there" {
  set_time_limit(120s)
  tab = retested_on_paper("swapped_halves", "read")
  tab.click(each("Zoom in", "Zoom out", "Show all"))
  wait(2s)
  tab.click("Romer")
  (casualty, corner) = (place_of(tab, ".casualty"), romer_corner(tab))
  expect (corner.0 - casualty.0).hypot(corner.1 - casualty.1) > 100.0

  beside = (casualty.0 + 17.0, casualty.1 - 22.0)
  view = ruler(tab, "south")
  tap_at(tab, beside.0, beside.1)
  expect is_at(romer_corner(tab), beside) and ruler(tab, "south") == view
  for _ in 0..2 { tab.click("Romer") }
  expect is_at(romer_corner(tab), beside) and tab.count(css(".pin")) == 0
}

test "while plotting, it comes out on the pin and takes it along, and leaves it behind" {
  set_time_limit(120s)
  tab = retested_on_paper("swapped_halves", "plot")
  (east, north) = halves(tab)
  rough = (metres_of("{east[..2]}5"), metres_of("{north[..2]}5"))
  exact = (metres_of("{east}5"), metres_of("{north}5"))
  tap_at(tab, rough.0, rough.1)
  tab.click("Romer")
  expect is_at(romer_corner(tab), rough)
  tap_at(tab, exact.0, exact.1)
  expect is_at(romer_corner(tab), exact) and shows_square(tab, east, north)
  tab.click("Romer")
  expect not is_romer_out(tab) and is_at(place_of(tab, ".pin"), exact)
  tab.press("enter")
  expect outcome(tab) == "Found"
}
