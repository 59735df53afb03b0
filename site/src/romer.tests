// Working the romer. positions.tests measures what it then reads.
import test_tabs { BrowserTab, css, wait }
import ./rules/question { Task }
import ./rules/saves { Saved }
import ./rules/slips { Slip }
import ./tabs { called_out, retested_on_paper }
import ./volunteer {
  Hand, answer, answer_rightly, drag, halves, is_at, is_romer_out, metres_of, outcome, place_of,
  plus, position_of, romer_corner, ruler, shows_square, steer, tap, tap_at,
}

with test_tabs

fn pass_the_call(tab: BrowserTab) {
  answer_rightly(tab)
  tab.click("Next call")
}

test "only six figures on paper have a romer, and not once they're marked" {
  set_time_limit(120s)
  tab = retested_on_paper(:swapped_halves, :read)
  tab.click("Romer")
  expect is_romer_out(tab) and tab.attribute("Romer", "aria-pressed") == "true"
  answer_rightly(tab)
  expect not is_romer_out(tab) and not tab.is_visible("Romer")

  for (map, level) in [
    ("Paper map", "Four"), ("Training grid", "Six"), ("Training grid", "Eight"),
  ] {
    for button in ["Stand down", map, level, "Start a call-out"] { tab.click(button) }
    expect not is_romer_out(tab) and not tab.is_visible("Romer")
  }
}

test "the romer is away at first, and then as it was last chosen" {
  set_time_limit(120s)
  tab = retested_on_paper(:swapped_halves, :read)
  expect not is_romer_out(tab)
  tab.click("Romer")
  pass_the_call(tab)
  expect is_romer_out(tab) and tab.count(css(".pin")) == 0
  tab.reload()
  tab.click("Start a call-out")
  expect is_romer_out(tab)
  tab.click("Romer")
  pass_the_call(tab)
  expect not is_romer_out(tab)
}

test "a retest that needs the romer opens with it out, for that call alone" {
  set_time_limit(120s)
  slip = each(Slip.all)
  tab = retested_on_paper(slip, :read)
  expect is_romer_out(tab) == (slip is :misjudged_tenths | :rounded_up | :wrong_corner)
  pass_the_call(tab)
  expect not is_romer_out(tab)
}

test "a mixed call-out on paper retests misjudged tenths at calls 3 and 7, with the romer" {
  set_time_limit(120s)
  tenths = Saved { slip: :misjudged_tenths, task: :read, metres: 122, owed: 2, wait: 0 }
  tab = called_out(["Paper map"], [tenths])
  for number in 1..=10 {
    expect (number, is_romer_out(tab)) == (number, number is 3 | 7)
    expect tab.is_visible("Romer") == (number > 2)
    answer_rightly(tab)
    note = tab.texts(css(".recall-note"))
      .join("")
      .replace("That was a retest for misjudged tenths. ", "")
    expect note == match number {
      3 => "1 more to pass."
      7 => "You've cleared it."
      else => ""
    }

    if number < 10 { tab.click("Next call") }
  }
}

test "a romer that was out and put away again still lets the wrong corner be told" {
  set_time_limit(120s)
  tab = retested_on_paper(:swapped_halves, :read)
  for _ in 0..2 { tab.click("Romer") }
  (east, north) = halves(tab)
  (lines, slip) = each((1, "Wrong corner"), (-1, "Misjudged tenths"))
  answer(tab, plus(east, lines), north)
  expect tab.texts(css(".message strong")) == ["{slip}."]
    and not tab.has_text(css(".inquiry"), "would fit")

  // It counts for nothing in the next call.
  tab.click("Next call")
  (next_east, next_north) = halves(tab)
  answer(tab, plus(next_east, if next_east.ends_with("9") { -1 } else { 1 }), next_north)
  expect tab.texts(css(".message strong")) == ["Misjudged tenths."]
}

test "it never comes out on the casualty, and a tap puts its corner just there" {
  set_time_limit(120s)
  tab = retested_on_paper(:swapped_halves, :read)
  tab.click(each("Zoom in", "Zoom out", "Show all"))
  wait(2s)
  tab.click("Romer")
  (casualty, corner) = (place_of(tab, ".casualty"), romer_corner(tab))
  expect (corner.0 - casualty.0).hypot(corner.1 - casualty.1) > 100.0

  beside = (casualty.0 + 17.0, casualty.1 - 22.0)
  view = ruler(tab, "south")
  tap_at(tab, beside.0, beside.1)
  expect is_at(romer_corner(tab), beside) and ruler(tab, "south") == view
  for _ in 0..2 { tab.click("Romer") }
  expect is_at(romer_corner(tab), beside) and tab.count(css(".pin")) == 0
}

test "while plotting, it comes out on the pin and takes it along, and leaves it behind" {
  set_time_limit(120s)
  tab = retested_on_paper(:swapped_halves, :plot)
  (east, north) = halves(tab)
  rough = (metres_of("{east[..2]}5"), metres_of("{north[..2]}5"))
  exact = (metres_of("{east}5"), metres_of("{north}5"))
  tap_at(tab, rough.0, rough.1)
  tab.click("Romer")
  expect is_at(romer_corner(tab), rough)
  tap_at(tab, exact.0, exact.1)
  expect is_at(romer_corner(tab), exact) and shows_square(tab, east, north)
  tab.click("Romer")
  expect not is_romer_out(tab) and is_at(place_of(tab, ".pin"), exact)
  tab.press("enter")
  expect outcome(tab) == "Found"
}

// Takes hold of the romer a little inside its corner, and brings that to a place.
fn slide_to(tab: BrowserTab, hand: Hand, place: (F64, F64)) {
  corner = romer_corner(tab)
  from = position_of(tab, corner.0 - 150.0, corner.1 - 100.0)
  drag(tab, hand, from, position_of(tab, place.0 - 150.0, place.1 - 100.0))
}

test "dragging the romer leaves the map still, and typing goes on where it left off" {
  set_time_limit(120s)
  tab = retested_on_paper(:misjudged_tenths, :read)
  (east, north) = halves(tab)
  (casualty, across, up) = (place_of(tab, ".casualty"), ruler(tab, "south"), ruler(tab, "west"))
  for key in east[..2].chars { tab.press("{key}") }
  slide_to(tab, each(Hand.all), casualty)
  expect is_at(romer_corner(tab), casualty)
    and ruler(tab, "south") == across
    and ruler(tab, "west") == up
  for key in "{east[2..]} {north}".chars {
    tab.press(if key == ' ' { "space" } else { "{key}" })
  }

  expect tab.value("Grid reference") == "{east} {north}"
  tab.press("enter")
  wait(2s)
  expect outcome(tab) == "Found" and tab.is_visible("Lines every 100\u{a0}m")
}

test "a nudge isn't taken for a tap, and a drag beside the romer moves the map" {
  set_time_limit(120s)
  (tab, hand) = (retested_on_paper(:misjudged_tenths, :read), each(Hand.all))
  tab.resize(390, 800)
  tap(tab, 500.0, 500.0)
  corner = romer_corner(tab)

  // That's four pixels.
  drag(tab, hand, (300.0, 700.0), (312.0, 700.0))
  nudged = romer_corner(tab)
  expect is_at(nudged, (corner.0 + 18.0, corner.1))

  west = ruler(tab, "south").start
  drag(tab, hand, (800.0, 200.0), (900.0, 200.0))
  expect is_at(romer_corner(tab), nudged) and ruler(tab, "south").start.is_near(west - 150.0, 8.0)
}

test "a pinch that begins on the romer zooms the map, and leaves the romer where it is" {
  tab = retested_on_paper(:misjudged_tenths, :read)
  (corner, span) = (romer_corner(tab), ruler(tab, "south").span)
  tab.finger_down(css("#map"), 400.0, 400.0)
  tab.finger_down(css("#map"), 800.0, 400.0, finger: 2)
  tab.finger_move(css("#map"), 600.0, 400.0, finger: 2)
  tab.finger_up(finger: 2)
  tab.finger_up()
  expect ruler(tab, "south").span > 1.8 * span and is_at(romer_corner(tab), corner)
}

test "a plotting can be dragged into its square, by mouse or by touch" {
  set_time_limit(120s)
  tab = retested_on_paper(:misjudged_tenths, :plot)
  (east, north) = halves(tab)
  slide_to(tab, each(Hand.all), (metres_of("{east}5"), metres_of("{north}5")))
  expect is_at(place_of(tab, ".pin"), romer_corner(tab))
  tab.click("Send the team")
  expect outcome(tab) == "Found"
}

test "the romer can be worked by the keys alone" {
  set_time_limit(120s)
  task = each(Task.all)
  tab = retested_on_paper(:swapped_halves, task)
  (east, north) = halves(tab)
  if task == :plot { tab.press("+") }
  wait(2s)
  while not tab.is_focused("Romer") { tab.press("tab") }
  tab.press("space")
  place = (metres_of("{east}5"), metres_of("{north}5"))
  steer(tab, place.0, place.1)
  expect (romer_corner(tab).0 - place.0).hypot(romer_corner(tab).1 - place.1) < 20.0
  expect shows_square(tab, east, north)
  if task == :read {
    for key in "{east}{north}".chars { tab.press("{key}") }
  }

  tab.press("enter")
  expect outcome(tab) == "Found"
}
