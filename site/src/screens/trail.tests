import test_tabs { BrowserTab, css, wait }
import ../tabs { asked_to_read, called_out }
import ../volunteer {
  answer, answer_rightly, halves, is_at, metres_of, pin, place_of, plus, point_labels, ruler,
}

with test_tabs

fn number(tab: BrowserTab, shape: Str, attribute: Str) -> F64 {
  (tab.attribute(css(shape), attribute) else "").to_float() else panic("{shape} has no {attribute}")
}

// The metres east and north of a position in the drawing, going by the margins.
fn ground(tab: BrowserTab, x: F64, y: F64) -> (F64, F64) {
  (across, up) = (ruler(tab, "south"), ruler(tab, "west"))
  (across.start + across.span * x / 1000.0, up.start + up.span * (1.0 - y / 1000.0))
}

// Whether this shape is the kilometre square north and east of these lines.
fn is_square(tab: BrowserTab, shape: Str, east: Str, north: Str) -> Bool {
  (x, y) = (number(tab, shape, "x"), number(tab, shape, "y"))
  south_west = ground(tab, x, y + number(tab, shape, "height"))
  north_east = ground(tab, x + number(tab, shape, "width"), y)
  is_at(south_west, (metres_of(east), metres_of(north)))
    and is_at(north_east, (metres_of(east) + 1000.0, metres_of(north) + 1000.0))
}

test "every grid line is drawn where the margins say that it is" {
  tab = asked_to_read()
  tab.click("Zoom in")
  wait(1s)
  (spacing, least) = each((1000.0, 4), (100.0, 50))
  path = tab.attribute(css(".mesh.every-{spacing}"), "d") else ""
  lines = path.split_text("M").filter(line => not line.is_empty())
  expect lines.size >= least
  for line in lines {
    [x, y, _] =
      line.split_in(ascii_set(" VH")).filter_map(part => part.to_float()) else panic("not a line")
    (east, north) = ground(tab, x, y)
    metres = if line.has('V') { east } else { north }
    expect metres.is_near((metres / spacing).round() * spacing, 1.0)
  }
}

test "the pin's square is outlined as it's chosen" {
  tab = called_out()
  (east, north) = halves(tab)
  pin(tab, east, north)
  expect is_square(tab, ".square.chosen", east, north)
}

test "a right answer shows the square and the corner that names it" {
  tab = called_out()
  (east, north) = halves(tab)
  answer_rightly(tab)
  expect is_square(tab, ".square.is-right", east, north)
  expect is_at(place_of(tab, ".pin"), (metres_of("{east}5"), metres_of("{north}5")))
  expect is_at(place_of(tab, ".corner"), (metres_of(east), metres_of(north)))
  expect number(tab, ".bearing:first-of-type", "x1") == number(tab, ".square.is-right", "x")
  expect ground(tab, 0.0, number(tab, ".bearing:last-of-type", "y1")).1
    .is_near(metres_of(north), 1.0)
  expect point_labels(tab) == ["Casualty {east} {north}"] and tab.count(css(".way-back")) == 0
}

test "the map pulls back to show a team that's far off the sheet, and the way back" {
  tab = asked_to_read()
  (east, north) = halves(tab)
  casualty = place_of(tab, ".casualty")
  answer(tab, plus(east, 40), north)
  team = (metres_of(east) + 40_500.0, metres_of(north) + 500.0)
  expect point_labels(tab) == ["Team {plus(east, 40)} {north}", "Casualty {east} {north}"]
  expect is_square(tab, ".square.is-wrong", plus(east, 40), north)
  expect is_at(place_of(tab, ".pin"), team)

  start = ground(tab, number(tab, ".way-back", "x1"), number(tab, ".way-back", "y1"))
  end = ground(tab, number(tab, ".way-back", "x2"), number(tab, ".way-back", "y2"))
  expect is_at(start, team) and is_at(end, casualty)
  expect tab.count(css(".far-country")) == 1

  tab.click("Next call")
  expect tab.count(css(".far-country")) == 0 and tab.is_disabled("Zoom out")
}

test "two slips have a square between them" {
  tab = asked_to_read()
  (east, north) = halves(tab)
  answer(tab, north, plus(east, 1))
  expect is_square(tab, ".square.is-between", plus(east, 1), north)
  expect tab.count(css(".way-back")) == 2
}
