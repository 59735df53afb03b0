// Whether each thing on the map is drawn at its true position. The stand-in volunteer reads the
// positions that the page asks for, but the style sheets have the last word, so these tests measure
// pixels in Chromium.
import test_tabs { BoundingBox, BrowserTab, css, wait }
import ./rules/saves { due }
import ./tabs { Device, called_out, opened }
import ./volunteer { halves, leading, metres_of, outcome, place_of, shows_square }

with test_tabs

table Screen     | width: Int | height: Int {
  laptop         | 1280       | 800
  tablet         | 700        | 1000
  phone          | 360        | 700
  sideways_phone | 844        | 390
}

fn Screen.device(self) -> Device { Device { width: @width, height: @height } }

data Pixel { x: F64, y: F64 }

fn Pixel.is_on(self, other: Pixel) -> Bool { @x.is_near(other.x, 1.0) and @y.is_near(other.y, 1.0) }

fn middle(box: BoundingBox) -> Pixel {
  Pixel { x: box.x + box.width / 2.0, y: box.y + box.height / 2.0 }
}

fn bottom_left(box: BoundingBox) -> Pixel { Pixel { x: box.x, y: box.y + box.height } }

fn top_right(box: BoundingBox) -> Pixel { Pixel { x: box.x + box.width, y: box.y } }

fn runs_between(box: BoundingBox, south_west: Pixel, north_east: Pixel) -> Bool {
  bottom_left(box).is_on(south_west) and top_right(box).is_on(north_east)
}

fn middle_of(tab: BrowserTab, shape: Str) -> Pixel { middle(tab.bounding_box(css(shape))) }

// The pin's point, which hangs straight down from its eye.
fn pin_tip(tab: BrowserTab) -> Pixel {
  (body, eye) = (tab.bounding_box(css(".pin path")), middle_of(tab, ".pin circle"))
  expect eye.x.is_near(middle(body).x, 1.0) and eye.y < middle(body).y
  Pixel { x: eye.x, y: body.y + body.height }
}

// A number in a margin, and how far across or down the screen its middle is.
data Number { metres: F64, pixel: F64 }

fn runs_across(margin: Str) -> Bool { margin == "south" or margin == "north" }

fn numbers_in(tab: BrowserTab, margin: Str) -> List<Number> {
  target = css(".margin.{margin} span")
  (texts, middles) = (tab.texts(target), tab.bounding_boxes(target).map(middle))
  List.filled_by(texts.size, i => Number {
    metres: metres_of(texts[i]),
    pixel: if runs_across(margin) { middles[i].x } else { middles[i].y },
  })
}

// The first and last numbers in a margin, by which anything else on the map can be measured.
data Scale { low: Number, high: Number }

fn scale(tab: BrowserTab, margin: Str) -> Scale {
  numbers = numbers_in(tab, margin)
  Scale { low: numbers[0], high: numbers[numbers.size - 1] }
}

fn Scale.pixels_per_metre(self) -> F64 { (@high.pixel - @low.pixel) / (@high.metres - @low.metres) }

fn Scale.pixel_at(self, metres: F64) -> F64 {
  @low.pixel + (metres - @low.metres) * @pixels_per_metre()
}

fn Scale.metres_at(self, pixel: F64) -> F64 {
  @low.metres + (pixel - @low.pixel) / @pixels_per_metre()
}

// Where the margins say that a place is.
fn pixel_at(tab: BrowserTab, east: F64, north: F64) -> Pixel {
  Pixel { x: scale(tab, "south").pixel_at(east), y: scale(tab, "west").pixel_at(north) }
}

// The reference that the margins give for a pixel.
fn figures_at(tab: BrowserTab, pixel: Pixel, digits: Int) -> Text {
  east = leading(scale(tab, "south").metres_at(pixel.x), digits)
  "{east} {leading(scale(tab, "west").metres_at(pixel.y), digits)}"
}

fn side_of(half: Str) -> F64 { metres_of("1".pad_start(half.size, '0')) }

// Whether this shape covers the square that these halves name.
fn is_square(tab: BrowserTab, shape: Str, east: Str, north: Str) -> Bool {
  south_west = pixel_at(tab, metres_of(east), metres_of(north))
  north_east = pixel_at(tab, metres_of(east) + side_of(east), metres_of(north) + side_of(north))
  runs_between(tab.bounding_box(css(shape)), south_west, north_east)
}

// How far across the screen each upright grid line is, or how far down it each level one is.
fn grid_lines(tab: BrowserTab, spacing: Int, are_upright: Bool) -> List<F64> {
  mesh = css(".mesh.every-{spacing}")

  // The lines run from edge to edge, so their box is that of the whole drawing.
  box = tab.bounding_box(mesh)
  var found = List<F64>()
  for line in (tab.attribute(mesh, "d") else "").split_text("M") {
    [x, y, _] = line.split_in(ascii_set(" VH")).filter_map(part => part.to_float()) else continue
    if are_upright and line.has('V') { found.push(box.x + box.width * x / 1000.0) }
    if not are_upright and line.has('H') { found.push(box.y + box.height * y / 1000.0) }
  }

  found
}

fn click_on(tab: BrowserTab, pixel: Pixel) {
  window = tab.bounding_box(css(".window"))
  tab.point_at(css(".window"), pixel.x - window.x, pixel.y - window.y)
  tab.pointer_down()
  tab.pointer_up()
  wait(1s)
}

test "every number is level with its own grid line, in every margin and at every zoom" {
  set_time_limit(120s)
  screen = each(Screen.all)
  tab = opened(device: screen.device())
  margins: List<Text> = if screen is :phone | :sideways_phone {
    ["south", "west"]
  } else {
    ["south", "west", "north", "east"]
  }

  for (square, spacing) in [
    ("1\u{a0}km square", 1000),
    ("100\u{a0}m square", 100),
    ("10\u{a0}m square", 10),
  ] {
    tab.click(css(".readings button", showing: square))
    wait(1s)
    for margin in margins {
      numbers = numbers_in(tab, margin)
      lines = grid_lines(tab, spacing, runs_across(margin))
      expect numbers.size >= 2
      expect numbers.all(number => lines.any(line => line.is_near(number.pixel, 1.0)))

      // The numbers rise to the right and upward, by as much as there are lines between them.
      ruler = scale(tab, if runs_across(margin) { "south" } else { "west" })
      expect (ruler.pixels_per_metre() > 0.0) == runs_across(margin)
      expect numbers.all(number => ruler.pixel_at(number.metres).is_near(number.pixel, 1.0))
      expect (ruler.metres_at(lines[1]) - ruler.metres_at(lines[0])).is_near(F64(spacing), 1.0)
    }

    // The lesson's pin is at 04470 06230, which ties the numbers to the ground.
    expect pin_tip(tab).is_on(pixel_at(tab, 4470.5, 6230.5))
  }
}

test "the numbers are clear of the map and of each other" {
  set_time_limit(120s)
  tab = opened(device: each(Screen.all).device())
  for square in ["1\u{a0}km square", "100\u{a0}m square", "10\u{a0}m square"] {
    tab.click(css(".readings button", showing: square))
    wait(1s)
    (paper, map) = (tab.bounding_box(css(".map")), tab.bounding_box(css("#map")))
    numbers = tab.bounding_boxes(css(".margin span"))
    expect numbers.all(number => number.overlaps(paper) and not number.overlaps(map))
    expect numbers.all(number => numbers.count(other => other.overlaps(number)) == 1)
  }
}

test "the pin's point is where the map was clicked" {
  set_time_limit(120s)
  tab = opened(device: each(Screen.all).device())
  for (east, north, reference) in [(2300.0, 7800.0, "02 07"), (6900.0, 3100.0, "06 03")] {
    click_on(tab, pixel_at(tab, east, north))
    expect pin_tip(tab).is_on(pixel_at(tab, east, north))
    expect tab.texts(css(".readings b"))[0] == reference
  }
}

test "someone who goes by the screen alone finds the casualty, by plotting and by reading" {
  set_time_limit(120s)
  tab = opened(device: each(Screen.all).device())
  tab.click(each("Four", "Six", "Eight"))
  tab.click("Start a call-out")

  (east, north) = halves(tab)
  for _ in 1..east.size {
    click_on(tab, pixel_at(tab, metres_of("{east}5"), metres_of("{north}5")))
  }

  expect is_square(tab, ".square.chosen", east, north)
  tab.click("Send the team")
  wait(1s)
  expect outcome(tab) == "Found" and is_square(tab, ".square.is-right", east, north)
  expect middle_of(tab, ".corner i").is_on(pixel_at(tab, metres_of(east), metres_of(north)))

  tab.click("Next call")
  wait(1s)
  (cross, casualty) = (tab.bounding_box(css(".casualty path")), place_of(tab, ".casualty"))
  expect middle(cross).is_on(pixel_at(tab, casualty.0, casualty.1))
  expect middle(cross).is_on(middle_of(tab, ".casualty circle"))

  // A casualty is drawn at least a quarter of a square from any line, and its arms mustn't reach
  // one.
  expect cross.width / 2.0 < side_of(east) / 4.0 * scale(tab, "south").pixels_per_metre()
  tab.type("Grid reference", figures_at(tab, middle(cross), east.size))
  tab.click("Send the team")
  expect outcome(tab) == "Found"
}

test "the way back is drawn from the team to the casualty, and each has its label beside it" {
  set_time_limit(120s)
  tab = opened(device: each(Screen.all).device())
  tab.click(css(".slips button", text: "Swapped halves"))
  wait(1s)
  (team, casualty) = (pixel_at(tab, 6250.5, 4450.5), pixel_at(tab, 4470.5, 6230.5))
  expect pin_tip(tab).is_on(team) and middle_of(tab, ".casualty circle").is_on(casualty)
  expect is_square(tab, ".square.is-wrong", "062", "044")
  expect is_square(tab, ".square.is-right", "044", "062")
  expect runs_between(
    tab.bounding_box(css(".way-back")),
    Pixel { x: casualty.x, y: team.y },
    Pixel { x: team.x, y: casualty.y },
  )

  // The team's label has the pin's height to clear.
  for (label, place) in [(".label.for-team", team), (".label.for-casualty", casualty)] {
    box = tab.bounding_box(css(label))
    expect box.x <= place.x <= box.x + box.width
    expect 0.0 < max(box.y - place.y, place.y - box.y - box.height) < 45.0
  }
}

// The last of the romer's marks before a grid line, going out from its corner along one arm.
fn last_mark(tab: BrowserTab, arm: Str, line: F64) -> Int {
  along = tab.bounding_boxes(css(".romer line.{arm}"))
    .map(box => if arm == "west" { middle(box).x } else { middle(box).y })
  expect along.size == 10

  // A mark that has a number has its own, level with it.
  numbers = css(".romer-numbers .{arm}")
  (texts, middles) = (tab.texts(numbers), tab.bounding_boxes(numbers).map(middle))
  expect texts.size >= 4
  for i, text in texts {
    mark = along[(text.to_int() else panic("not a number")) - 1]
    expect mark.is_near(if arm == "west" { middles[i].x } else { middles[i].y }, 1.0)
  }

  along.count(mark => if arm == "west" { mark > line } else { mark < line })
}

// The figures that the romer gives, by the grid lines that its arms cross, and their numbers.
fn romer_reading(tab: BrowserTab) -> Text {
  corner = top_right(tab.bounding_box(css(".romer path")))
  west = numbers_in(tab, "south").last_where(it => it.pixel < corner.x) else panic("no line")
  south = numbers_in(tab, "west").last_where(it => it.pixel > corner.y) else panic("no line")
  upright =
    grid_lines(tab, 1000, true).first_where(it => it.is_near(west.pixel, 1.0)) else panic("no line")
  level = grid_lines(tab, 1000, false).first_where(it => it.is_near(south.pixel, 1.0))
    else panic("no line")
  "{leading(west.metres, 2)}{last_mark(tab, "west", upright)} {leading(south.metres, 2)}{last_mark(tab, "south", level)}"
}

test "with its corner on the cross, the romer gives the right figures at any zoom" {
  set_time_limit(120s)
  tab = called_out(["Six", "Paper map"], [due(:misjudged_tenths, :read)], each(Screen.all).device())
  wait(2s)
  (east, north) = halves(tab)
  expect shows_square(tab, east, north)
  click_on(tab, middle_of(tab, ".casualty circle"))
  for button in ["Zoom in", "Zoom out", "Show all"] {
    expect romer_reading(tab) == "{east} {north}"
    tab.click(button)
    wait(2s)
    expect top_right(tab.bounding_box(css(".romer path"))).is_on(middle_of(tab, ".casualty circle"))
  }

  tab.type("Grid reference", romer_reading(tab))
  tab.click("Send the team")
  expect outcome(tab) == "Found"
}
