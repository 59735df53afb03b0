// A stand-in for the person at the page. It knows none of the drill's rules, and finds its way by
// what's shown: the figures in the call, and the numbers in the map's margins.
import test_tabs { BrowserTab, css, role, wait }

// How the numbers in one margin turn a share of the frame into metres.
pub data Ruler { start: F64, span: F64 }

pub fn ruler(tab: BrowserTab, margin: Str) -> Ruler {
  numbers = tab.texts(css(".margin.{margin} span"))
  (low, high) = (metres_of(numbers[0]), metres_of(numbers[numbers.size - 1]))
  side = if margin == "south" { "left" } else { "bottom" }
  first = share(tab, ".margin.{margin} span:first-of-type", side)
  last = share(tab, ".margin.{margin} span:last-of-type", side)
  span = (high - low) / (last - first)
  Ruler { start: low - first * span, span }
}

pub fn metres_of(figures: Str) -> F64 {
  figures.pad_end(5, '0').to_float() else panic("not figures")
}

// Reads a style such as "left: 20%" as 0.2.
fn share(tab: BrowserTab, selector: Str, side: Str) -> F64 {
  style = tab.attribute(css(selector), "style") else ""
  (_, some(rest)) = style.cut_text("{side}:") else panic("{selector} has no {side}")
  (rest.cut('%').0.trim().to_float() else panic("not a percentage")) / 100.0
}

// How many metres east and north a mark is, going by the margins.
pub fn place_of(tab: BrowserTab, mark: Str) -> (F64, F64) {
  (across, up) = (ruler(tab, "south"), ruler(tab, "west"))
  east = across.start + share(tab, mark, "left") * across.span
  (east, up.start + (1.0 - share(tab, mark, "top")) * up.span)
}

// Whether two places are as near as a hand and the margins can make them, in metres.
pub fn is_at(place: (F64, F64), wanted: (F64, F64)) -> Bool {
  place.0.is_near(wanted.0, 8.0) and place.1.is_near(wanted.1, 8.0)
}

pub fn is_plotting(tab: BrowserTab) -> Bool { tab.count(css("h2.figures")) == 1 }

// The halves of the open call's reference: as they're given, or as they're read off the map.
pub fn halves(tab: BrowserTab) -> (Text, Text) {
  if is_plotting(tab) {
    words = tab.texts(css("h2.figures"))[0].split_text(" ").map(word => "{word}")
    return (words[0], words[1])
  }

  wait(1s)
  asked = tab.texts(css(".message strong"))[0]
  digits = if asked == "four figures" { 2 } else if asked == "six figures" { 3 } else { 4 }
  (east, north) = place_of(tab, ".casualty")
  (leading(east, digits), leading(north, digits))
}

pub fn leading(metres: F64, digits: Int) -> Text { metres.to_int_clamped().zero_pad(5)[..digits] }

// Taps the middle of the square with these halves, and again each time that the map closes in.
pub fn pin(tab: BrowserTab, east: Str, north: Str) {
  for _ in 0..east.size - 1 {
    (across, up) = (ruler(tab, "south"), ruler(tab, "west"))
    x = (metres_of("{east}5") - across.start) / across.span
    y = 1.0 - (metres_of("{north}5") - up.start) / up.span
    tap(tab, x * 1000.0, y * 1000.0)
  }
}

pub fn tap(tab: BrowserTab, x: F64, y: F64) {
  tab.point_at(css("#map"), x, y)
  tab.pointer_down()
  tab.pointer_up()
  wait(1s)
}

pub type Hand = mouse | finger

// Drags from one position in the drawing to another.
pub fn drag(tab: BrowserTab, hand: Hand, from: (F64, F64), to: (F64, F64)) {
  if hand == :finger {
    tab.finger_down(css("#map"), from.0, from.1)
    tab.finger_move(css("#map"), to.0, to.1)
    tab.finger_up()
  } else {
    tab.point_at(css("#map"), from.0, from.1)
    tab.pointer_down()
    tab.point_at(css("#map"), to.0, to.1)
    tab.pointer_up()
  }

  wait(1s)
}

// Answers the open call with these halves, by pin or by typing.
pub fn answer(tab: BrowserTab, east: Str, north: Str) {
  if is_plotting(tab) {
    pin(tab, east, north)
  } else {
    tab.type("Grid reference", "{east} {north}")
  }

  tab.click("Send the team")
  wait(1s)
}

pub fn answer_rightly(tab: BrowserTab) {
  (east, north) = halves(tab)
  answer(tab, east, north)
}

// Leaves the outcome of the call with this number.
pub fn go_on(tab: BrowserTab, number: Int) {
  tab.click(if number < 10 { "Next call" } else { "Debrief" })
}

pub fn timer(tab: BrowserTab) -> Text { tab.texts(role(:timer)).join("") }

// What the map's labels say, apart from those of slips.
pub fn point_labels(tab: BrowserTab) -> List<Text> { tab.texts(css(".label:not(.for-slip)")) }

// The slips that are listed as coming back.
pub fn entries(tab: BrowserTab) -> List<Text> { tab.texts(css(".board li")) }

pub fn outcome(tab: BrowserTab) -> Text { tab.texts(css("#outcome")).join("") }

// The half that names a line so many further on.
pub fn plus(half: Str, lines: Int) -> Text {
  ((half.to_int() else panic("not figures")) + lines).zero_pad(half.size)
}

// Opens this slip's example on the first screen, and chooses to practise it.
pub fn practise(tab: BrowserTab, slip: Str) {
  tab.click(css(".slips button", text: slip))
  tab.click("Practise this slip")
  wait(1s)
}

// Whether the numbers of all four lines round these halves' kilometre square are in the margins.
pub fn shows_square(tab: BrowserTab, east: Str, north: Str) -> Bool {
  (eastings, northings) =
    (tab.texts(css(".margin.south span")), tab.texts(css(".margin.west span")))
  [0, 1].all(line => eastings.has(plus(east[..2], line)) and northings.has(plus(north[..2], line)))
}

// Where so many metres east and north are in the drawing, going by the margins.
pub fn position_of(tab: BrowserTab, east: F64, north: F64) -> (F64, F64) {
  (across, up) = (ruler(tab, "south"), ruler(tab, "west"))
  ((east - across.start) / across.span * 1000.0, (1.0 - (north - up.start) / up.span) * 1000.0)
}

pub fn tap_at(tab: BrowserTab, east: F64, north: F64) {
  (x, y) = position_of(tab, east, north)
  tap(tab, x, y)
}

// Presses the arrow keys until the romer, or else the pin, is at this place on a paper map that's
// close in.
pub fn steer(tab: BrowserTab, east: F64, north: F64) {
  for (modifier, stride) in [("shift+", 138.0), ("", 23.0)] {
    (from_east, from_north) = if is_romer_out(tab) {
      romer_corner(tab)
    } else {
      place_of(tab, ".pin")
    }

    for (metres, back, forth) in [
      (east - from_east, "left", "right"),
      (north - from_north, "down", "up"),
    ] {
      for _ in 0..(metres.abs() / stride).round().to_int_clamped() {
        tab.press("{modifier}{if metres < 0.0 { back } else { forth }}")
      }
    }

    wait(2s)
  }
}

pub fn is_romer_out(tab: BrowserTab) -> Bool { tab.count(css(".romer")) == 1 }

// How many metres east and north the romer's corner is, going by the margins.
pub fn romer_corner(tab: BrowserTab) -> (F64, F64) {
  (across, up) = (ruler(tab, "south"), ruler(tab, "west"))
  east = across.start + (1.0 - share(tab, ".romer-numbers", "right")) * across.span
  (east, up.start + (1.0 - share(tab, ".romer-numbers", "top")) * up.span)
}
