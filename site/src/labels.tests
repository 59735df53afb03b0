// Where the map's labels really are, in Chromium.
import test_tabs { BrowserTab, css, wait }
import ./rules/question { Task }
import ./rules/saves { due }
import ./rules/slips { Slip }
import ./tabs { Device, called_out, opened, save_board }
import ./volunteer { answer, halves, metres_of, outcome, plus, point_labels, ruler, tap }

with test_tabs

// What's wrong with each label that shows.
fn faults(tab: BrowserTab) -> List<Text> {
  target = css(".label")
  (texts, labels) = (tab.texts(target), tab.bounding_boxes(target))
  map = tab.bounding_box(css("#map"))
  pin = if outcome(tab) == "Found" { "" } else { ", .pin path" }
  marks = tab.bounding_boxes(css(".corner i, .casualty circle{pin}"))
  var found = List<Text>()
  for i, label in labels {
    is_on_map = map.x <= label.x <= map.x + map.width - label.width
      and map.y <= label.y <= map.y + map.height - label.height
    if not is_on_map { found.push("{texts[i]} is cut off") }
    if labels[..i].any(other => other.overlaps(label)) { found.push("{texts[i]} overlaps another") }
    if marks.any(mark => mark.overlaps(label)) { found.push("{texts[i]} covers a mark") }
  }

  found
}

test "the labels of a miss by one square are whole and clear, on a phone" {
  tab = called_out(["Six"], [due(:wrong_corner, :read)], Device { width: 390, height: 800 })
  (east, north) = halves(tab)
  answer(tab, east, plus(north, 1))
  expect faults(tab) == []
}

// Resizing leaves the view as it opened, so one outcome can be tried in each window. A label that
// the largest has must be in them all.
fn expect_clear_labels(tab: BrowserTab) {
  var wanted = List<Text>()
  for (width, height) in [(1280, 800), (320, 568), (390, 800), (568, 320), (667, 375), (844, 390)] {
    tab.resize(width, height)
    wait(500ms)
    shown = tab.texts(css(".label"))
    if wanted.is_empty() { wanted = shown }
    expect (width, shown, faults(tab)) == (width, wanted, [])
  }
}

// Makes the first call of a new call-out a retest of this slip.
fn start_retest(tab: BrowserTab, slip: Slip, task: Task) {
  save_board(tab, [due(slip, task)])
  tab.click("Start a call-out")
}

fn near_slip(number: Int) -> Slip {
  if number % 2 == 0 { :wrong_corner } else { :rounded_up }
}

const ways = [(-1, -1), (-1, 0), (-1, 1), (0, -1), (0, 0), (0, 1), (1, -1), (1, 0), (1, 1)]

test "every label is whole and clear, whichever way and however far the figures are out" {
  set_time_limit(120s)
  (level, squares) = each(("Four", 1), ("Six", 1), ("Eight", 3))
  tab = opened([level])
  for number, (across, up) in ways {
    start_retest(tab, near_slip(number), :read)
    (east, north) = halves(tab)
    answer(tab, moved(east, across * squares), moved(north, up * squares))
    expect_clear_labels(tab)
    tab.click("Stand down")
  }
}

// There's no line before the first, so the miss then goes the other way.
fn moved(half: Str, lines: Int) -> Text {
  plus(half, if plus(half, lines).has('-') { -lines } else { lines })
}

test "every label is whole and clear, wherever a pin is in the squares round it" {
  set_time_limit(120s)
  reach = each(0.55, 1.45)
  tab = opened(["Four"])
  for number, (across, up) in ways {
    start_retest(tab, near_slip(number), :plot)
    (east, north) = halves(tab)
    (eastings, northings) = (ruler(tab, "south"), ruler(tab, "west"))
    x = metres_of("{east}5") + F64(across) * reach * 1000.0 - eastings.start
    y = metres_of("{north}5") + F64(up) * reach * 1000.0 - northings.start
    tap(tab, (x / 5.0).clamp(5.0, 995.0), (1000.0 - y / 5.0).clamp(5.0, 995.0))
    tab.click("Send the team")
    wait(2s)
    expect_clear_labels(tab)
    tab.click("Stand down")
  }
}

test "every label is whole and clear in the lesson's examples" {
  set_time_limit(120s)
  tab = opened()
  for slip in ["Swapped halves", "Wrong corner", "Rounding up", "Dropped zeros"] {
    tab.click(css(".slips button", text: slip))
    wait(2s)
    expect_clear_labels(tab)
  }
}

test "every label of a long miss is whole and clear, whether it has one slip or two" {
  set_time_limit(120s)
  (map, level) = each(("Training grid", "Eight"), ("Training grid", "Four"), ("Paper map", "Six"))
  tab = opened([level, map])
  var slips_labelled = 0
  for number in 0..9 {
    start_retest(tab, :dropped_zeros, :read)
    (east, north) = halves(tab)
    (short_east, short_north) = (east.trim_prefix("0"), north.trim_prefix("0"))
    match number % 3 {
      0 => answer(tab, short_east, short_north)
      1 => answer(tab, north, east)
      else => answer(tab, short_north, short_east)
    }

    expect_clear_labels(tab)
    slips_labelled += tab.count(css(".label.for-slip"))
    tab.click("Stand down")
  }

  expect slips_labelled >= 9
}

// This is the first screen on the smallest phone, with its whole sheet in sight.
fn lesson_on_a_phone() -> BrowserTab {
  tab = opened(device: Device { width: 320, height: 568 })
  tab.set_reduced_motion(true)
  tab
}

test "the lesson's labels are whole after a tap in any square, at each precision" {
  set_time_limit(120s)
  (reading, digits) =
    each(("1\u{a0}km square", 2), ("100\u{a0}m square", 3), ("10\u{a0}m square", 4))
  tab = lesson_on_a_phone()
  for east in 2..7 {
    for north in 3..8 {
      tab.click(css(".readings button", showing: "1\u{a0}km square"))
      tap(tab, F64(east - 2) * 200.0 + 100.0, 900.0 - F64(north - 3) * 200.0)
      tab.click(css(".readings button", showing: reading))
      wait(1s)
      [along, up] =
        tab.texts(css(".readings b"))[digits - 2].split_text(" ") else panic("no halves")
      expect along.starts_with("0{east}") and up.starts_with("0{north}")
      expect point_labels(tab) == ["then north to {up}", "East to {along}"]
      expect faults(tab) == []
    }
  }
}

test "the lesson's labels are whole after a tap at its map's very edge, however close in that is" {
  set_time_limit(120s)
  tab = lesson_on_a_phone()
  tab.click(css(".readings button", showing: each("1\u{a0}km", "100\u{a0}m", "10\u{a0}m")))
  for (across, up) in ways {
    tap(tab, 500.0 + 490.0 * F64(across), 500.0 - 490.0 * F64(up))
    expect (across, up, tab.count(css(".label"))) == (across, up, 2)
    expect_clear_labels(tab)
  }
}
