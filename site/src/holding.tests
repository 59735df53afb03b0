// A hand that's still on the map as that turns to something else.
import test_tabs { BrowserTab, css, wait }
import ./rules/saves { due }
import ./tabs { called_out, opened, retested_on_paper }
import ./volunteer {
  Ruler, answer_rightly, drag, halves, metres_of, outcome, place_of, position_of, romer_corner,
  ruler, tap,
}

with test_tabs

fn shows_casualty(tab: BrowserTab) -> Bool {
  map = tab.bounding_box(css("#map"))
  [".casualty circle", ".square.is-right", ".label.for-casualty"].all(part => {
    tab.count(css(part)) == 1 and tab.bounding_box(css(part)).overlaps(map)
  })
}

// Taps the corner of the sheet that's furthest from the casualty, so that the map closes in there.
fn look_in_the_wrong_place(tab: BrowserTab) {
  (east, north) = halves(tab)
  (x, y) = position_of(tab, metres_of(east), metres_of(north))
  for _ in 0..2 {
    tap(tab, if x < 500.0 { 900.0 } else { 100.0 }, if y < 500.0 { 900.0 } else { 100.0 })
  }

  pin = place_of(tab, ".pin")
  expect (pin.0 - metres_of(east)).hypot(pin.1 - metres_of(north)) > 2500.0
}

fn wait_for_dusk(tab: BrowserTab) {
  left = tab.texts(css(".daylight span"))[0].cut(' ').0.to_int() else panic("not seconds")
  wait(1s * (left - 2))
}

// Goes on with a gesture for a second after the light has gone.
fn go_on_too_late(tab: BrowserTab, carry_on: fn(Int)) {
  var step = 0, late_steps = 0
  while late_steps < 10 {
    step += 1
    carry_on(step)
    wait(100ms)
    if outcome(tab) == "Too late" { late_steps += 1 }
  }
}

test "if the light goes during a drag, the map goes to the casualty, and a new drag moves it" {
  set_time_limit(120s)
  tab = called_out(["Eight"], [due(:rounded_up, :plot)])
  look_in_the_wrong_place(tab)
  wait_for_dusk(tab)
  tab.point_at(css("#map"), 400.0, 400.0)
  tab.pointer_down()
  go_on_too_late(tab, step => tab.point_at(css("#map"), 420.0 + 5.0 * F64(step), 400.0))
  tab.pointer_up()
  wait(2s)
  expect shows_casualty(tab)

  before = ruler(tab, "south")
  drag(tab, :mouse, (400.0, 400.0), (600.0, 400.0))
  expect ruler(tab, "south").start.is_near(before.start - before.span / 5.0, 1.0)
}

test "if the light goes during a drag of the romer, the map goes to the casualty, with no pin" {
  set_time_limit(120s)
  tab = retested_on_paper(:misjudged_tenths, :plot)
  tab.resize(390, 800)
  look_in_the_wrong_place(tab)
  wait_for_dusk(tab)
  corner = romer_corner(tab)
  (x, y) = position_of(tab, corner.0 - 50.0, corner.1 - 50.0)
  tab.finger_down(css("#map"), x, y)
  tab.finger_move(css("#map"), x, y - 30.0)
  expect romer_corner(tab).1 > corner.1 + 30.0
  go_on_too_late(tab, step => tab.finger_move(css("#map"), x + 2.0 * F64(step), y - 30.0))
  tab.finger_up()
  wait(2s)
  expect shows_casualty(tab) and tab.count(css(".pin")) == 0
}

// A pinch on a trackpad comes to the page as turns of the wheel.
type Gesture = press | drag | finger_drag | pinch | wheel

fn Gesture.begin(self, tab: BrowserTab) {
  if self is :finger_drag | :pinch {
    tab.finger_down(css("#map"), 300.0, 500.0)
    if self == :pinch { tab.finger_down(css("#map"), 500.0, 500.0, finger: 2) }
  } else {
    tab.point_at(css("#map"), 300.0, 500.0)
    if self != :wheel { tab.pointer_down() }
  }

  @carry_on(tab, 0)
}

fn Gesture.carry_on(self, tab: BrowserTab, step: Int) {
  x = 270.0 - 3.0 * F64(step)
  match self {
    :press => {}
    :drag => tab.point_at(css("#map"), x, 500.0)
    :finger_drag | :pinch => tab.finger_move(css("#map"), x, 500.0)
    :wheel => tab.scroll_by(css("#map"), 0.0, -5.0)
  }
}

fn Gesture.end(self, tab: BrowserTab) {
  if self == :pinch { tab.finger_up(finger: 2) }
  if self is :finger_drag | :pinch { tab.finger_up() } else if self != :wheel { tab.pointer_up() }
  wait(2s)
}

// All that turns the map to something else.
type Turn = dusk | sending | next_call | example

// The page's calls come from this, so two tabs are dealt the same.
type SameDice {}

SameDice is Random {
  fn below(self, _n: Int) -> Int { 0 }

  fn bytes(self, n: Int) -> List<u8> { List.filled(n, u8(1)) }
}

// Where the map and its marks end up, if this gesture begins before the turn and goes on after it.
fn settled(turn: Turn, gesture: Gesture?) -> (Ruler, Ruler, Int) {
  tab = opened(["Six"], [due(:rounded_up, if turn == :sending { :read } else { :plot })])
  if turn != :example { tab.click("Start a call-out") }
  match turn {
    :dusk => wait_for_dusk(tab)
    :sending => tab.type("Grid reference", "500 500")
    :next_call => answer_rightly(tab)
    :example => {}
  }

  if gesture is some(held) { held.begin(tab) }
  match turn {
    :dusk => {}
    :sending => tab.press_in(css("#map"), "enter")
    :next_call => tab.press_in("Next call", "enter")
    :example => tab.press_in(css(".slips button", text: "Rounding up"), "enter")
  }

  for step in 1..=(if turn == :dusk { 15 } else { 3 }) {
    if gesture is some(held) { held.carry_on(tab, step) }
    wait(200ms)
  }

  if gesture is some(held) { held.end(tab) } else { wait(2s) }
  view = (ruler(tab, "south"), ruler(tab, "west"), tab.count(css(".pin")))
  tab.close()
  view
}

test "a gesture has no effect on anything that the map turns to after it began"
    with Random = SameDice {} {
  set_time_limit(300s)
  turn = each(Turn.all)
  untouched = settled(turn, none)
  for gesture in Gesture.all {
    expect (gesture, settled(turn, gesture)) == (gesture, untouched)
  }
}

test "a fresh gesture moves an outcome's map, after one that began during the call" {
  set_time_limit(120s)
  gesture = each(Gesture.drag, :finger_drag, :pinch, :wheel)
  tab = called_out(["Six"], [due(:rounded_up, :read)])
  (east, north) = halves(tab)
  tab.type("Grid reference", "{east} {north}")
  gesture.begin(tab)
  tab.press_in(css("#map"), "enter")
  gesture.end(tab)
  before = ruler(tab, "south")
  gesture.begin(tab)
  gesture.end(tab)
  expect outcome(tab) == "Found" and ruler(tab, "south") != before
}
