// The part of the map that takes the pointer and the keys, and follows each gesture.
import extra/gestures
import ../rules/grid { Point }
import ./camera { frame }
import ./controls { Controls }
import ./grip { Grip }
import ./viewport

// A trackpad's pinch comes as turns of the wheel, and only a pause says that it's over.
const wheel_pause_ms = 300.0

// `on.put` is given each place that the pin or the romer is to go to. The children are drawn in
// SVG.
pub view Surface(controls: Controls, on.put: Point, on.enter, children: view()) {
  var pointers = gestures.Pointers.new()
  var grip: Grip? = none
  var follows_wheel = false
  var wheeled_at = -wheel_pause_ms

  // A gesture belongs to the scene that it began in. Otherwise it would stop the flight to the
  // next.
  task let_go {
    restart on viewport.scene

    (@pointers, @grip, @follows_wheel) = (gestures.Pointers.new(), none, false)
  }

  fn turn_wheel(event: PointerEvent) {
    if event.time_stamp - @wheeled_at >= wheel_pause_ms { @follows_wheel = true }
    @wheeled_at = event.time_stamp
    if @follows_wheel {
      viewport.follow(gestures.wheel(event, always_zooms: true), event.width)
    }
  }

  // A second finger lets go of the romer, and pinches the map.
  fn press(event: PointerEvent) {
    @pointers.press(event)
    @grip = if controls.romer_corner is some(corner) and @pointers.count() == 1 {
      Grip(event, viewport.view, corner)
    } else {
      none
    }
  }

  fn drag(event: PointerEvent) {
    motion = @pointers.move(event)
    if controls.romer_corner is not none and edit @grip is some(held) {
      (x, y) = held.follow(event) else return
      on.put(controls.place_at(x, y))
    } else {
      viewport.follow(motion else return, event.width)
    }
  }

  fn lift(event: PointerEvent) {
    was_dragged = @grip.take()?.has_moved == true
    if @pointers.lift(event) and not was_dragged { on.put(controls.tap(event) else return) }
  }

  fn press_key(event: KeyEvent) {
    if event.key == "Enter" and not event.repeat {
      // Otherwise this same press would go on to click whatever takes the focus.
      event.prevent_default()
      on.enter()
    } else {
      on.put(controls.press_key(event) else return)
    }
  }

  <svg
    id="map"
    viewBox="0 0 {frame} {frame}"
    role="application"
    aria-label="Map"
    tabindex="0"
    class.takes-pin={controls.takes_taps()}
    on.pointerdown={if event.button == 0 { press(event) }}
    on.pointermove={drag(event)}
    on.pointerup={lift(event)}
    on.pointercancel={
      @pointers.cancel(event)
      @grip = none
    }
    on.wheel.prevent={turn_wheel(event)}
    on.keydown={press_key(event)}
  >
    children()
  </svg>
}
