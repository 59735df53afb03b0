// The map: the land, the grid over it, and the numbers in its margins.
import browser
import icons { Icon }
import extra/gestures
import extra/zoomable/buttons { Buttons }
import ../land/land { Land }
import ../rules/grid { Point, Precision, Reference }
import ../rules/sheet { Sheet }
import ../wording
import ./camera { frame }
import ./graticule
import ./grip { Grip }
import ./label { measure_map }
import ./margins { Eastings, Northings }
import ./placed { Placed }
import ./romer { Romer }
import ./terrain { FarCountry, Terrain }
import ./viewport

// A trackpad's pinch comes as turns of the wheel, and only a pause says that it's over.
const wheel_pause_ms = 300.0

// `subject` is the pin or the casualty, on which the buttons zoom. While `pin_precision` is given,
// taps and the arrow keys send `on.pin`. `is_typing` says that keys belong to an answer that's
// being typed. `has_romer` offers the romer, which taps and keys move while it's out. The children
// are laid over the map.
pub view MapFrame(
  land: Land,
  sheet: Sheet,
  subject: Point?,
  pin_precision: Precision?,
  is_typing: Bool = false,
  has_romer: Bool = false,
  on.pin: Point,
  on.enter,
  children: view(),
) {
  var pointers = gestures.Pointers.new()
  var grip: Grip? = none
  var wheeled_at = -wheel_pause_ms
  var wheeled_scene = 0
  live spacing = graticule.finest_spacing(viewport.view.span, is_paper: viewport.is_paper)
  live romer_corner = if has_romer { romer.corner } else { none }

  // A gesture belongs to the scene that it began in. Otherwise it would stop the flight to the
  // next.
  task let_go {
    restart on viewport.scene

    (@pointers, @grip) = (gestures.Pointers.new(), none)
  }

  fn turn_wheel(event: PointerEvent) {
    if event.time_stamp - @wheeled_at >= wheel_pause_ms { @wheeled_scene = viewport.scene }
    @wheeled_at = event.time_stamp
    if @wheeled_scene != viewport.scene { return }
    viewport.follow(gestures.wheel(event, always_zooms: true), event.width)
  }

  fn put(place: Point) {
    romer.move_to(place)
    if pin_precision is not none { on.pin(place) }
  }

  // A second finger lets go of the romer, and pinches the map.
  fn press(event: PointerEvent) {
    @pointers.press(event)
    @grip = if @romer_corner is some(corner) and @pointers.count() == 1 {
      Grip(event, viewport.view, corner)
    } else {
      none
    }
  }

  fn drag(event: PointerEvent) {
    motion = @pointers.move(event)
    if @romer_corner is not none and edit @grip is some(held) {
      (x, y) = held.follow(event) else return
      (east, north) = viewport.view.ground_at(x, y)
      put(sheet.nearest(east, north))
    } else {
      viewport.follow(motion else return, event.width)
    }
  }

  fn lift(event: PointerEvent) {
    was_dragged = @grip.take()?.has_moved == true
    if @pointers.lift(event) and not was_dragged { tap(event) }
  }

  fn tap(event: PointerEvent) {
    if pin_precision is none and @romer_corner is none { return }
    units = frame / event.width
    (east, north) = viewport.view.ground_at(event.x * units, event.y * units)
    place = sheet.nearest(east, north)
    if pin_precision is some(precision) { viewport.close_in(place, precision) }
    put(place)
  }

  fn press_key(event: KeyEvent) {
    if event.key == "Enter" and not event.repeat {
      // Otherwise this same press would go on to click whatever takes the focus.
      event.prevent_default()
      return on.enter()
    }

    // Zero would show the whole map, but here it's more likely to begin a reference.
    if event.key == "0" { return }
    motion = gestures.key(event, frame, frame) else return
    event.prevent_default()
    if motion.scale != 1.0 {
      viewport.zoom(if motion.scale > 1.0 { 2.5 } else { 0.4 }, subject)
    } else if pin_precision is none and @romer_corner is none {
      viewport.follow(motion, frame)
    } else if pin_precision is some(precision) and not viewport.is_paper {
      place = stepped(subject, sheet, viewport.stride(precision), motion)
      pin = Reference.to(place, precision).middle()
      viewport.keep_in_sight(pin)
      put(pin)
    } else {
      from = if @romer_corner is none { subject } else { @romer_corner }
      place = stepped(from, sheet, viewport.paper_stride(event.shift), motion)

      // While reading, a jump to the corner's square could lose sight of the casualty.
      if pin_precision is none {
        viewport.keep_in_sight(place)
      } else {
        viewport.keep_square_in_sight(place)
      }

      put(place)
    }
  }

  // Whoever has reached the romer's button by Tab can go straight on to move it.
  fn pass_on_arrow(event: KeyEvent) {
    if not event.key.starts_with("Arrow") { return }
    Window.focus("map")
    press_key(event)
  }

  // A button that kept the focus after a click would take the answer's next Space for a press.
  fn press_legend(event: PointerEvent) {
    if is_typing { keep_focus_on_map(event) }
  }

  <div class="map">
    <div class="window" on.mount={measure_map(element)}>
      <svg
        id="map"
        viewBox="0 0 {frame} {frame}"
        role="application"
        aria-label="Map"
        tabindex="0"
        class.takes-pin={pin_precision is not none or @romer_corner is not none}
        on.pointerdown={if event.button == 0 { press(event) }}
        on.pointermove={drag(event)}
        on.pointerup={lift(event)}
        on.pointercancel={
          @pointers.cancel(event)
          @grip = none
        }
        on.wheel.prevent={turn_wheel(event)}
        on.keydown={press_key(event)}
      >
        if viewport.sees_beyond_sheet { <FarCountry camera={viewport.view}/> }
        <Terrain land={land} sheet={sheet} camera={viewport.view}/>
        for mesh in graticule.meshes(viewport.view, is_paper: viewport.is_paper) {
          <path class="mesh every-{mesh.spacing}" d={mesh.path} opacity={mesh.opacity}/>
        }
      </svg>
      if viewport.view.span < 8000.0 { <PlaceNames land={land} sheet={sheet}/> }
      children()
      if @romer_corner is some(corner) { <Romer at={corner}/> }
    </div>
    <Eastings camera={viewport.view} is_paper={viewport.is_paper} class="south"/>
    <Northings camera={viewport.view} is_paper={viewport.is_paper} class="west"/>
    <Eastings camera={viewport.view} is_paper={viewport.is_paper} class="north" aria-hidden="true"/>
    <Northings camera={viewport.view} is_paper={viewport.is_paper} class="east" aria-hidden="true"/>
    <div class="legend" on.mousedown={press_legend(event)}>
      <span><Icon name={icons.navigation_2}/>"North"</span>
      <span>"Lines every {wording.round_distance(@spacing)}"</span>
      if has_romer {
        <button
          class="romer-button small"
          aria-pressed={@romer_corner is not none}
          on.mousedown={keep_focus_on_map(event)}
          on.keydown={pass_on_arrow(event)}
          on.click={romer.toggle(sheet, if pin_precision is none { none } else { subject })}
        >
          "Romer"
        </button>
      }
      <Buttons
        can_zoom_in={viewport.can_zoom_in}
        can_zoom_out={viewport.can_zoom_out}
        on.zoom={viewport.zoom(value, subject)}
      />
    </div>
  </div>
}

fn keep_focus_on_map(event: PointerEvent) {
  event.prevent_default()
  Window.focus("map")
}

// Where an arrow key takes the pin. The first press only puts one in the middle of the view.
fn stepped(pin: Point?, sheet: Sheet, stride: Int, motion: gestures.Motion) -> Point {
  (east, north) = if pin is some(from) {
    // The motion is the ground's, which is the opposite of the key's.
    (from.east - stride * sign_of(motion.dx), from.north + stride * sign_of(motion.dy))
  } else {
    viewport.view.ground_at(frame / 2.0, frame / 2.0)
  }

  sheet.nearest(east, north)
}

fn sign_of(distance: F64) -> Int { distance.to_int_clamped(-1, 1) }

view PlaceNames(land: Land, sheet: Sheet) {
  for label in land.labels key label.name {
    <Placed point={terrain.point_of(label.spot, sheet)} aria-hidden="true">
      <span class="place-name is-{label.kind.name}">
        {label.name}
        if label.kind == :summit { <small>"{label.height}\u{a0}m"</small> }
      </span>
    </Placed>
  }
}
