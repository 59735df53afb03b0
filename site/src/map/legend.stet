// The strip under the map: which way is north, how far apart the lines are, and the buttons.
import icons { Icon }
import extra/zoomable/buttons { Buttons }
import ../rules/grid { Point }
import ../wording
import ./controls { Controls }
import ./graticule
import ./romer
import ./viewport

// `on.put` is given each place that the pin or the romer is to go to.
pub view Legend(controls: Controls, offers_romer: Bool, on.put: Point) {
  live spacing = graticule.finest_spacing(viewport.view.span, is_paper: viewport.is_paper)

  // A button that kept the focus after a click would take the answer's next Space for a press.
  fn press(event: PointerEvent) {
    if controls.mode is :reading(_) { keep_focus_on_map(event) }
  }

  // Whoever has reached the romer's button by Tab can go straight on to move it.
  fn pass_on_arrow(event: KeyEvent) {
    if not event.key.starts_with("Arrow") { return }
    Window.focus("map")
    on.put(controls.press_key(event) else return)
  }

  // The buttons send a factor of zero for "Show all".
  fn zoom(factor: F64) {
    if factor == 0.0 { viewport.show_all() } else { viewport.zoom(factor, controls.mode.subject()) }
  }

  <div class="legend" on.mousedown={press(event)}>
    <span><Icon name={icons.navigation_2}/>"North"</span>
    <span>"Lines every {wording.round_distance(@spacing)}"</span>
    if offers_romer {
      <button
        class="romer-button small"
        aria-pressed={controls.romer_corner is not none}
        on.mousedown={keep_focus_on_map(event)}
        on.keydown={pass_on_arrow(event)}
        on.click={romer.toggle(controls.sheet, controls.mode.pin())}
      >
        "Romer"
      </button>
    }
    <Buttons
      can_zoom_in={viewport.can_zoom_in}
      can_zoom_out={viewport.can_zoom_out}
      on.zoom={zoom(value)}
    />
  </div>
}

fn keep_focus_on_map(event: PointerEvent) {
  event.prevent_default()
  Window.focus("map")
}
