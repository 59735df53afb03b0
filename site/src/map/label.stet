// Draws a label where room has been found for it, and measures what that takes.
import browser
import ./drawing { Drawing }
import ./room { Boxes, Extent, Name }
import ./viewport

// The pixels that are kept clear all round a label.
const clearance = 1

// The style sheets size the map and the labels by the window, so they're measured, in pixels.
var map_side = 0
var extents = Map<Name, Extent>()

pub live measured = Drawing { camera: viewport.view, side: @map_side, extents: @extents }

pub fn measure_map(element: Element) {
  ResizeObserver(_ => {
    @map_side = element.get_bounding_client_rect().width.floor().to_int_clamped()
  }).observe(element)
}

// A label with no box is hidden, but is still measured, in case there's room for it later.
pub view Label(name: Name, boxes: Boxes, children: view(), ...span) {
  live box = boxes.get(name)

  fn measure(element: Element) {
    ResizeObserver(_ => @extents[name] = extent_of(element)).observe(element)
  }

  <span
    class="label"
    class.left-out={@box is none}
    style.left="{(@box?.left else 0) + clearance}px"
    style.top="{(@box?.top else 0) + clearance}px"
    on.mount={measure(element)}
    ...
  >
    children()
  </span>
}

fn extent_of(element: Element) -> Extent {
  rect = element.get_bounding_client_rect()
  Extent {
    width: rect.width.ceil().to_int_clamped() + 2 * clearance,
    height: rect.height.ceil().to_int_clamped() + 2 * clearance,
  }
}
