import ../rules/grid { Point }
import ./camera { frame }
import ./viewport

// Lays markup over a point of the map. It keeps its size, however far the map is zoomed.
pub view Placed(point: Point, children: view(), ...div) {
  <PlacedAt position={viewport.view.position_of(point)} ...>children()</PlacedAt>
}

// `position` is in the drawing's units.
pub view PlacedAt(position: (F64, F64), children: view(), ...div) {
  <div
    class="placed"
    style.left="{(position.0 * 100.0 / frame).round_to(3)}%"
    style.top="{(position.1 * 100.0 / frame).round_to(3)}%"
    ...
  >
    children()
  </div>
}
