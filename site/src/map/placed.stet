import ../rules/grid { Point }
import ./camera { frame }
import ./viewport

// Lays markup over a point of the map. It keeps its size, however far the map is zoomed.
pub view Placed(point: Point, children: view(), ...div) {
  live position = viewport.view.position_of(point)

  <div
    class="placed"
    style.left="{(@position.0 * 100.0 / frame).round_to(3)}%"
    style.top="{(@position.1 * 100.0 / frame).round_to(3)}%"
    ...
  >
    children()
  </div>
}
