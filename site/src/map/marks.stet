// What's drawn on top of the map.
import ../rules/grid { Point, Reference }
import ./camera { frame }
import ./placed { Placed, PlacedAt }
import ./viewport

pub view Pin(point: Point) {
  <Placed point={point} class="pin">
    <svg viewBox="0 0 24 34" aria-hidden="true">
      <path d="M12 33C9 24 1.5 19.5 1.5 12a10.5 10.5 0 0 1 21 0c0 7.5-7.5 12-10.5 21Z"/>
      <circle cx="12" cy="12" r="4"/>
    </svg>
  </Placed>
}

pub view Casualty(point: Point) {
  <Placed point={point} class="casualty">
    <svg viewBox="-10 -10 20 20" aria-hidden="true">
      <circle r="9"/>
      <path d="M-6 0H6M0 -6V6"/>
    </svg>
  </Placed>
}

// The dot on the point that a reference names.
pub view Corner(reference: Reference) {
  <PlacedAt position={viewport.view.corner_of(reference)} class="corner"><i></i></PlacedAt>
}

// A sheet of film over the map, for squares and lines.
pub view Overlay(children: view(), ...svg) {
  <svg class="overlay" viewBox="0 0 {frame} {frame}" aria-hidden="true" ...>children()</svg>
}

pub view Square(reference: Reference, ...rect) {
  live corner = reference.corner()
  live scale = viewport.view.scale()

  <rect
    class="square"
    x={viewport.view.x_of(F64(@corner.east))}
    y={viewport.view.y_of(F64(@corner.north + reference.north.step()))}
    width={F64(reference.east.step()) * @scale}
    height={F64(reference.north.step()) * @scale}
    ...
  />
}

pub view Line(from: Point, to: Point, ...line) {
  live start = viewport.view.position_of(from)
  live end = viewport.view.position_of(to)

  <line x1={@start.0} y1={@start.1} x2={@end.0} y2={@end.1} .../>
}
