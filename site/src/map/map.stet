// The map: the land, the grid over it, and the numbers in its margins.
import browser
import ../land/land { Land }
import ../rules/grid { Point }
import ../rules/sheet { Sheet }
import ./controls { Controls, Mode }
import ./graticule
import ./label { measure_map }
import ./legend { Legend }
import ./margins { Eastings, Northings }
import ./placed { Placed }
import ./romer { Romer }
import ./surface { Surface }
import ./terrain { FarCountry, Terrain }
import ./viewport

// While plotting, taps and the arrow keys send `on.pin`. The children are laid over the map.
pub view MapFrame(
  land: Land,
  sheet: Sheet,
  mode: Mode,
  offers_romer: Bool,
  on.pin: Point,
  on.enter,
  children: view(),
) {
  live romer_corner = if offers_romer { romer.corner } else { none }
  live controls = Controls { sheet, mode, romer_corner: @romer_corner }

  fn put(place: Point) {
    romer.move_to(place)
    if mode is :plotting(_, _) { on.pin(place) }
  }

  <div class="map">
    <div class="window" on.mount={measure_map(element)}>
      <Surface controls={@controls} on.put={put(value)} on.enter={on.enter()}>
        if viewport.sees_beyond_sheet { <FarCountry camera={viewport.view}/> }
        <Terrain land={land} sheet={sheet} camera={viewport.view}/>
        for mesh in graticule.meshes(viewport.view, is_paper: viewport.is_paper) {
          <path class="mesh every-{mesh.spacing}" d={mesh.path} opacity={mesh.opacity}/>
        }
      </Surface>
      if viewport.view.span < 8000.0 { <PlaceNames land={land} sheet={sheet}/> }
      children()
      if @romer_corner is some(corner) { <Romer at={corner}/> }
    </div>
    <Eastings camera={viewport.view} is_paper={viewport.is_paper} class="south"/>
    <Northings camera={viewport.view} is_paper={viewport.is_paper} class="west"/>
    <Eastings camera={viewport.view} is_paper={viewport.is_paper} class="north" aria-hidden="true"/>
    <Northings camera={viewport.view} is_paper={viewport.is_paper} class="east" aria-hidden="true"/>
    <Legend controls={@controls} offers_romer={offers_romer} on.put={put(value)}/>
  </div>
}

view PlaceNames(land: Land, sheet: Sheet) {
  for place in land.place_names key place.name {
    <Placed point={terrain.point_of(place.spot, sheet)} aria-hidden="true">
      <span class="place-name is-{place.kind.name}">
        {place.name}
        if place.kind == :summit { <small>"{place.height}\u{a0}m"</small> }
      </span>
    </Placed>
  }
}
