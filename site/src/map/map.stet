// The map: the land, the grid over it, and the numbers in its margins.
import ../land/land { Land }
import ../rules/sheet { Sheet }
import ./camera { Camera, frame }
import ./graticule
import ./placed { Placed }
import ./terrain { Terrain }

pub view MapFrame(land: Land, sheet: Sheet, camera: Camera) {
  <div class="map">
    <div class="window">
      <svg viewBox="0 0 {frame} {frame}" role="img" aria-label="Map">
        <Terrain land={land} sheet={sheet} camera={camera}/>
        for mesh in graticule.meshes(camera) {
          <path class="mesh every-{mesh.spacing}" d={mesh.path} opacity={mesh.opacity}/>
        }
      </svg>
      if camera.span < 8000.0 {
        <PlaceNames land={land} sheet={sheet} camera={camera}/>
      }
    </div>
    <Eastings camera={camera} class="south"/>
    <Northings camera={camera} class="west"/>
    <Eastings camera={camera} class="north" aria-hidden="true"/>
    <Northings camera={camera} class="east" aria-hidden="true"/>
  </div>
}

view PlaceNames(land: Land, sheet: Sheet, camera: Camera) {
  for label in land.labels key label.name {
    <Placed point={terrain.point_of(label.spot, sheet)} camera={camera} aria-hidden="true">
      <span class="place-name is-{label.kind.name}">
        {label.name}
        if label.kind == :summit { <small>"{label.height} m"</small> }
      </span>
    </Placed>
  }
}

view Eastings(camera: Camera, ...div) {
  <div class="margin eastings" ...>
    for numeral in graticule.numerals(camera.west(), camera.span) {
      <span style.left="{(numeral.along * 100.0).round_to(3)}%">
        {numeral.kilometre}<small>{numeral.tenth}</small>
      </span>
    }
  </div>
}

view Northings(camera: Camera, ...div) {
  <div class="margin northings" ...>
    for numeral in graticule.numerals(camera.south(), camera.span) {
      <span style.bottom="{(numeral.along * 100.0).round_to(3)}%">
        {numeral.kilometre}<small>{numeral.tenth}</small>
      </span>
    }
  </div>
}
