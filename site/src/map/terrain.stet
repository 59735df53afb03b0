// Draws the land. Its paths are in metres from the sheet's north-west corner.
import ../land/field { Spot }
import ../land/land { Land, far_country }
import ../rules/grid { Point, ground_size }
import ../rules/sheet { Sheet, sheet_size }
import ./camera { Camera }

pub fn spot_of(point: Point, sheet: Sheet) -> Spot {
  corner = sheet.corner()
  Spot { x: F64(point.east - corner.east), y: F64(corner.north + sheet_size - point.north) }
}

pub fn point_of(spot: Spot, sheet: Sheet) -> Point {
  corner = sheet.corner()
  sheet.nearest(
    corner.east + spot.x.to_int_clamped(),
    corner.north + sheet_size - spot.y.to_int_clamped(),
  )
}

pub view Terrain(land: Land, sheet: Sheet, camera: Camera) {
  live left = camera.x_of(F64(sheet.corner().east))
  live top = camera.y_of(F64(sheet.corner().north + sheet_size))

  <g
    class="terrain"
    class.close={camera.span < 700.0}
    class.distant={camera.span > 12_000.0}
    transform="translate({@left} {@top}) scale({camera.scale()})"
  >
    <clipPath id="sheet-edge"><rect width={sheet_size} height={sheet_size}/></clipPath>
    <g clip-path="url(#sheet-edge)"><Features land={land}/></g>
    <rect class="neatline" width={sheet_size} height={sheet_size}/>
  </g>
}

pub view FarCountry(camera: Camera) {
  live contours = far_country()
  live top = camera.y_of(F64(ground_size))

  <g class="far-country" transform="translate({camera.x_of(0.0)} {@top}) scale({camera.scale()})">
    <clipPath id="ground-edge"><rect width={ground_size} height={ground_size}/></clipPath>
    <g clip-path="url(#ground-edge)">
      for contour in @contours { <path d={contour.path} fill={tint(contour.height)}/> }
    </g>
  </g>
}

view Features(land: Land) {
  for contour in land.contours if contour.height % 50 == 0 or contour == land.contours[0] {
    <path d={contour.path} fill={tint(contour.height)}/>
  }
  <path class="woods" d={land.woods}/>
  for i, shadow in land.shadows key i { <path class="shadow" d={shadow}/> }
  for contour in land.contours {
    <path class="contour" class.index={contour.height % 100 == 0} d={contour.path}/>
  }
  <path class="beck" d={land.becks}/>
  <path class="beck river" d={land.rivers}/>
  <path class="tarn" d={land.tarns}/>
}

// Green in the valleys, through straw and tan, to bare rock on the tops.
table tint(height: Int) -> Literal {
  ..=199    => "#cfe3b4"
  200..=249 => "#d6e7b9"
  250..=299 => "#deeabf"
  300..=349 => "#e7edc5"
  350..=399 => "#f0f0cb"
  400..=449 => "#f5efca"
  450..=499 => "#f6eac2"
  500..=549 => "#f4e2b7"
  550..=599 => "#f1daad"
  600..=649 => "#edd1a5"
  650..=699 => "#e9caa3"
  700..=749 => "#e8cbae"
  750..=799 => "#ecd8c5"
  else      => "#f4ebe1"
}
