// The numbers of the grid lines, along the sides of the map.
import ./camera { Camera }
import ./graticule

pub view Eastings(camera: Camera, is_paper: Bool, ...div) {
  <div class="margin eastings" ...>
    for numeral in graticule.numerals(camera.west(), camera.span, is_paper: is_paper) {
      <span style.left="{(numeral.along * 100.0).round_to(3)}%">
        {numeral.kilometre}<small>{numeral.fraction}</small>
      </span>
    }
  </div>
}

pub view Northings(camera: Camera, is_paper: Bool, ...div) {
  <div class="margin northings" ...>
    for numeral in graticule.numerals(camera.south(), camera.span, is_paper: is_paper) {
      <span style.bottom="{(numeral.along * 100.0).round_to(3)}%">
        {numeral.kilometre}<small>{numeral.fraction}</small>
      </span>
    }
  </div>
}
