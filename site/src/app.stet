import ./land/field { Spot }
import ./land/land
import ./map/map { MapFrame }
import ./map/marks { Overlay, Pin, Square }
import ./map/viewport
import ./rules/grid { Point, Precision, Reference }
import ./rules/sheet { Sheet }

const first_sheet = Sheet { west: 3, south: 4 }

task unfold_the_map { viewport.unfold(first_sheet) }

view Page() {
  var pin: Point? = none
  live hills = land.invent(1, Spot { x: 2500.0, y: 2500.0 })

  <main class="dark drill">
    <MapFrame
      land={@hills}
      sheet={first_sheet}
      subject={@pin}
      pin_precision={Precision.six}
      on.pin={@pin = value}
    >
      if @pin is some(pin) {
        <Overlay><Square reference={Reference.to(pin, :six)} class="chosen"/></Overlay>
        <Pin point={pin}/>
      }
    </MapFrame>
    if @pin is some(pin) { <output>{Reference.to(pin, :six).text()}</output> }
  </main>
}
