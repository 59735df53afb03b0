import ./land/field { Spot }
import ./land/land
import ./map/camera { Camera }
import ./map/map { MapFrame }
import ./rules/sheet { Sheet }

const first_sheet = Sheet { west: 3, south: 4 }

view Page() {
  var seed: u32 = 1
  live hills = land.invent(@seed, Spot { x: 2500.0, y: 2500.0 })

  <main class="dark drill">
    <MapFrame land={@hills} sheet={first_sheet} camera={Camera.over(first_sheet)}/>
    <button on.click={@seed += 100}>"Other hills"</button>
  </main>
}
