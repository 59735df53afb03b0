import ./field { Lattice, eight_steps }

const lattice = Lattice.covering(1000, 50)
const middle = Spot { x: 500.0, y: 500.0 }

fn from_middle(node: Node) -> F64 { lattice.spot_of(node).distance_to(middle) }

test "a cone's contour is one circle" {
  [ring] = rings(lattice.fill(node => 500.0 - from_middle(node)), 210.0) else panic("not one ring")
  expect ring.size > 30 and ring.all(spot => spot.distance_to(middle).is_near(290.0, 2.0))
}

test "a crater has a ring outside it and a ring inside" {
  crater = lattice.fill(node => -(from_middle(node) - 300.0).abs())
  radii = rings(crater, -90.0).map(ring => (ring[0].distance_to(middle) / 10.0).round())
  expect radii == [39.0, 21.0]
}

expect outline(lattice.fill(_ => 1.0), 2.0) == ""
expect rings(lattice.fill(_ => 1.0), 0.0).size == 1

test "each boundary between a high node and a low one is crossed once" (is_high: [Bool; 25]) {
  small = Lattice.covering(0, 50)
  field = small.fill(node => if is_high[small.index_of(node)] { 1.0 } else { 0.0 })
  var boundaries = 0
  for index in 0..25 {
    for step in [0, 2, 4, 6] {
      neighbour = small.node_at(index).plus(eight_steps[step])
      if is_high[index] and not is_inside(field, 0.5, neighbour) { boundaries += 1 }
    }
  }

  expect rings(field, 0.5).sum(ring => ring.size) == boundaries
}
