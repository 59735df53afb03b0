const lattice = Lattice.covering(1000, 50)

// A valley down the middle, which falls to the south.
fn valley(spot: Spot) -> F64 { (spot.x - 500.0).abs() - spot.y / 10.0 }

test "a stream runs down the floor of a valley and off the map" {
  drainage = drain(lattice.fill(node => valley(lattice.spot_of(node))))
  [stream] = drainage.streams(100) else panic("not one stream")
  expect stream.all(spot => spot.x == 500.0)
  expect stream[0].y < 500.0 and stream.last()?.y == 1100.0
  expect drainage.depth.values.all(depth => depth == 0.0)
}

test "a hollow fills to the height of its lowest way out" {
  pit = lattice.node_near(Spot { x: 500.0, y: 300.0 })
  heights =
    lattice.fill(node => valley(lattice.spot_of(node)) - (if node == pit { 20.0 } else { 0.0 }))
  depth = drain(heights).depth
  expect depth.at(pit) == 15.0 and depth.values.count(metres => metres > 0.0) == 1
}
