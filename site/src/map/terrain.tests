const mine = Sheet { west: 23, south: 45 }

test "the land is measured down from the sheet's north-west corner" {
  place = Point { east: 24_200, north: 49_500 }
  expect spot_of(place, mine) == Spot { x: 1200.0, y: 500.0 }
  expect point_of(Spot { x: 1200.0, y: 500.0 }, mine) == place
}
