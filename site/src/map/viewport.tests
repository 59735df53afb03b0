test "wherever a reading is on its sheet, the romer opens in sight and off the casualty's tenths" {
  sheet = Sheet { west: 4, south: 59 }
  for along in 200..4800 {
    casualty = Point { east: 4000 + along, north: 59_000 + along }
    square = Reference.to(casualty, :four).middle()
    opening = Camera.centred_on(square, paper_span).within(Camera.over(sheet))
    (east, north) = opening.off_middle()
    expect opening.shows(sheet.nearest(east, north))
    expect east / 100 != casualty.east / 100 and north / 100 != casualty.north / 100
  }
}
