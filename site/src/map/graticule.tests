fn margin(start: F64, span: F64) -> List<Text> {
  numerals(start, span).map(it => "{it.kilometre}{it.fraction} at {it.along.to_fixed(2)}")
}

expect margin(7500.0, 2500.0) == ["08 at 0.20", "09 at 0.60", "10 at 1.00"]
expect margin(850.0, 250.0) == ["009 at 0.20", "010 at 0.60", "011 at 1.00"]
expect margin(990.0, 100.0) == ["0100 at 0.10", "0105 at 0.60"]

test "nothing is numbered beyond the ground" {
  expect numerals(-6000.0, 112_000.0).map(it => it.kilometre).join(" ")
    == "00 10 20 30 40 50 60 70 80 90 00"
}

test "there are always two numbered lines in sight" (start: u16, span: u16) {
  expect numerals(F64(start), 50.0 + F64(span)).size >= 2
}

test "finer lines appear as the camera closes in" {
  (span, finest) = each((100_000.0, 10_000), (5000.0, 1000), (2000.0, 100), (300.0, 10))
  expect meshes(Camera { east: 50_000.0, north: 50_000.0, span })[0].spacing == finest
  expect finest_spacing(span) == finest
}

test "a line is drawn where its distance is" {
  camera = Camera { east: 23_100.0, north: 45_200.0, span: 1000.0 }
  expect mesh_path(camera, 1000) == "M400.0 0V1000M0 700.0H1000"
}

test "paper has kilometre lines and numbers alone, at any zoom" (start: u16, span: u8) {
  camera = Camera { east: 5000.0 + F64(start), north: 59_500.0, span: 1200.0 + 15.0 * F64(span) }
  expect meshes(camera, is_paper: true).map(mesh => mesh.spacing) == [1000, 10_000]
  expect finest_spacing(camera.span, is_paper: true) == 1000
  numbers = numerals(camera.west(), camera.span, is_paper: true)
  expect not numbers.is_empty() and numbers.all(it => it.metres % 1000 == 0 and it.fraction == "")
}

test "a line at the edge of the view is numbered, in spite of a rounding error" {
  expect numerals(4000.000000001, 1300.0, is_paper: true).map(it => it.kilometre) == ["04", "05"]
  expect numerals(3699.999999999, 1300.0, is_paper: true).map(it => it.kilometre) == ["04", "05"]
}
