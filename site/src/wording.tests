import ./rules/recall { gravity_of }

expect [999, 1000, 4667, 68_238].map(distance)
  == ["999\u{a0}m", "1.0\u{a0}km", "4.7\u{a0}km", "68.2\u{a0}km"]

expect distance(9970) == "9.9\u{a0}km"

fn metres_in(shown: Str) -> Size {
  (number, some(unit)) = shown.cut_text("\u{a0}") else panic("no unit")
  scale = if unit == "km" { 1000.0 } else { 1.0 }
  ((number.to_float() else panic("not a number")) * scale).round().to_int_clamped(0, 1_000_000)
}

test "the distance that's shown is near the true one, and earns the same retests" {
  for metres in 0..=20_000 {
    shown = metres_in(distance(metres))
    expect (shown - metres).abs() < 100 and gravity_of(shown) == gravity_of(metres)
  }
}

expect [10, 500, 4667, 8000, 68_238].map(walking_time)
  == ["1 minute", "8 minutes", "70 minutes", "2 hours", "17 hours"]

test "a direction is the nearest of eight" {
  (east, north, name) = each(
    (510, 900, "north"),
    (900, 800, "north-east"),
    (900, 450, "east"),
    (900, 200, "south-east"),
    (490, 100, "south"),
    (100, 200, "south-west"),
    (100, 550, "west"),
    (200, 900, "north-west"),
  )
  expect direction(Point { east: 500, north: 500 }, Point { east, north }) == name
}
