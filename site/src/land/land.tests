const middle = Spot { x: 2500.0, y: 2500.0 }

test "a sheet has hills, streams and names" {
  land = invent(u32(each(0..6)), middle)
  expect land.contours.size >= 10 and not land.becks.is_empty() and not land.place_names.is_empty()
  expect Set.of(land.place_names.map(place => place.name)).size == land.place_names.size
}

expect invent(7, middle) == invent(7, middle) and invent(7, middle) != invent(70, middle)

test "the casualty is never put in a tarn" {
  seed = u32(each(0..6))
  tarn = invent(seed, middle).place_names.first_where(place => place.kind == :tarn) else return
  expect invent(seed, tarn.spot).place_names
    .all(place => place.kind != :tarn or place.spot != tarn.spot)
}
