const middle = Spot { x: 2500.0, y: 2500.0 }

test "a sheet has hills, streams and names" {
  land = invent(u32(each(0..6)), middle)
  expect land.contours.size >= 10 and not land.becks.is_empty() and not land.labels.is_empty()
  expect Set.of(land.labels.map(label => label.name)).size == land.labels.size
}

expect invent(7, middle) == invent(7, middle) and invent(7, middle) != invent(70, middle)

test "the casualty is never put in a tarn" {
  seed = u32(each(0..6))
  tarn = invent(seed, middle).labels.first_where(label => label.kind == :tarn) else return
  expect invent(seed, tarn.spot).labels.all(label => label.kind != :tarn or label.spot != tarn.spot)
}
