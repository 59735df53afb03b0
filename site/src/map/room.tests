fn box(left: Int, top: Int, width: Int, height: Int) -> Box {
  Box { left, top, extent: Extent { width, height } }
}

// A label that has room stays where it is, and any other moves as little as it can.
expect box(30, 40, 20, 10).nearest_room(100, [box(0, 0, 30, 100)]) == box(30, 40, 20, 10)
expect box(-5, 95, 20, 10).nearest_room(100, []) == box(0, 90, 20, 10)
expect box(30, 40, 20, 10).nearest_room(100, [box(20, 47, 40, 20)]) == box(30, 37, 20, 10)

test "labels are pushed together to make room for the last" {
  var wanted = Boxes()
  wanted[:casualty] = box(0, 25, 80, 20)
  wanted[:team] = box(0, 60, 80, 20)
  wanted[:slip(:dropped_zeros)] = box(0, 40, 80, 40)
  expect in_turn(wanted, 100, []).size == 2
  expect arrange(wanted, 100, []).count((_, it) => it.is_on_map(100)) == 3
}

test "on a map with no room, only a slip's label is left out" {
  var wanted = Boxes()
  for name in [Name.casualty, :team, :slip(:dropped_zeros)] { wanted[name] = box(0, 0, 120, 20) }
  expect arrange(wanted, 100, []).values() == [box(0, 0, 120, 20), box(0, 20, 120, 20)]
}
