// Finds room for labels on a square map. All of this is in pixels, from the map's top left corner.
import ../rules/slips { Slip }

// How much further each try pushes the labels, on a map that's too crowded for them as they are.
const nudge = 10

// An outcome's labels, and the lesson's two.
pub type Name = casualty | team | slip(Slip) | east | north

pub data Extent { width: Int = 0, height: Int = 0 }

pub data Box { left: Int, top: Int, extent: Extent }

pub type Boxes = Map<Name, Box>

// Puts each label near where it's wanted, and off the marks and the other labels.
pub fn arrange(wanted: Boxes, side: Int, marks: [Box]) -> Boxes {
  claim are_clear(result, wanted, marks)

  // A label is whole and on the map, unless there's no room for it beside those that are.
  claim every name, wish in wanted {
    (result.get(name) is some(box) and is_whole(box, side))
      or not has_room(wish.extent, side, marks, result)
  }

  // Then a slip's is left out, since the outcome's words say as much. No other ever is.
  claim every name, box in result { name is not :slip(_) or is_whole(box, side) }
  claim every name, _ in wanted { name is :slip(_) or result.has(name) }

  var boxes = fit(wanted, side, marks)
  for name, wish in wanted {
    invariant are_clear(boxes, wanted, marks)
    invariant every done, _ in wanted { _rest.has(done) or done is :slip(_) or boxes.has(done) }

    if name is :slip(_) or boxes.has(name) { continue }
    boxes[name] = wish.slid_past(taken_by(marks, boxes))
  }

  boxes
}

pub spec fn overlap(a: Box, b: Box) -> Bool {
  a.left - b.extent.width < b.left < a.left + a.extent.width
    and a.top - b.extent.height < b.top < a.top + a.extent.height
}

spec fn is_whole(box: Box, side: Int) -> Bool {
  0 <= box.left <= side - box.extent.width and 0 <= box.top <= side - box.extent.height
}

spec fn is_free(box: Box, side: Int, taken: [Box]) -> Bool {
  is_whole(box, side) and every other in taken { not overlap(box, other) }
}

// Whether each is a label that was wanted, at its full size, and overlaps no mark or other label.
spec fn are_clear(boxes: Boxes, wanted: Boxes, marks: [Box]) -> Bool {
  every name, box in boxes {
    wanted.get(name)?.extent == box.extent
      and (every mark in marks { not overlap(box, mark) })
      and every other_name, other in boxes { other_name == name or not overlap(box, other) }
  }
}

spec fn has_room(extent: Extent, side: Int, marks: [Box], boxes: Boxes) -> Bool {
  any box: Box {
    box.extent == extent
      and is_free(box, side, marks)
      and every _, other in boxes { not is_whole(other, side) or not overlap(box, other) }
  }
}

// Whether each label is on the map, or else is left out for want of room.
spec fn are_fitted(boxes: Boxes, wanted: Boxes, side: Int, marks: [Box]) -> Bool {
  are_clear(boxes, wanted, marks)
    and (every _, box in boxes { is_whole(box, side) })
    and every name, wish in wanted {
      boxes.has(name) or not has_room(wish.extent, side, marks, boxes)
    }
}

// The gaps between the first few labels may each be too small for the last. So if one is left out,
// they're all pushed up the map or down it, a little further each time, until they fit.
fn fit(wanted: Boxes, side: Int, marks: [Box]) -> Boxes {
  claim are_fitted(result, wanted, side, marks)

  as_wanted = in_turn(wanted, side, marks)
  if wanted.all((name, _) => as_wanted.has(name)) { return as_wanted }

  for distance in 0..=side by nudge {
    for way in [-1, 1] {
      boxes = in_turn(pushed(wanted, way, distance), side, marks)
      if wanted.all((name, _) => boxes.has(name)) { return boxes }
    }
  }

  as_wanted
}

// `way` is 1 for down, and -1 for up. The label that leads that way takes the first turn.
fn pushed(wanted: Boxes, way: Int, distance: Int) -> Boxes {
  claim every name, box in result { wanted.get(name)?.extent == box.extent }

  var boxes = Boxes()
  for name in wanted.keys().sorted_by(it => -way * (wanted[it].top + wanted[it].bottom())) {
    boxes[name] = Box { ..wanted[name], top: wanted[name].top + way * distance }
  }

  boxes
}

// Gives each label the nearest room that the earlier ones have left, if there's any.
fn in_turn(wanted: Boxes, side: Int, marks: [Box]) -> Boxes {
  claim are_fitted(result, wanted, side, marks)

  var boxes = Boxes()
  for name, wish in wanted {
    invariant are_clear(boxes, wanted, marks)
    invariant every kept, box in boxes { is_whole(box, side) and not _rest.has(kept) }
    invariant every done, tried in wanted {
      _rest.has(done) or boxes.has(done) or not has_room(tried.extent, side, marks, boxes)
    }

    boxes[name] = wish.nearest_room(side, taken_by(marks, boxes)) else continue
  }

  boxes
}

fn taken_by(marks: [Box], boxes: Boxes) -> List<Box> {
  claim every mark in marks { result.has(mark) }
  claim every _, box in boxes { result.has(box) }
  claim every box in result {
    marks.has(box) or any _, other in boxes { other == box }
  }

  marks.list() + boxes.values()
}

// The nearest place to this one that's on the map and clear of all that's taken.
fn Box.nearest_room(self, side: Int, taken: [Box]) -> Box? {
  claim if result is some(box) { box.extent == @extent and is_free(box, side, taken) }
  claim if result is none {
    every box: Box { box.extent != @extent or not is_free(box, side, taken) }
  }

  // Along each axis, a box either stays put, or stops as it touches the map's edge or another box.
  lefts = [@left, 0, side - @extent.width].list()
    + taken.map(other => other.right())
    + taken.map(other => other.left - @extent.width)
  tops = [@top, 0, side - @extent.height].list()
    + taken.map(other => other.bottom())
    + taken.map(other => other.top - @extent.height)
  free = free_among(lefts, tops, @extent, side, taken)

  // If there's room anywhere, there's still room once it's slid left and up to the last stops.
  prove every box: Box {
    if box.extent == @extent and is_free(box, side, taken) {
      free.has(Box { ..box, left: last_stop(lefts, box.left), top: last_stop(tops, box.top) })
    }
  }

  free.min_by(box => (box.left - @left).abs() + (box.top - @top).abs())
}

spec fn last_stop(stops: [Int], limit: Int) -> Int {
  claim if stops.has(0) and limit >= 0 { stops.has(result) and 0 <= result <= limit }
  claim every stop in stops { stop > limit or stop <= result }

  stops.filter(stop => stop <= limit).max() else 0
}

fn free_among(lefts: [Int], tops: [Int], extent: Extent, side: Int, taken: [Box]) -> List<Box> {
  claim every box: Box {
    result.has(box)
      == (lefts.has(box.left)
        and tops.has(box.top)
        and box.extent == extent
        and is_free(box, side, taken))
  }

  lefts
    .flat_map(left => tops.map(top => Box { left, top, extent }))
    .filter(box => box.fits(side, taken))
}

fn Box.fits(self, side: Int, taken: [Box]) -> Bool {
  claim result == is_free(self, side, taken)

  @is_on_map(side) and not taken.any(other => @meets(other))
}

// The first place straight down from this one that's clear of all that's taken.
fn Box.slid_past(self, taken: [Box]) -> Box {
  claim result.extent == @extent and every other in taken { not overlap(result, other) }

  var box = self
  loop {
    blocker = taken.first_where(other => box.meets(other)) else return box
    box.top = blocker.bottom()
  }
}

fn Box.right(self) -> Int { @left + @extent.width }

pub fn Box.bottom(self) -> Int { @top + @extent.height }

fn Box.meets(self, other: Box) -> Bool {
  @left < other.right()
    and other.left < @right()
    and @top < other.bottom()
    and other.top < @bottom()
}

pub fn Box.is_on_map(self, side: Int) -> Bool {
  0 <= @left and @right() <= side and 0 <= @top and @bottom() <= side
}
