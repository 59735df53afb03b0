// Traces the lines along which a field has one value, and writes lines as SVG paths.
import ./field { Field, Node, Spot }

const west = Node { column: -1, row: 0 }

// A path round all that's at or above this level. Fill it by the even-odd rule.
pub fn outline(field: Field, level: F64) -> Text { rings(field, level).map(ring_path).join("") }

// Every ring is closed, since what's outside the field counts as below the level.
fn rings(field: Field, level: F64) -> List<List<Spot>> {
  var found = List<List<Spot>>(), is_traced = List.filled(field.values.size, false)
  for index, value in field.values {
    if value < level or is_traced[index] { continue }
    node = field.lattice.node_at(index)
    if not is_inside(field, level, node.plus(west)) {
      found.push(trace_ring(field, level, node, edit is_traced))
    }
  }

  found
}

// Walks along the inside of a ring with one hand on it, which points `outward`. It marks each node
// that has the ring to its west, so that the same ring isn't started again from there.
fn trace_ring(field: Field, level: F64, start: Node, edit is_traced: List<Bool>) -> List<Spot> {
  var ring = List<Spot>(), node = start, outward = west
  loop {
    if outward == west { is_traced[field.lattice.index_of(node)] = true }
    ring.push(crossing(field, level, node, node.plus(outward)))

    forward = Node { column: -outward.row, row: outward.column }
    ahead = node.plus(forward)
    if not is_inside(field, level, ahead) {
      outward = forward
    } else if is_inside(field, level, ahead.plus(outward)) {
      node = ahead.plus(outward)
      outward = Node { column: -forward.column, row: -forward.row }
    } else {
      node = ahead
    }

    if node == start and outward == west { return ring }
  }
}

fn is_inside(field: Field, level: F64, node: Node) -> Bool {
  field.lattice.has(node) and field.at(node) >= level
}

fn crossing(field: Field, level: F64, inside: Node, outside: Node) -> Spot {
  from = field.lattice.spot_of(inside)
  if not field.lattice.has(outside) { return from }
  share = (field.at(inside) - level) / (field.at(inside) - field.at(outside))
  from.toward(field.lattice.spot_of(outside), share)
}

// The curves run between the middles of the sides, which keeps them smooth however far one zooms.
fn ring_path(ring: List<Spot>) -> Text {
  var path = "M{written(ring[ring.size - 1].toward(ring[0], 0.5))}"
  for i, spot in ring { path.add(curve(spot, ring[(i + 1) % ring.size])) }
  path + "Z"
}

pub fn line_path(line: [Spot]) -> Text {
  [first, .., last] = line else return ""
  var path = "M{written(first)}"
  for i in 1..line.size - 1 { path.add(curve(line[i], line[i + 1])) }
  path + "L{written(last)}"
}

fn curve(corner: Spot, next: Spot) -> Text {
  "Q{written(corner)} {written(corner.toward(next, 0.5))}"
}

fn written(spot: Spot) -> Text {
  "{(spot.x * 10.0).round() / 10.0} {(spot.y * 10.0).round() / 10.0}"
}
