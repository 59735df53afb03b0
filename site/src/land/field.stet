// A square lattice of numbers, such as heights. Rows run from north to south, as on a screen.

pub data Node { column: Int, row: Int }

pub fn Node.plus(self, step: Node) -> Node {
  Node { column: @column + step.column, row: @row + step.row }
}

pub const eight_steps: List<Node> = [
  Node { column: 1, row: 0 }, Node { column: 1, row: 1 }, Node { column: 0, row: 1 },
  Node { column: -1, row: 1 }, Node { column: -1, row: 0 }, Node { column: -1, row: -1 },
  Node { column: 0, row: -1 }, Node { column: 1, row: -1 },
]

// A position on a drawing, in metres to the right of its top left corner and below it.
pub data Spot { x: F64, y: F64 }

pub fn Spot.toward(self, other: Spot, share: F64) -> Spot {
  Spot { x: @x + (other.x - @x) * share, y: @y + (other.y - @y) * share }
}

pub fn Spot.distance_to(self, other: Spot) -> F64 { (other.x - @x).hypot(other.y - @y) }

// The lattice overhangs its drawing by this many nodes, so that its edges are out of sight.
const overhang = 2

pub data Lattice { side: Size, spacing: F64 }

pub fn Lattice.covering(metres: Size, spacing: Size) -> Lattice {
  Lattice { side: metres / spacing + 1 + 2 * overhang, spacing: F64(spacing) }
}

pub fn Lattice.size(self) -> Int { @side * @side }

pub fn Lattice.has(self, node: Node) -> Bool { 0 <= node.column < @side and 0 <= node.row < @side }

pub fn Lattice.index_of(self, node: Node) -> Int { node.row * @side + node.column }

pub fn Lattice.node_at(self, index: Int) -> Node {
  Node { column: index % @side, row: index / @side }
}

pub fn Lattice.spot_of(self, node: Node) -> Spot {
  Spot { x: F64(node.column - overhang) * @spacing, y: F64(node.row - overhang) * @spacing }
}

pub fn Lattice.node_near(self, spot: Spot) -> Node {
  Node { column: @line_near(spot.x), row: @line_near(spot.y) }
}

fn Lattice.line_near(self, metres: F64) -> Int {
  (metres / @spacing + F64(overhang)).round().to_int_clamped(0, @side - 1)
}

pub data Field { lattice: Lattice, values: List<F64> }

pub fn Lattice.fill(self, value_at: fn(Node) -> F64) -> Field {
  Field { lattice: self, values: List.filled_by(@size(), index => value_at(@node_at(index))) }
}

// Beyond its edge, a field goes on as it was at the edge.
pub fn Field.at(self, node: Node) -> F64 {
  last = @lattice.side - 1
  @values[node.row.clamp(0, last) * @lattice.side + node.column.clamp(0, last)]
}

pub fn Field.blurred(self) -> Field {
  @lattice.fill(node => (2.0 * @at(node) + eight_steps.sum(step => @at(node.plus(step)))) / 10.0)
}

// How much the field rises for each metre to the right, and for each metre down.
pub fn Field.slope_at(self, node: Node) -> (F64, F64) {
  Node { column, row } = node
  run = 2.0 * @lattice.spacing
  across = @at(Node { column: column + 1, row }) - @at(Node { column: column - 1, row })
  down = @at(Node { column, row: row + 1 }) - @at(Node { column, row: row - 1 })
  (across / run, down / run)
}
