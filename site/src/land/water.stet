// Works out where rain would run and where it would lie.
import ./field { Field, Lattice, Node, Spot, eight_steps }

// `depth` is how far each node would be under water if every hollow filled to its brim.
pub type Drainage {
  lattice: Lattice,
  downstream: List<Int?>,
  catchment: List<Int>,
  pub depth: Field,
}

// Floods the land from its edges, lowest ground first. Each node drains to the one that reached it.
pub fn drain(heights: Field) -> Drainage {
  lattice = heights.lattice
  var downstream = List<Int?>.filled(lattice.size(), none), surface = copy heights.values
  var is_reached = List.filled_by(lattice.size(), index => is_on_edge(lattice, index))
  var shore = Heap<Int>(), order = List<Int>()
  for index in 0..lattice.size() {
    if is_reached[index] { shore.push(index, (a, b) => is_lower(heights, a, b)) }
  }

  while shore.pop((a, b) => is_lower(heights, a, b)) is some(index) {
    order.push(index)
    for step in eight_steps {
      node = lattice.node_at(index).plus(step)
      if not lattice.has(node) or is_reached[lattice.index_of(node)] { continue }
      next = lattice.index_of(node)
      is_reached[next] = true
      downstream[next] = index
      surface[next] = max(surface[next], surface[index])
      shore.push(next, (a, b) => is_lower(heights, a, b))
    }
  }

  depth = lattice.fill(node => surface[lattice.index_of(node)] - heights.at(node))
  Drainage { lattice, catchment: catchments(downstream, order), downstream, depth }
}

fn is_lower(heights: Field, a: Int, b: Int) -> Bool { heights.values[a] < heights.values[b] }

fn is_on_edge(lattice: Lattice, index: Int) -> Bool {
  Node { column, row } = lattice.node_at(index)
  min(column, row) == 0 or max(column, row) == lattice.side - 1
}

// How many nodes drain through each one. In `order`, a node comes after the one that it drains to.
fn catchments(downstream: [Int?], order: [Int]) -> List<Int> {
  var counts = List.filled(downstream.size, 1)
  for index in order.reversed() {
    if downstream[index] is some(below) { counts[below] += counts[index] }
  }

  counts
}

// How much water passes each node, from 0 for none to 1 for a river.
pub fn Drainage.flow(self) -> Field {
  @lattice.fill(node => min(F64(@catchment[@lattice.index_of(node)]) / 900.0, 1.0).sqrt())
}

// The watercourses that drain at least so many nodes, in stretches from one meeting to the next.
pub fn Drainage.streams(self, least_catchment: Int) -> List<List<Spot>> {
  var feeders = List.filled(@catchment.size, 0)
  for index, below in @downstream {
    if @catchment[index] >= least_catchment { feeders[below else continue] += 1 }
  }

  var found = List<List<Spot>>()
  for index, catchment in @catchment {
    if catchment >= least_catchment and feeders[index] != 1 { found.push(@stretch(index, feeders)) }
  }

  found.filter(stream => stream.size > 1)
}

fn Drainage.stretch(self, source: Int, feeders: [Int]) -> List<Spot> {
  var course: List<Spot> = [@spot_at(source)], index = source
  while @downstream[index] is some(below) {
    course.push(@spot_at(below))
    if feeders[below] > 1 { break }
    index = below
  }

  course
}

fn Drainage.spot_at(self, index: Int) -> Spot { @lattice.spot_of(@lattice.node_at(index)) }
