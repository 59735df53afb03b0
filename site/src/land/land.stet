// Invents the hills on a sheet. What comes out is ready to draw: SVG paths, and names.
import extra/perlin { Noise }
import ../rules/grid { ground_size }
import ../rules/sheet { sheet_size }
import ./contours { line_path, outline }
import ./field { Field, Lattice, Node, Spot }
import ./names { Kind, Namer }
import ./water { Drainage, drain }

const contour_interval = 25

const lattice = Lattice.covering(sheet_size, 50)

// A hollow has to be this deep to hold a tarn, in metres.
const tarn_depth = 14.0

pub data Contour { key height: Int, path: Text }
pub data PlaceName { kind: Kind, spot: Spot, name: Text, height: Int }

pub data Land {
  contours: List<Contour>,
  // Each of these is darker ground within the one before.
  shadows: List<Text>,
  woods: Text,
  becks: Text,
  rivers: Text,
  tarns: Text,
  place_names: List<PlaceName>,
}

// Hills in which `dry_spot` isn't under water. The same seed always gives the same ones.
pub fn invent(seed: u32, dry_spot: Spot) -> Land {
  var attempt = u64(seed)
  loop {
    rough = raise_hills(attempt)
    drainage = drain(rough)
    is_dry = drainage.depth.at(lattice.node_near(dry_spot)) == 0.0
    is_mostly_land = drainage.depth.values.count(depth => depth > tarn_depth) < lattice.size() / 12
    if is_dry and is_mostly_land { return survey(rough, drainage, attempt) }
    attempt += 1
  }
}

// The rough shape of all the ground, for when a slip sends the team right off the sheet.
pub fn far_country() -> List<Contour> {
  coarse = Lattice.covering(ground_size, 1250)
  ranges = Noise { grid_spacing: 42_000.0, seed: 3, octaves: 5 }
  heights = coarse.fill(node => {
    Spot { x, y } = coarse.spot_of(node)
    430.0 + 520.0 * ranges.sample(x, y)
  })

  contours_of(heights, 100)
}

// Broad swells, with dales cut through them. The tussocks are too small to see, but they nudge
// neighbouring streams together.
fn raise_hills(seed: u64) -> Field {
  swells = Noise { grid_spacing: 7000.0, seed: seed * 8 }
  dales = Noise { grid_spacing: 5200.0, seed: seed * 8 + 1 }
  knolls = Noise { grid_spacing: 1700.0, seed: seed * 8 + 2, octaves: 4, gain: 0.4 }
  tussocks = Noise { grid_spacing: 170.0, seed: seed * 8 + 3 }
  lattice.fill(node => {
    Spot { x, y } = lattice.spot_of(node)
    above_dale = dales.sample(x, y).hypot(0.08)
    260.0
      + 150.0 * swells.sample(x, y)
      + 520.0 * above_dale
      + (45.0 + 120.0 * above_dale) * knolls.sample(x, y)
      + 5.0 * tussocks.sample(x, y)
  })
}

fn survey(rough: Field, drainage: Drainage, seed: u64) -> Land {
  gullies = drainage.flow().blurred()
  heights = lattice.fill(node => rough.at(node) - 40.0 * gullies.at(node)).blurred()
  darkness = lattice.fill(node => darkness_at(heights, node)).blurred()
  trees = plant_trees(heights, seed)
  Land {
    contours: contours_of(heights, contour_interval),
    shadows: [0.0, 0.08, 0.16, 0.24, 0.32, 0.42].map(level => outline(darkness, level)),
    woods: outline(trees, 0.0),
    becks: streams_path(drainage.streams(70)),
    rivers: streams_path(drainage.streams(600)),
    tarns: outline(drainage.depth, tarn_depth),
    place_names: name_features(heights, drainage.depth, trees, seed),
  }
}

fn streams_path(streams: [List<Spot>]) -> Text {
  streams.map(stream => line_path(stream.map(meander))).join("")
}

// Water is routed from node to node, which would look ruled if it were drawn that way.
fn meander(spot: Spot) -> Spot {
  bends = Noise { grid_spacing: 330.0, octaves: 2 }
  Spot {
    x: spot.x + 34.0 * bends.sample(spot.x, spot.y),
    y: spot.y + 34.0 * bends.sample(spot.y, -spot.x),
  }
}

fn contours_of(heights: Field, interval: Int) -> List<Contour> {
  lowest = (heights.values.min() else 0.0).to_int_clamped(0, 10_000) / interval
  highest = (heights.values.max() else 0.0).to_int_clamped(0, 10_000) / interval
  List.filled_by(highest - lowest + 1, i => {
    height = (lowest + i) * interval
    Contour { height, path: outline(heights, F64(height)) }
  })
}

// The light comes from the north-west, as it does on most maps.
fn darkness_at(heights: Field, node: Node) -> F64 {
  (across, down) = heights.slope_at(node)
  -(across + down) * 0.7
}

// Trees grow where this is above zero, which is in patches of the low ground.
fn plant_trees(heights: Field, seed: u64) -> Field {
  patches = Noise { grid_spacing: 1500.0, seed: seed * 8 + 4, octaves: 3 }
  lattice.fill(node => {
    Spot { x, y } = lattice.spot_of(node)
    patches.sample(x, y) - 0.25 - max(heights.at(node) - 380.0, 0.0) / 220.0
  })
}

fn name_features(heights: Field, depth: Field, trees: Field, seed: u64) -> List<PlaceName> {
  dry_trees = lattice.fill(node => trees.at(node) - depth.at(node))

  // A tarn may have several deep places, so only the deepest of all gets a name.
  features = peaks(depth, tarn_depth + 8.0, most: 1).map(node => (Kind.tarn, node))
    + peaks(heights, 480.0, most: 12).map(node => (Kind.summit, node))
    + peaks(dry_trees, 0.25, most: 3).map(node => (Kind.wood, node))

  var named = List<PlaceName>(), namer = Namer(seed)
  for (kind, node) in features {
    spot = lattice.spot_of(node)
    if not is_clear(spot, named) { continue }
    height = heights.at(node).round().to_int_clamped()
    named.push(PlaceName { kind, spot, name: namer.name(kind), height })
  }

  named
}

// The highest few nodes that are above `least` and above all their neighbours.
fn peaks(values: Field, least: F64, most: Size = 1) -> List<Node> {
  var found = List<Node>()
  for index, value in values.values {
    node = lattice.node_at(index)
    if value > least and field.eight_steps.all(step => values.at(node.plus(step)) < value) {
      found.push(node)
    }
  }

  found.sort_with((a, b) => values.at(a) > values.at(b))
  found.truncate(most)
  found
}

// Whether a name here would be away from the sheet's edges, and from the other names.
fn is_clear(spot: Spot, named: [PlaceName]) -> Bool {
  far_edge = F64(sheet_size) - 450.0
  450.0 < spot.x < far_edge
    and 300.0 < spot.y < far_edge + 150.0
    and named.all(other => other.spot.distance_to(spot) > 950.0)
}
