// Invents the hills on a sheet. What comes out is ready to draw: SVG paths, and labels.
import extra/perlin { Noise }
import ../rules/sheet { sheet_size }
import ./contours { line_path, outline }
import ./field { Field, Lattice, Node, Spot }
import ./names { Kind, Namer }
import ./water { Drainage, drain }

pub const contour_interval = 25

const lattice = Lattice.covering(sheet_size, 50)

// A hollow has to be this deep to hold a tarn, in metres.
const tarn_depth = 14.0

pub data Contour { key height: Int, path: Text }
pub data Label { kind: Kind, spot: Spot, name: Text, height: Int }

pub data Land {
  contours: List<Contour>,
  // Each of these is darker ground within the one before.
  shadows: List<Text>,
  woods: Text,
  becks: Text,
  rivers: Text,
  tarns: Text,
  labels: List<Label>,
}

// Hills in which `dry_spot` isn't under water. The same seed always gives the same ones.
pub fn invent(seed: u32, dry_spot: Spot) -> Land {
  var attempt = u64(seed)
  loop {
    rough = raise_hills(attempt)
    drainage = drain(rough)
    if drainage.depth.at(lattice.node_near(dry_spot)) == 0.0 {
      return survey(rough, drainage, attempt)
    }

    attempt += 1
  }
}

// Broad swells, with sharper ridges laid over them.
fn raise_hills(seed: u64) -> Field {
  swells = Noise { grid_spacing: 4200.0, seed: seed * 4, octaves: 2 }
  ridges = Noise { grid_spacing: 3000.0, seed: seed * 4 + 1 }
  knolls = Noise { grid_spacing: 1000.0, seed: seed * 4 + 2, octaves: 3, gain: 0.42 }
  lattice.fill(node => {
    Spot { x, y } = lattice.spot_of(node)
    swell = swells.sample(x, y)
    ridge = 1.0 - ridges.sample(x, y).hypot(0.1)
    360.0 + 250.0 * swell + (190.0 + 120.0 * swell) * ridge + 42.0 * knolls.sample(x, y)
  })
}

fn survey(rough: Field, drainage: Drainage, seed: u64) -> Land {
  gullies = drainage.flow().blurred()
  heights = lattice.fill(node => rough.at(node) - 34.0 * gullies.at(node))
  darkness = lattice.fill(node => darkness_at(heights, node)).blurred()
  trees = plant_trees(heights, seed)
  Land {
    contours: contours_of(heights, contour_interval),
    shadows: [0.0, 0.08, 0.16, 0.24, 0.32, 0.42].map(level => outline(darkness, level)),
    woods: outline(trees, 0.0),
    becks: drainage.streams(60).map(stream => line_path(stream)).join(""),
    rivers: drainage.streams(600).map(stream => line_path(stream)).join(""),
    tarns: outline(drainage.depth, tarn_depth),
    labels: label_features(heights, drainage.depth, trees, seed),
  }
}

pub fn contours_of(heights: Field, interval: Int) -> List<Contour> {
  lowest = (heights.values.min() else 0.0).to_int_clamped(0, 10_000) / interval
  highest = (heights.values.max() else 0.0).to_int_clamped(0, 10_000) / interval
  List.filled_by(highest - lowest + 1, i => {
    height = (lowest + i) * interval
    Contour { height, path: outline(heights, F64(height)) }
  })
}

// The light comes from the north-west, as it does on most maps.
fn darkness_at(heights: Field, node: Node) -> F64 {
  (across, down) = heights.slope_at(node)
  -(across + down) * 0.7
}

// Trees grow where this is above zero, which is in patches of the low ground.
fn plant_trees(heights: Field, seed: u64) -> Field {
  patches = Noise { grid_spacing: 1500.0, seed: seed * 4 + 3, octaves: 3 }
  lattice.fill(node => {
    Spot { x, y } = lattice.spot_of(node)
    patches.sample(x, y) - 0.25 - max(heights.at(node) - 380.0, 0.0) / 220.0
  })
}

fn label_features(heights: Field, depth: Field, trees: Field, seed: u64) -> List<Label> {
  dry_trees = lattice.fill(node => trees.at(node) - depth.at(node))
  features = peaks(depth, tarn_depth + 8.0).map(node => (Kind.tarn, node))
    + peaks(heights, 420.0).map(node => (Kind.summit, node))
    + peaks(dry_trees, 0.25).map(node => (Kind.wood, node))

  var labels = List<Label>(), namer = Namer(seed)
  for (kind, node) in features {
    spot = lattice.spot_of(node)
    if not has_room(spot, labels) { continue }
    height = heights.at(node).round().to_int_clamped()
    labels.push(Label { kind, spot, name: namer.name(kind), height })
  }

  labels
}

// The nodes that are above `least` and above all their neighbours, highest first.
fn peaks(values: Field, least: F64) -> List<Node> {
  var found = List<Node>()
  for index, value in values.values {
    node = lattice.node_at(index)
    if value > least and field.eight_steps.all(step => values.at(node.plus(step)) < value) {
      found.push(node)
    }
  }

  found.sort_with((a, b) => values.at(a) > values.at(b))
  found
}

fn has_room(spot: Spot, labels: [Label]) -> Bool {
  far_edge = F64(sheet_size) - 450.0
  450.0 < spot.x < far_edge
    and 300.0 < spot.y < far_edge + 150.0
    and labels.all(label => label.spot.distance_to(spot) > 950.0)
}
