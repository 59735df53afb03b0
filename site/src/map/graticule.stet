// Which grid lines are worth drawing from where the camera is, and the numbers that go on them.
import ../rules/grid { ground_size }
import ./camera { Camera, frame }

// Lines of one spacing. They fade in as there comes to be room for them.
pub data Mesh { key spacing: Int, path: Text, opacity: F64 }

// `along` is the share of the way across the frame, or up it. `fraction` is the figures that follow
// the kilometre, which are shown when close in.
pub data Numeral { key metres: Int, along: F64, kilometre: Text, fraction: Text }

pub fn meshes(camera: Camera, is_paper: Bool = false) -> List<Mesh> {
  // Paper has kilometre lines alone, however near the camera is.
  claim if is_paper {
    every mesh in result { mesh.spacing % 1000 == 0 }
  }

  var found = List<Mesh>()
  for spacing in [10, 50, 100, 500, 1000, 10_000] {
    if spacing < least_spacing(is_paper) { continue }

    // Every fifth line is there to help with counting, so it comes and goes with the finer ones.
    finest = if spacing is 50 | 500 { spacing / 5 } else { spacing }
    opacity = opacity_of(finest, camera.span)
    if opacity > 0.0 {
      found.push(Mesh { spacing, path: mesh_path(camera, spacing), opacity })
    }
  }

  found
}

// The spacing of the finest lines that can be made out.
pub fn finest_spacing(span: F64, is_paper: Bool = false) -> Int {
  clear = [10, 100, 1000].first_where(spacing => opacity_of(spacing, span) >= 0.5) else 10_000
  max(clear, least_spacing(is_paper))
}

fn least_spacing(is_paper: Bool) -> Int {
  if is_paper { 1000 } else { 10 }
}

// Lines are clear while 35 of them cross the frame, and gone once it would take 45.
fn opacity_of(spacing: Int, span: F64) -> F64 {
  ((45.0 - span / F64(spacing)) / 10.0).clamp(0.0, 1.0)
}

fn mesh_path(camera: Camera, spacing: Int) -> Text {
  // The lines stop where the ground does.
  (left, right) = (in_frame(camera.x_of(0.0)), in_frame(camera.x_of(F64(ground_size))))
  (top, bottom) = (in_frame(camera.y_of(F64(ground_size))), in_frame(camera.y_of(0.0)))
  var path = ""
  for east in lines_from(camera.west(), camera.span, spacing) {
    path.add("M{camera.x_of(F64(east)).to_fixed(1)} {top}V{bottom}")
  }

  for north in lines_from(camera.south(), camera.span, spacing) {
    path.add("M{left} {camera.y_of(F64(north)).to_fixed(1)}H{right}")
  }

  path
}

fn in_frame(position: F64) -> F64 { position.clamp(0.0, frame).round() }

// The numbers for a margin that begins `start` metres along the ground.
pub fn numerals(start: F64, span: F64, is_paper: Bool = false) -> List<Numeral> {
  claim if is_paper {
    every numeral in result { numeral.metres % 1000 == 0 }
  }

  spacing = max(numeral_spacing(span.to_int_clamped()), least_spacing(is_paper))
  places = if spacing < 100 { 2 } else if spacing < 1000 { 1 } else { 0 }
  lines_from(start, span, spacing).map(metres => Numeral {
    metres,
    along: (F64(metres) - start) / span,
    kilometre: (metres / 1000 % 100).zero_pad(2),
    fraction: (metres % 1000).zero_pad(3)[..places],
  })
}

// On the training grid, at least two lines are numbered, so that it's plain which way the numbers
// run.
table numeral_spacing(span: Int) -> Int {
  ..=89           => 10
  90..=199        => 50
  200..=1050      => 100
  1051..=1999     => 500
  2000..=12_000   => 1000
  12_001..=45_000 => 5000
  else            => 10_000
}

fn lines_from(start: F64, span: F64, spacing: Int) -> List<Int> {
  // A line at the sheet's edge mustn't be lost to a rounding error in the camera.
  slack = 0.001
  first = ((start - slack) / F64(spacing)).ceil().to_int_clamped(0, ground_size)
  last = ((start + span + slack) / F64(spacing)).floor().to_int_clamped(-1, ground_size / spacing)
  List.filled_by(max(last - first + 1, 0), i => (first + i) * spacing)
}
