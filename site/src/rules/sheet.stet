// The part of the ground that one map shows.
import ./grid { Metres, Point }

pub const sheet_kilometres = 5
pub const sheet_size: Int = sheet_kilometres * 1000

// The number of a sheet's first grid line. Its last is 99 at most.
pub type FirstLine = Int where 0 <= it <= 99 - sheet_kilometres

pub data Sheet { west: FirstLine, south: FirstLine }

pub fn Sheet.corner(self) -> Point { Point { east: @west * 1000, north: @south * 1000 } }

pub fn Sheet.holds(self, point: Point) -> Bool {
  0 <= point.east - @corner().east < sheet_size and 0 <= point.north - @corner().north < sheet_size
}

// The place on this sheet that's nearest to these distances.
pub fn Sheet.nearest(self, east: Int, north: Int) -> Point {
  claim @holds(result)
  claim every point: Point {
    if @holds(point) and point.east == east and point.north == north { result == point }
  }

  Point { east: within(east, @corner().east), north: within(north, @corner().north) }
}

fn within(metres: Int, edge: Metres) -> Int { metres.clamp(edge, edge + sheet_size - 1) }
