// The space around a spot, which straight and diagonal lines cut into eight sectors.

// The directions are numbered clockwise from 0, which is to the right. Each sector has the number
// of the direction at which it starts.
pub type Direction = Int where 0 <= it < 8

pub const steps: [(Int, Int); 8] = [
  (1, 0),
  (1, 1),
  (0, 1),
  (-1, 1),
  (-1, 0),
  (-1, -1),
  (0, -1),
  (1, -1),
]

pub fn turned(direction: Direction, eighths: Int) -> Direction {
  (direction + eighths).floor_mod(8)
}

// A set of sectors, with a bit for each.
pub data Sectors { bits: u8 }

// An unbroken run of sectors that has none on either side.
pub data Angle { start: Direction, width: Int }

pub fn Angle.is_convex(self) -> Bool { @width < 4 }

pub fn Sectors.has(self, sector: Direction) -> Bool { ((@bits >> sector) & 1) == 1 }
pub fn Sectors.with_all(self, other: Sectors) -> Sectors { Sectors { bits: @bits | other.bits } }
pub fn Sectors.without(self, other: Sectors) -> Sectors { Sectors { bits: @bits & ~other.bits } }

// A spot isn't a corner of a region if it's outside it, inside it or on a straight edge.
pub fn Sectors.is_corner(self) -> Bool {
  @bits is not 0x00 | 0xff | 0x0f | 0x1e | 0x3c | 0x78 | 0xf0 | 0xe1 | 0xc3 | 0x87
}

// Returns the angle that starts in this direction, if one does.
pub fn Sectors.angle_from(self, start: Direction) -> Angle? {
  if not @has(start) or @has(turned(start, -1)) { return none }
  var width = 1
  while @has(turned(start, width)) { width += 1 }
  Angle { start, width }
}

// There's more than one angle where a region touches itself at a point.
pub fn Sectors.angles(self) -> List<Angle> {
  var angles = List<Angle>()
  for start in 0..8 {
    if @angle_from(start) is some(angle) { angles.push(angle) }
  }

  angles
}

test "a corner is anything but nothing, everything or a straight edge" {
  sectors = Sectors { bits: u8(each(0..256)) }
  widths = sectors.angles().map(angle => angle.width)
  expect sectors.is_corner() == not (widths.is_empty() or widths == [4])
}

expect Sectors { bits: 0b1000_1001 }.angles()
  == [Angle { start: 3, width: 1 }, Angle { start: 7, width: 2 }]
