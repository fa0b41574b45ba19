// The island's eight coves, one for each point of the compass.

// The points go clockwise.
pub table Point | letters: Str {
  north         | "N"
  north_east    | "NE"
  east          | "E"
  south_east    | "SE"
  south         | "S"
  south_west    | "SW"
  west          | "W"
  north_west    | "NW"
}

// Returns the point this many steps clockwise, or anticlockwise if `steps` is negative.
pub fn Point.turned(self, steps: Int) -> Point {
  claim never panics
  claim Int(result) == (Int(self) + steps).floor_mod(8)

  Point.all[(Int(self) + steps.floor_mod(8)) % 8]
}

// A cove is known by the point that it looks out on.
pub type Cove = Point

pub table cove_name(cove: Cove) -> Str {
  :north      => "Lantern Cove"
  :north_east => "Gannet Gap"
  :east       => "Ferry Sands"
  :south_east => "Chapel Bay"
  :south      => "Bathing Strand"
  :south_west => "Wreckers' Bight"
  :west       => "Pine Haven"
  :north_west => "Druids' Landing"
}

// A wind is named for where it comes from, so it blows onto that cove and the one on each side.
pub fn faces(cove: Cove, wind: Point?) -> Bool {
  claim result == (wind is some(from) and (Int(cove) - Int(from)).abs() is 0 | 1 | 7)

  wind is some(from) and (cove == from or cove == from.turned(1) or cove == from.turned(-1))
}

expect Point.north.turned(-1) == :north_west
expect Point.west.turned(3) == :north_east
expect Point.all.filter(cove => faces(cove, :north)) == [:north, :north_east, :north_west]
expect not Point.all.any(cove => faces(cove, none))
