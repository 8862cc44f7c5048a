// The ground that the hotel stands on: a grid of spots for rooms, with north at the top.

pub const columns = 7
pub const rows = 5

type Column = Int where 0 <= it < columns
type Row = Int where 0 <= it < rows

pub data Spot { column: Column, row: Row }

pub table Side | across: Int | down: Int {
  north        | 0           | -1
  east         | 1           | 0
  west         | -1          | 0
  south        | 0           | 1
}

pub type Wing = north | south | east | west | middle

// A roof or a wall, named by its center on a grid that's twice as fine as the spots'. So a wall has
// the same name from either of its sides.
pub data Slab { x: Int, y: Int }

pub fn spot_at(column: Int, row: Int) -> Spot? {
  Spot { column: try Column.of(column), row: try Row.of(row) }
}

// Returns the spots in reading order.
pub fn all_spots() -> List<Spot> {
  claim every spot: Spot { result.has(spot) }

  var spots = List<Spot>()
  for row in 0..rows {
    for column in 0..columns { spots.push(Spot { column, row }) }
  }

  spots
}

pub fn column_name(column: Int) -> Str { "ABCDEFG"[column..column + 1] }

Spot is Shown {
  fn text(self) -> Text { "{column_name(@column)}{@row + 1}" }
}

// Reads a name such as C2, in either case.
pub fn Spot.parse(word: Str) -> Spot? {
  [letter, digit] = word.bytes else return none
  spot_at(Int(letter.lower_ascii()) - Int('a'), Int(digit) - Int('1'))
}

pub fn Spot.beside(self, side: Side) -> Spot? { spot_at(@column + side.across, @row + side.down) }

pub fn Spot.wing(self) -> Wing {
  match (@column, @row) {
    (0..=1, _) => :west
    (5..=6, _) => :east
    (_, 0..=1) => :north
    (_, 3..=4) => :south
    else => :middle
  }
}

pub fn Spot.roof(self) -> Slab { Slab { x: 2 * @column + 1, y: 2 * @row + 1 } }

pub fn Spot.wall(self, side: Side) -> Slab {
  Slab { x: 2 * @column + 1 + side.across, y: 2 * @row + 1 + side.down }
}

// The safety rules go by these names, so a slip in them would be a slip in the rules too.
pub proof fn only_neighbors_share_a_slab(a: Spot, a_side: Side, b: Spot, b_side: Side) {
  claim (a.roof() == b.roof()) == (a == b)
  claim a.roof() != b.wall(b_side)
  claim (a.wall(a_side) == b.wall(b_side))
    == if a == b { a_side == b_side } else { a.beside(a_side) == b and b.beside(b_side) == a }
}

pub fn Spot.slabs(self) -> [Slab; 5] {
  [@roof(), @wall(:north), @wall(:east), @wall(:west), @wall(:south)]
}

// Reads a spot (C2), a block between two corners (C2-E3), a wing (south) or "all".
pub fn parse_area(word: Str) -> List<Spot>? {
  if word == "all" { return all_spots() }
  if Wing.from_name(word) is some(wing) { return all_spots().filter(spot => spot.wing() == wing) }
  (start, end) = word.cut('-')
  first = try Spot.parse(start)
  last = try Spot.parse(end else start)
  all_spots().filter(spot => {
    is_between(spot.column, first.column, last.column) and is_between(spot.row, first.row, last.row)
  })
}

fn is_between(n: Int, a: Int, b: Int) -> Bool { min(a, b) <= n <= max(a, b) }

pub fn names(spots: [Spot]) -> Text { spots.map(spot => "{spot}").join(" ") }
