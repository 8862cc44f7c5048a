// Helpers that the tests share.
import ./building { Building, Kind }
import ./plot { Slab, Spot }

pub fn at(name: Str) -> Spot { Spot.parse(name) else panic("not a spot") }

// Builds from a drawing whose first letter is at A1: b is a bedroom, s a suite, h a hall and r a
// bar. N, E, S and W are halls with a door on that side.
pub fn drawn(lines: [Str]) -> Building {
  var building = Building()
  for row, line in lines {
    for column, letter in line.bytes {
      if letter == ' ' { continue }
      spot = plot.spot_at(column, row) else panic("off the plot")
      kind: Kind = match letter {
        'b' => :bedroom
        's' => :suite
        'r' => :bar
        else => :hall
      }

      building.build(spot, kind)
      building.refit(spot, (edit room) => {
        room.door = match letter {
          'N' => :north
          'E' => :east
          'S' => :south
          'W' => :west
          else => none
        }
      })
    }
  }

  building
}

// Melts a slab until this many kilograms of it are left.
pub fn melt_to(edit building: Building, slab: Slab, kilograms: Int) {
  piece = building.ice.piece(slab)
  building.warm(:ice, slab, 334 * (piece.kilograms - kilograms) - piece.heat)
}
