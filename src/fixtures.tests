// Helpers that the tests share.
import ./building { Building, Kind, Lamps, Vent }
import ./calendar { Week }
import ./guests { Party }
import ./hotel { Hotel }
import ./plot { Slab, Spot }
import ./season { Season }
import ./weather { Weather }

pub const thaw = Weather { celsius: 3, sky: :clear }

// A party for tests in which the name doesn't matter.
pub fn berg(kind: guests.Kind, number: Int = 1, offer: Int = 10_000) -> Party {
  Party { number, name: "Berg", kind, offer }
}

pub fn at(name: Str) -> Spot { Spot.parse(name) else panic("not a spot") }

// Builds from a drawing whose first letter is at A1: b is a bedroom, s a suite, h a hall and r a
// bar. N, E, S and W are halls with a door on that side.
pub fn drawn(lines: [Str]) -> Building {
  var building = Building()
  for row, line in lines {
    for column, letter in line.bytes {
      if letter == ' ' { continue }
      spot = plot.spot_at(column, row) else panic("off the plot")
      kind: Kind = match letter {
        'b' => :bedroom
        's' => :suite
        'r' => :bar
        else => :hall
      }

      building.build(spot, kind)
      building.refit(spot, (edit room) => {
        room.door = match letter {
          'N' => :north
          'E' => :east
          'S' => :south
          'W' => :west
          else => none
        }
      })
    }
  }

  building
}

// Builds one row of rooms, as `drawn` does, and sets A1's vent and lamps.
pub fn fitted(plan: Str, vent: Vent = :night, lamps: Lamps = :bright) -> Building {
  var site = drawn([plan])
  site.refit(at("a1"), (edit room) => {
    room.vent = vent
    room.lamps = lamps
  })

  site
}

// Melts a slab until this many kilograms of it are left.
pub fn melt_to(edit building: Building, slab: Slab, kilograms: Int) {
  piece = building.ice.piece(slab)
  building.warm(:ice, slab, 334 * (piece.kilograms - kilograms) - piece.heat)
}

// Returns a game in which this hotel has just opened, on the first day of that week.
pub fn opened(site: Building, week: Week = 1, seed: Int = 1) -> Season {
  var game = Season { seed, hotel: Hotel(site), week, today: calendar.first_day(week) }
  game.open()
  game
}
