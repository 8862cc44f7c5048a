import random { Rng }
import ./fixtures { at, drawn, melt_to }

fn route_from(building: Building, name: Str) -> Text? {
  way_out(building, at(name)).map(route => plot.names(route))
}

expect route_from(drawn(["bhrE"]), "a1") == "A1 B1 C1 D1"
expect route_from(drawn(["WhbE"]), "c1") == "C1 D1"

test "no way out: no door, a bedroom in the way, a corner, a gap, or a door into a courtyard" {
  expect route_from(drawn(["bhh"]), "a1") is none
  expect route_from(drawn(["bbE"]), "a1") is none
  expect route_from(drawn(["b", " S"]), "a1") is none
  expect route_from(drawn(["b E"]), "a1") is none
  expect route_from(drawn(["bE h"]), "a1") is none
}

test "20 cm is safe, and a kilogram less isn't, in the room or on the way" {
  var building = drawn(["bhE"])
  slab = at(each("a1", "b1", "c1")).slabs()[each(0..5)]
  melt_to(edit building, slab, 2_000)
  expect route_from(building, "a1") == "A1 B1 C1"
  melt_to(edit building, slab, 1_999)
  expect route_from(building, "a1") is none
}

test "a closed hall is walked around" {
  var building = drawn(["bhE", "hhh"])
  building.refit(at("b1"), (edit room) => room.is_open = false)
  expect route_from(building, "a1") == "A1 A2 B2 C2 C1"
}

// The proofs take their idea of a way out from `is_way_out`. These floods don't use it.
test "every 3 by 2 hotel agrees with a flood from its doors" {
  for number in 0..4_096 {
    letters = List.filled_by(6, i => " bhS"[(number >> (2 * i)) & 3..][..1])
    building = drawn([letters[..3].join(""), letters[3..].join("")])
    var leads_out = List.filled_by(6, i => letters[i] == "S" and (i >= 3 or letters[i + 3] == " "))
    for _ in 0..6 {
      for (a, b) in [(0, 1), (1, 2), (3, 4), (4, 5), (0, 3), (1, 4), (2, 5)] {
        for (from, to) in [(a, b), (b, a)] {
          if leads_out[to] and letters[to] != "b" and letters[from] != " " {
            leads_out[from] = true
          }
        }
      }
    }

    for i in 0..6 {
      expect (way_out(building, Spot { column: i % 3, row: i / 3 }) is not none) == leads_out[i]
    }
  }
}

// A sketch of the whole plot, in the letters of `drawn`. It knows nothing of slabs.
data Sketch {
  lines: List<List<u8>>,
  unsafe: Set<(Int, Int)> = Set(),  // closed, or with a thin roof or wall
}

const steps: [(u8, Int, Int); 4] = [('N', 0, -1), ('E', 1, 0), ('W', -1, 0), ('S', 0, 1)]

fn Sketch.letter(self, x: Int, y: Int) -> u8 {
  if 0 <= x < 7 and 0 <= y < 5 { @lines[y][x] } else { ' ' }
}

// Returns how many rooms lie on the shortest way out of each room that has one.
fn Sketch.flood(self) -> Map<(Int, Int), Int> {
  var distances = Map<(Int, Int), Int>()
  for distance in 1..=16 {
    for y in 0..5 {
      for x in 0..7 {
        if @letter(x, y) == ' ' or @unsafe.has((x, y)) or distances.has((x, y)) { continue }
        leads_out = steps.any(((door, dx, dy)) => {
          is_exit = @letter(x, y) == door
            and every n in 1..7 { @letter(x + n * dx, y + n * dy) == ' ' }
          is_exit
            or (@letter(x + dx, y + dy) is not 'b' | 's'
              and distances.get((x + dx, y + dy)) == distance - 1)
        })

        if leads_out { distances[(x, y)] = distance }
      }
    }
  }

  distances
}

// Wanders over the plot, leaving up to 16 rooms. The harvest is enough, since each adjoins another.
fn wander(edit rng: Rng) -> Sketch {
  var lines = List.filled(5, List.filled(7, u8(' '))), x = rng.below(7), y = rng.below(5), rooms = 0
  while rooms < 16 {
    if lines[y][x] == ' ' { rooms += 1 }
    lines[y][x] = "hhhhhhhhrrrrrbsNEWS"[rng.below(19)]
    (_, dx, dy) = steps[rng.below(4)]
    x = (x + dx).clamp(0, 6)
    y = (y + dy).clamp(0, 4)
  }

  Sketch { lines }
}

test "hotels with bars, closed rooms, thin walls and doors on any side agree with a flood" {
  var rng = random.new(1), longest = 0, trapped = 0
  for _ in 0..1_000 {
    var sketch = wander(edit rng)
    lines = sketch.lines.map(line => "{line.utf8_lossy()}")
    var building = drawn(lines.map(line => line[..]))
    for spot in building.rooms.keys() {
      (x, y) = (Int(spot.column), Int(spot.row))
      (door, dx, dy) = steps[rng.below(4)]
      wall = spot.wall(Side.all["NEWS".find(door) else panic("it's a side")])
      match rng.below(30) {
        0 => {
          building.refit(spot, (edit room) => room.is_open = false)
          sketch.unsafe.add((x, y))
        }
        1 => {
          melt_to(edit building, spot.roof(), 1_999)
          sketch.unsafe.add((x, y))
        }
        2 => {
          melt_to(edit building, wall, 1_999)
          sketch.unsafe.extend([(x, y), (x + dx, y + dy)])
        }
        3 => melt_to(edit building, spot.roof(), 2_000)
        4 => {
          building.quarry(spot)
          sketch.lines[y][x] = ' '
        }
        5..=19 => if sketch.letter(x, y) is 'N' | 'E' | 'W' | 'S' {
          building.refit(spot, (edit room) => room.kind = :bar)
        }
        else => {}
      }
    }

    distances = sketch.flood()
    for spot in plot.all_spots() {
      distance = distances.get((spot.column, spot.row))
      expect way_out(building, spot)?.size == distance
      longest = max(longest, distance else 0)
      if distance is none and is_safe(building, spot) { trapped += 1 }
    }
  }

  expect longest >= 12 and trapped > 1_000  // The hotels weren't all easy.
}
