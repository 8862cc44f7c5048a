import ./fixtures { at, drawn, melt_to }

fn route_from(building: Building, name: Str) -> Text? {
  way_out(building, at(name)).map(route => plot.names(route))
}

expect route_from(drawn(["bhrE"]), "a1") == "A1 B1 C1 D1"
expect route_from(drawn(["WhbE"]), "c1") == "C1 D1"

test "no way out: no door, a bedroom in the way, a corner, a gap, or a door into a courtyard" {
  expect route_from(drawn(["bhh"]), "a1") is none
  expect route_from(drawn(["bbE"]), "a1") is none
  expect route_from(drawn(["b", " S"]), "a1") is none
  expect route_from(drawn(["b E"]), "a1") is none
  expect route_from(drawn(["bE h"]), "a1") is none
}

test "20 cm is safe, and a kilogram less isn't, in the room or on the way" {
  var building = drawn(["bhE"])
  slab = at(each("a1", "b1", "c1")).slabs()[each(0..5)]
  melt_to(edit building, slab, 2_000)
  expect route_from(building, "a1") == "A1 B1 C1"
  melt_to(edit building, slab, 1_999)
  expect route_from(building, "a1") is none
}

test "a closed hall is walked around" {
  var building = drawn(["bhE", "hhh"])
  building.refit(at("b1"), (edit room) => room.is_open = false)
  expect route_from(building, "a1") == "A1 A2 B2 C2 C1"
}

// The proof says that a route that's found is safe. This shows that one is found if there is one.
test "every 3 by 2 hotel agrees with a flood from its doors" {
  for number in 0..4_096 {
    letters = List.filled_by(6, i => " bhS"[(number >> (2 * i)) & 3..][..1])
    building = drawn([letters[..3].join(""), letters[3..].join("")])
    var leads_out = List.filled_by(6, i => letters[i] == "S" and (i >= 3 or letters[i + 3] == " "))
    for _ in 0..6 {
      for (a, b) in [(0, 1), (1, 2), (3, 4), (4, 5), (0, 3), (1, 4), (2, 5)] {
        for (from, to) in [(a, b), (b, a)] {
          if leads_out[to] and letters[to] != "b" and letters[from] != " " {
            leads_out[from] = true
          }
        }
      }
    }

    for i in 0..6 {
      expect (way_out(building, Spot { column: i % 3, row: i / 3 }) is not none) == leads_out[i]
    }
  }
}
