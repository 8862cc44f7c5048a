// The inspector's rules: which rooms are safe, and how a guest gets out of one.
import ./building { Building }
import ./plot { Side, Spot }

pub const safe_cm = 20

// The room is open, and its roof and all four walls have at least 20 cm (two tonnes) of ice.
pub spec fn is_sound(building: Building, spot: Spot) -> Bool {
  building.rooms.get(spot) is some(room)
    and room.is_open
    and building.ice.piece(spot.roof()).kilograms >= 2_000
    and every side: Side { building.ice.piece(spot.wall(side)).kilograms >= 2_000 }
}

// The route goes from room to adjoining room. They're all sound, and none is someone else's
// bedroom.
spec fn is_safe_walk(building: Building, start: Spot, route: [Spot]) -> Bool {
  route.size > 0
    and route[0] == start
    and (every spot in route { is_sound(building, spot) })
    and every i in 1..route.size {
      adjoins(route[i - 1], route[i])
        and building.rooms.get(route[i]) is some(room)
        and room.kind is :hall | :bar
    }
}

spec fn adjoins(a: Spot, b: Spot) -> Bool {
  (a.column - b.column).abs() + (a.row - b.row).abs() == 1
}

// Nothing stands between this side of the room and the edge of the plot.
spec fn faces_open_ground(building: Building, spot: Spot, side: Side) -> Bool {
  every other, _ in building.rooms {
    match side {
      :north => other.column != spot.column or other.row >= spot.row
      :south => other.column != spot.column or other.row <= spot.row
      :west => other.row != spot.row or other.column >= spot.column
      :east => other.row != spot.row or other.column <= spot.column
    }
  }
}

// A safe walk from the room to a door that leads off the plot.
pub spec fn is_way_out(building: Building, start: Spot, route: [Spot]) -> Bool {
  is_safe_walk(building, start, route)
    and building.rooms.get(route[route.size - 1]) is some(last)
    and last.door is some(side)
    and faces_open_ground(building, route[route.size - 1], side)
}

pub spec fn has_way_out(building: Building, start: Spot) -> Bool {
  opaque
  any route: List<Spot> { is_way_out(building, start, route) }
}

pub fn is_safe(building: Building, spot: Spot) -> Bool {
  claim result == is_sound(building, spot)

  building.is_open(spot) and spot.slabs().all(slab => building.ice_cm(slab) >= safe_cm)
}

pub fn is_clear(building: Building, spot: Spot, side: Side) -> Bool {
  claim result == faces_open_ground(building, spot, side)

  not building.rooms.any((other, _) => {
    across = other.column - spot.column
    down = other.row - spot.row
    across.sign() == side.across and down.sign() == side.down
  })
}

// Returns the side of a room's door, unless the door is blocked or the room has closed.
pub fn usable_door(building: Building, spot: Spot) -> Side? {
  side = try building.rooms.get(spot)?.door
  if building.is_open(spot) and is_clear(building, spot, side) { side } else { none }
}

// Returns a shortest way out, beginning with the room itself. An unsafe room has none.
pub fn way_out(building: Building, start: Spot) -> List<Spot>? {
  claim if result is some(route) { is_way_out(building, start, route) }
  claim if result is none { not has_way_out(building, start) }

  if not is_safe(building, start) { return none }
  var routes: List<List<Spot>> = [[start]], seen = Set.of([start]), next = 0
  spec var ends: List<Spot> = [start]
  while next < routes.size {
    invariant every route in routes { is_safe_walk(building, start, route) }
    invariant ends.size == routes.size and next <= ends.size
    invariant every i, route in routes { route[route.size - 1] == ends[i] }
    invariant seen.has(start) and every spot in seen { ends.has(spot) }
    invariant every i in 0..next { leads_nowhere_new(building, seen, ends[i]) }

    route = routes[next]
    here = route[route.size - 1]
    if building.rooms.get(here)?.door is some(side) and is_clear(building, here, side) {
      return route
    }

    spec seen_before = seen
    for tried, side in Side.all {
      invariant every spot in seen_before { seen.has(spot) }
      invariant every i in 0..tried {
        if here.beside(Side.all[i]) is some(other) and is_passable(building, other) {
          seen.has(other)
        }
      }

      there = here.beside(side) else continue
      room = building.rooms.get(there) else continue
      if room.kind.has_beds or not is_safe(building, there) or seen.has(there) { continue }
      seen.add(there)
      routes.push(route + [there])
      spec ends = ends + [there]
    }

    prove leads_nowhere_new(building, seen, here) by {
      prove every other: Spot {
        if adjoins(here, other) {
          any i in 0..4 { here.beside(Side.all[i]) == other }
        }
      }
    }

    next += 1
  }

  prove every route: List<Spot> { not is_way_out(building, start, route) } by {
    no_way_out_of(building, seen, start, route)
  }

  none
}

// The room has no door to leave by, and every sound hall or bar beside it has been seen.
spec fn leads_nowhere_new(building: Building, seen: Set<Spot>, spot: Spot) -> Bool {
  not (building.rooms.get(spot)?.door is some(side) and faces_open_ground(building, spot, side))
    and every other: Spot {
      if adjoins(spot, other) and is_passable(building, other) { seen.has(other) }
    }
}

spec fn is_passable(building: Building, spot: Spot) -> Bool {
  is_sound(building, spot) and building.rooms.get(spot) is some(room) and room.kind is :hall | :bar
}

// A safe walk stays among the rooms that were seen, so it never comes to a door.
proof fn no_way_out_of(building: Building, seen: Set<Spot>, start: Spot, route: [Spot]) {
  require seen.has(start), every spot in seen { leads_nowhere_new(building, seen, spot) }

  claim not is_way_out(building, start, route)

  if is_safe_walk(building, start, route) {
    prove every i in 0..route.size { seen.has(route[i]) }
  }
}
