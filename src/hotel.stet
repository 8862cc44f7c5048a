// The building with its guests in it. Nothing can change the building without an inspection.
import ./building { Building }
import ./guests { Party }
import ./plot { Spot }
import ./refusal { refuse }
import ./safety

pub data Stay { party: Party, way_out: List<Spot> }

pub type Hotel { pub readonly building: Building, pub readonly stays: Map<Spot, Stay> }
  // Every guest is in a safe bedroom or suite, with a safe way out.
  claim every spot, stay in @stays {
    safety.is_sound(@building, spot)
      and safety.is_way_out(@building, spot, stay.way_out)
      and @building.rooms.get(spot) is some(room)
      and room.kind is :bedroom | :suite
  }

  // No party has two rooms.
  claim every a, first in @stays {
    every b, second in @stays { a == b or first.party.number != second.party.number }
  }

pub fn Hotel.new(take building: Building) -> Hotel { Hotel { building, stays: Map() } }

// The room is a safe bedroom or suite, with a safe way out.
pub spec fn is_fit_to_let(building: Building, spot: Spot) -> Bool {
  building.rooms.get(spot) is some(room)
    and room.kind is :bedroom | :suite
    and safety.has_way_out(building, spot)
}

pub spec fn Hotel.is_free(self, spot: Spot) -> Bool {
  is_fit_to_let(@building, spot) and not @stays.has(spot)
}

// Returns the way out of a room that guests may sleep in, or none if they may not.
pub fn bedroom_way_out(building: Building, spot: Spot) -> List<Spot>? {
  claim (result is not none) == is_fit_to_let(building, spot)

  room = try building.rooms.get(spot)
  if room.kind.has_beds { safety.way_out(building, spot) } else { none }
}

pub fn Hotel.free_rooms(self) -> List<Spot> {
  claim every spot: Spot { result.has(spot) == @is_free(spot) }

  plot.all_spots().filter(spot => {
    not @stays.has(spot) and bedroom_way_out(@building, spot) is not none
  })
}

// Counts the rooms that are fit to let, booked or not.
pub fn Hotel.rooms_to_let(self) -> Size {
  plot.all_spots().count(spot => bedroom_way_out(@building, spot) is not none)
}

pub fn Hotel.sturdiest_free_room(self) -> Spot? {
  claim if result is some(spot) {
    @is_free(spot)
  } else {
    every spot: Spot { not @is_free(spot) }
  }

  @free_rooms().max_by(spot => @building.ice_cm(@building.thinnest(spot)))
}

pub fn Hotel.room_of(self, number: Int) -> Spot? {
  claim if result is some(spot) {
    @stays.get(spot) is some(stay) and stay.party.number == number
  } else {
    every _, stay in @stays { stay.party.number != number }
  }

  for spot, stay in @stays {
    if stay.party.number == number { return spot }
  }

  none
}

// Gives a party a room. If they had another one, they move.
pub fn Hotel.check_in(edit self, party: Party, spot: Spot) {
  claim if succeeds { @stays.get(spot)?.party == party } else { identical(self, old self) }

  // A party can have any room that's fit to let, unless another party has it.
  claim succeeds
    == ((old self).is_free(spot) or (old @stays).get(spot)?.party.number == party.number)

  // Nobody else loses their room.
  claim every other, stay in old @stays {
    stay.party.number == party.number or @stays.get(other) == stay
  }

  room = @building.rooms.get(spot) else refuse("There's no room at {spot}.")
  if not room.kind.has_beds { refuse("{spot} has no beds.") }
  if not room.is_open { refuse("{spot} has closed for good.") }
  if @stays.get(spot) is some(stay) and stay.party.number != party.number {
    refuse("{spot} is already let to {stay.party.name}.")
  }

  way_out = safety.way_out(@building, spot)
    else refuse("{spot} has no safe way out, so nobody may sleep there.")

  if @room_of(party.number) is some(previous) { @check_out(previous) }
  @stays[spot] = Stay { party, way_out }
}

pub fn Hotel.check_out(edit self, spot: Spot) { _ = @stays.swap_remove(spot) }

pub fn Hotel.check_out_everyone(edit self) { @stays.clear() }

// Changes the building, and then inspects every room that's let. Returns the parties who had to
// leave theirs, with the rooms that they left.
pub fn Hotel.alter<E>(edit self, change: fn(edit Building) fails E) -> List<(Spot, Party)> {
  claim if fails { identical(self, old self) }

  // A party keeps its room if that's still fit to let, and is reported if it isn't.
  claim if succeeds {
    every spot, stay in old @stays {
      if is_fit_to_let(@building, spot) {
        @stays.get(spot)?.party == stay.party
      } else {
        result.has((spot, stay.party))
      }
    }
  }

  // Nobody else has a room, and nobody else is reported.
  claim every spot, stay in @stays { (old @stays).get(spot)?.party == stay.party }
  claim if succeeds {
    every (spot, party) in result {
      (old @stays).get(spot)?.party == party and not @stays.has(spot)
    }
  }

  var altered = copy @building
  change(edit altered)

  var stays = Map<Spot, Stay>(), displaced = List<(Spot, Party)>()
  for spot, stay in @stays {
    invariant every kept, still in stays {
      @stays.get(kept)?.party == still.party and not _rest.has(kept)
    }

    invariant every (left, party) in displaced {
      @stays.get(left)?.party == party and not _rest.has(left) and not stays.has(left)
    }

    invariant every room, had in @stays {
      _rest.has(room)
        or if is_fit_to_let(altered, room) {
          stays.has(room)
        } else {
          displaced.has((room, had.party))
        }
    }

    if bedroom_way_out(altered, spot) is some(way_out) {
      stays[spot] = Stay { party: stay.party, way_out }
    } else {
      displaced.push((spot, stay.party))
    }
  }

  self = Hotel { building: altered, stays }
  displaced
}
