// Where the heat goes in an hour. This only decides how much each piece gets, and ice.stet decides
// what melts. Conductances are in watts per degree, and resistances are for one square meter.
import ./building { Building, Material, Room }
import ./ice { Ice }
import ./plot { Side, Slab, Spot }
import ./safety
import ./timetable
import ./weather { Outdoors }

const slab_area = 11.0
const indoor_resistance = 0.13
const outdoor_resistance = 0.18
const kilojoules_per_watt_hour = 3.6

// The temperature of each room's air. Air holds so little heat that it settles within the hour.
pub type Air = Map<Spot, F64>

table conductivity(material: Material) -> F64 {
  :ice  => 2.2
  :snow => 0.3
}

table sunlight_absorbed(material: Material) -> F64 {
  :ice  => 0.25
  :snow => 0.12
}

// All that one thing touches, and the heat that it's given outright.
data Surroundings { conductance: F64 = 0.0, weighted_celsius: F64 = 0.0, watts: F64 = 0.0 }

fn Surroundings.touch(edit self, conductance: F64, celsius: F64) {
  @conductance += conductance
  @weighted_celsius += conductance * celsius
}

// Sunlight makes a surface act as if the air were warmer. But the surface can't rise above 0°C, so
// the heat beyond that goes straight in, however well the material insulates.
fn Surroundings.face_outdoors(edit self, material: Material, depth: F64, air: F64, sun: F64) {
  surface = air + sun * sunlight_absorbed(material) * outdoor_resistance
  @touch(slab_area / (outdoor_resistance + depth), min(surface, 0.0))
  @watts += slab_area / outdoor_resistance * max(surface, 0.0)
}

// Returns the heat that a piece takes up in an hour. A small piece reaches the temperature around
// it sooner than that, and mustn't overshoot.
fn Surroundings.kilojoules_into(self, piece: Ice) -> Int {
  if piece.kilograms == 0 { return 0 }
  around = @weighted_celsius / @conductance
  per_degree = @conductance * kilojoules_per_watt_hour
  total = min(per_degree, piece.heat_capacity()) * (min(around, 0.0) - piece.celsius())
    + per_degree * max(around, 0.0)
    + @watts * kilojoules_per_watt_hour
  total.to_int() else panic("every piece touches something")
}

// The resistance between a layer's face and its middle.
fn half_depth(material: Material, piece: Ice) -> F64 {
  meters = F64(piece.kilograms) / F64(material.kilograms_per_cm) / 100.0
  meters / 2.0 / conductivity(material)
}

fn indoor_conductance(ice: Ice) -> F64 {
  if ice.kilograms == 0 { 0.0 } else { slab_area / (indoor_resistance + half_depth(:ice, ice)) }
}

// As a slab thins, its joints open and let air through.
fn draft_conductance(cm: Int) -> F64 {
  120.0 * max(1.0 - F64(cm) / F64(building.new_slab_cm), 0.0).powi(2)
}

fn sunlight_passed(cm: Int) -> F64 { 0.2 * (F64(cm) / -30.0).exp() }

fn vent_conductance(room: Room, hour: Int) -> F64 {
  is_venting = match room.vent {
    :shut => false
    :night => timetable.is_night(hour)
    :open => true
  }

  if is_venting { 150.0 } else { 8.0 }
}

// A door that nobody can use stays shut.
fn door_conductance(site: Building, spot: Spot) -> F64 {
  if safety.usable_door(site, spot) is none { 0.0 } else { 60.0 }
}

fn lamp_watts(room: Room) -> F64 {
  if not room.is_open { return 0.0 }
  bright = match room.kind {
    :hall => 120.0
    :bedroom => 200.0
    :suite => 700.0
    :bar => 500.0
  }

  match room.lamps {
    :bright => bright
    :dim => bright / 4.0
  }
}

// What's on the far side of a room's roof or wall.
type Beyond = room(Spot) | outdoors(sun: F64)

fn faces(site: Building, spot: Spot, outdoors: Outdoors) -> List<(Slab, Beyond)> {
  var found: List<(Slab, Beyond)> = [(spot.roof(), :outdoors(outdoors.sunlight.on_roof()))]
  for side in Side.all {
    found.push(
      (
        spot.wall(side),
        match site.neighbor(spot, side) {
          some(other) => :room(other)
          none => :outdoors(outdoors.sunlight.on_wall(side))
        },
      )
    )
  }

  found
}

// Returns each room's air, given last hour's. `bodies` has the watts that guests give off.
pub fn settle_air(site: Building, before: Air, bodies: Map<Spot, F64>, outdoors: Outdoors) -> Air {
  var air = Air()
  for spot, room in site.rooms {
    var around = Surroundings { watts: lamp_watts(room) + (bodies.get(spot) else 0.0) }
    fresh_air = vent_conductance(room, outdoors.hour) + door_conductance(site, spot)
    around.touch(fresh_air, outdoors.celsius)
    for (slab, beyond) in faces(site, spot, outdoors) {
      ice = site.ice.piece(slab)
      cm = site.ice_cm(slab)
      around.touch(indoor_conductance(ice), ice.celsius())
      match beyond {
        :room(other) => around.touch(draft_conductance(cm), before.get(other) else ice.celsius())
        :outdoors(sun) => if site.snow_cm(slab) == 0 {
          around.touch(draft_conductance(cm), outdoors.celsius)
          around.watts += sun * slab_area * sunlight_passed(cm)
        }
      }
    }

    air[spot] = (around.weighted_celsius + around.watts) / around.conductance
  }

  air
}

// Warms or chills every wall, roof and snowbank, and the stores, for an hour.
pub fn pass_hour(edit site: Building, air: Air, outdoors: Outdoors) {
  var around_ice = Map<Slab, Surroundings>(), around_snow = Map<Slab, Surroundings>()
  for spot, celsius in air {
    for (slab, beyond) in faces(site, spot, outdoors) {
      ice = site.ice.piece(slab)
      snow = site.snow.piece(slab)
      edit around = around_ice.get_or_insert(slab, Surroundings {})
      around.touch(indoor_conductance(ice), celsius)
      :outdoors(sun) = beyond else continue
      if snow.kilograms == 0 {
        around.face_outdoors(:ice, half_depth(:ice, ice), outdoors.celsius, sun)
        continue
      }

      between = slab_area / (half_depth(:ice, ice) + half_depth(:snow, snow))
      around.touch(between, snow.celsius())
      edit bank = around_snow.get_or_insert(slab, Surroundings {})
      if ice.kilograms > 0 { bank.touch(between, ice.celsius()) }
      bank.face_outdoors(:snow, half_depth(:snow, snow), outdoors.celsius, sun)
    }
  }

  for slab, around in around_ice {
    site.warm(:ice, slab, around.kilojoules_into(site.ice.piece(slab)))
  }

  for slab, around in around_snow {
    site.warm(:snow, slab, around.kilojoules_into(site.snow.piece(slab)))
  }

  site.warm_stores(
    heat_into_store(site.ice.store, outdoors),
    heat_into_store(site.snow.store, outdoors),
  )
}

// A store is a heap in a shed, so it's out of the sun, and its surface goes by its size.
fn heat_into_store(store: Ice, outdoors: Outdoors) -> Int {
  var around = Surroundings {}
  around.touch(1.2 * F64(store.kilograms).pow(2.0 / 3.0), outdoors.celsius)
  around.kilojoules_into(store)
}
