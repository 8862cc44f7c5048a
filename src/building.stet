// The rooms, and the ice and snow that they're made of.
import ./ice { Ice }
import ./plot { Side, Slab, Spot }
import ./refusal { refuse }
import ./stock { Stock, is_only_moved, slab_takes_up, store_takes_up }

pub const ice_harvest = 300_000  // kilograms
pub const snow_harvest = 60_000
pub const new_slab_cm = 45
pub const max_cm = 70

// Every wall and roof is 11 square meters, which gives these weights.
pub table Material | kilograms_per_cm: Int {
  ice              | 100
  snow             | 50
}

pub type Thickness = Int where 1 <= it <= max_cm

pub table Kind | has_beds: Bool {
  bedroom      | true
  suite        | true
  hall         | false
  bar          | false
}

pub type Vent = shut | night | open
pub type Lamps = dim | bright

pub data Room {
  kind: Kind,
  is_open: Bool = true,
  door: Side? = none,
  vent: Vent = :night,
  lamps: Lamps = :bright,
}

pub type Building {
  pub readonly rooms: Map<Spot, Room>,
  pub readonly ice: Stock,
  pub readonly snow: Stock,
}
  claim @ice.harvest == 300_000 and @snow.harvest == 60_000

  // A closed room's vent is shut, however the room came to close.
  claim every _, room in @rooms { room.is_open or room.vent == :shut }

  // A room that has closed stays closed, unless a new one is built in its place.
  claim every method except [build] { reopens_nothing(old self, self) }

  claim every method except [warm, warm_stores] { is_unheated(old self, self) }

pub spec fn reopens_nothing(before: Building, later: Building) -> Bool {
  every spot: Spot {
    if later.is_open(spot) { before.is_open(spot) }
  }
}

// None of the ice or the snow has melted, warmed or cooled.
pub spec fn is_unheated(before: Building, later: Building) -> Bool {
  is_only_moved(before.ice, later.ice) and is_only_moved(before.snow, later.snow)
}

pub fn Building.new() -> Building {
  Building { rooms: Map(), ice: Stock(Ice(ice_harvest, 12)), snow: Stock(Ice(snow_harvest, 12)) }
}

pub fn Building.is_open(self, spot: Spot) -> Bool {
  @rooms.get(spot) is some(room) and room.is_open
}

pub fn Building.open_spots(self) -> List<Spot> {
  claim every spot: Spot { result.has(spot) == @is_open(spot) }

  plot.all_spots().filter(spot => @is_open(spot))
}

pub fn Building.ice_cm(self, slab: Slab) -> Int {
  @ice.piece(slab).kilograms / Material.ice.kilograms_per_cm
}

pub fn Building.snow_cm(self, slab: Slab) -> Int {
  @snow.piece(slab).kilograms / Material.snow.kilograms_per_cm
}

pub fn Building.thinnest(self, spot: Spot) -> Slab {
  spot.slabs().min_by(slab => @ice.piece(slab).kilograms) else panic("a room has five slabs")
}

// Returns the spot of the room, open or closed, that shares this wall.
pub fn Building.neighbor(self, spot: Spot, side: Side) -> Spot? {
  other = try spot.beside(side)
  if @rooms.has(other) { other } else { none }
}

// Builds a room on bare ground. It shares the walls that its neighbors already have.
pub fn Building.build(edit self, spot: Spot, kind: Kind) {
  require not @rooms.has(spot)

  claim every other, room in old @rooms { @rooms.get(other) == room }

  slab_weight = new_slab_cm * Material.ice.kilograms_per_cm
  missing = spot.slabs().filter(slab => not @ice.built.has(slab))
  if missing.size * slab_weight > @ice.store.kilograms {
    refuse("There isn't enough ice in the store for {spot}.")
  }

  for slab in missing { @ice.lay(slab, slab_weight) }
  for slab in spot.slabs() { @snow.reclaim(slab) }
  @rooms[spot] = Room { kind }
}

// Changes an open room's use, door, vent or lamps, or closes it, which shuts its vent.
pub fn Building.refit(edit self, spot: Spot, change: fn(edit Room)) {
  var room = @rooms.get(spot) else refuse("There's no room at {spot}.")
  if not room.is_open { refuse("{spot} has closed for good.") }
  change(edit room)
  if not room.is_open { room.vent = :shut }
  @rooms[spot] = room
}

// Takes a room down, and puts its ice and snow back in store. Its neighbors keep their walls.
pub fn Building.quarry(edit self, spot: Spot) {
  for slab in @outer_slabs(spot) {
    @ice.reclaim(slab)
    @snow.reclaim(slab)
  }

  _ = @rooms.swap_remove(spot)
}

// Builds these rooms' walls and roofs up to a thickness, as far as the store allows.
pub fn Building.patch(edit self, spots: [Spot], cm: Thickness) {
  slabs = spots.flat_map(spot => copy spot.slabs()[..])
  top_up(edit @ice, slabs, cm, Material.ice.kilograms_per_cm)
}

// Packs snow on these rooms' roofs and outer walls up to a depth, as far as the heap allows.
pub fn Building.pack_snow(edit self, spots: [Spot], cm: Thickness) {
  slabs = spots.flat_map(spot => @outer_slabs(spot))
  top_up(edit @snow, slabs, cm, Material.snow.kilograms_per_cm)
}

pub fn Building.outer_slabs(self, spot: Spot) -> List<Slab> {
  walls = Side.all.filter(side => @neighbor(spot, side) is none).map(side => spot.wall(side))
  walls + [spot.roof()]
}

// Gives heat, in kilojoules, to a slab's ice or to the snow on it. Negative heat chills it.
pub fn Building.warm(edit self, material: Material, slab: Slab, kilojoules: Int) {
  claim match material {
    :ice => slab_takes_up(old @ice, @ice, slab, kilojoules) and identical(@snow, old @snow)
    :snow => slab_takes_up(old @snow, @snow, slab, kilojoules) and identical(@ice, old @ice)
  }

  match material {
    :ice => @ice.warm(slab, kilojoules)
    :snow => @snow.warm(slab, kilojoules)
  }
}

pub fn Building.warm_stores(edit self, ice_kilojoules: Int, snow_kilojoules: Int) {
  claim store_takes_up(old @ice, @ice, ice_kilojoules)
  claim store_takes_up(old @snow, @snow, snow_kilojoules)

  @ice.warm_store(ice_kilojoules)
  @snow.warm_store(snow_kilojoules)
}

// Goes up a centimeter at a time, so that a short supply goes to the thinnest slabs.
fn top_up(edit stock: Stock, slabs: [Slab], cm: Thickness, kilograms_per_cm: Int) {
  claim stock.harvest == old stock.harvest and is_only_moved(old stock, stock)

  for level in 1..=cm {
    for slab in slabs {
      wanted = level * kilograms_per_cm - stock.piece(slab).kilograms
      if wanted > 0 { stock.lay(slab, min(wanted, stock.store.kilograms)) }
    }
  }
}
