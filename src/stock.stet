// The account of one material, ice or snow. All of it is built, in store or has turned to water.
import ./ice { Ice, keeps_its_temperature }
import ./plot { Slab }

pub type Stock {
  pub readonly harvest: Size,
  pub readonly built: Map<Slab, Ice>,
  pub readonly store: Ice,
  pub readonly water: Size,
}
  claim @built.values().sum(piece => piece.kilograms) + @store.kilograms + @water == @harvest
  claim every method { @harvest == old @harvest }

  // Heat is the only thing that makes water, and ice keeps its cold when it's moved.
  claim every method except [warm, warm_store] { is_only_moved(old self, self) }

// Material may have changed places, but none has melted, warmed or cooled.
pub spec fn is_only_moved(before: Stock, later: Stock) -> Bool {
  later.water == before.water and total_heat(later) == total_heat(before)
}

spec fn total_heat(stock: Stock) -> Int {
  opaque
  stock.built.values().sum(piece => piece.heat) + stock.store.heat
}

pub fn Stock.new(take harvest: Ice) -> Stock {
  Stock { harvest: harvest.kilograms, built: Map(), store: harvest, water: 0 }
}

pub fn Stock.piece(self, slab: Slab) -> Ice { @built.get(slab) else Ice.new(0, 0) }

pub fn Stock.built_kilograms(self) -> Int {
  claim result + @store.kilograms + @water == @harvest

  @built.values().sum(piece => piece.kilograms)
}

// Moves material from the store onto a slab.
pub fn Stock.lay(edit self, slab: Slab, kilograms: Size) {
  require kilograms <= @store.kilograms

  // It arrives as cold as the store was.
  claim keeps_its_temperature(old @store, @store)
  claim @piece(slab).kilograms == (old self).piece(slab).kilograms + kilograms
  claim @piece(slab).heat + @store.heat == (old self).piece(slab).heat + old @store.heat
  claim changes_no_other_slab(old self, self, slab)

  var piece = @piece(slab)
  @store.move_to(edit piece, kilograms)
  @built[slab] = piece
}

// Moves all that's left of a slab back to the store.
pub fn Stock.reclaim(edit self, slab: Slab) {
  claim not @built.has(slab) and changes_no_other_slab(old self, self, slab)
  claim @store.heat == old @store.heat + (old self).piece(slab).heat

  var piece = @built.swap_remove(slab) else return
  piece.move_to(edit @store, piece.kilograms)
}

pub fn Stock.warm(edit self, slab: Slab, kilojoules: Int) {
  claim slab_takes_up(old self, self, slab, kilojoules)

  var piece = @built.get(slab) else return
  @water += piece.warm(kilojoules)
  @built[slab] = piece
}

pub fn Stock.warm_store(edit self, kilojoules: Int) {
  claim store_takes_up(old self, self, kilojoules)

  @water += @store.warm(kilojoules)
}

// The slab takes up this heat, and nothing else takes any.
pub spec fn slab_takes_up(before: Stock, later: Stock, slab: Slab, kilojoules: Int) -> Bool {
  takes_up(before.piece(slab), later.piece(slab), kilojoules, later.water - before.water)
    and later.store == before.store
    and changes_no_other_slab(before, later, slab)
}

pub spec fn store_takes_up(before: Stock, later: Stock, kilojoules: Int) -> Bool {
  takes_up(before.store, later.store, kilojoules, later.water - before.water)
    and identical(later.built, before.built)
}

// The piece takes up exactly this heat, unless it melts away. It only makes water if the heat is
// enough to bring all of it up to 0°C, and then to melt that much.
spec fn takes_up(before: Ice, later: Ice, kilojoules: Int, water: Int) -> Bool {
  water == before.kilograms - later.kilograms
    and (water == 0 or (water > 0 and before.heat + kilojoules >= 334 * water))
    and (later.kilograms == 0 or later.heat + 334 * water == before.heat + kilojoules)
}

spec fn changes_no_other_slab(before: Stock, later: Stock, slab: Slab) -> Bool {
  every other: Slab {
    other == slab or later.built.get(other) == before.built.get(other)
  }
}
