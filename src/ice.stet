// A piece of frozen water, and how it takes up heat. Snow is ice with air in it, so it's the same.

// The heat that melts one kilogram of ice that's already at 0°C, in kilojoules.
const heat_to_melt = 334

// The heat that warms one kilogram of ice by one degree, in kilojoules.
const heat_per_degree = 2

// `heat` is in kilojoules, counted from solid ice at 0°C. Below zero, it's what the piece still has
// to take up before it can melt. Above zero, it's a start on melting the next kilogram.
pub type Ice { pub readonly kilograms: Size = 0, pub readonly heat: Int = 0 }
  claim if @kilograms == 0 { @heat == 0 }

pub fn Ice.new(kilograms: Size, degrees_of_frost: Size) -> Ice {
  claim result.kilograms == kilograms and result.heat == -2 * degrees_of_frost * kilograms

  Ice { kilograms, heat: -degrees_of_frost * kilograms * heat_per_degree }
}

// Returns the kilojoules that change this piece's temperature by one degree.
pub fn Ice.heat_capacity(self) -> F64 { F64(@kilograms * heat_per_degree) }

pub fn Ice.celsius(self) -> F64 {
  if @heat >= 0 or @kilograms == 0 { 0.0 } else { F64(@heat) / @heat_capacity() }
}

// Adds heat, or takes it away if it's negative. Returns the kilograms that melted and ran off.
pub fn Ice.warm(edit self, kilojoules: Int) -> Size {
  claim @kilograms + result == old @kilograms

  // Ice melts only at its melting point, and only by the heat left over from getting there.
  claim if result > 0 { @heat >= 0 and result * 334 <= old @heat + kilojoules }

  // While any ice is left, no heat is lost, and all the ice that it can melt does melt.
  claim if @kilograms > 0 {
    @heat + result * 334 == old @heat + kilojoules and @heat < 334
  }

  heat = @heat + kilojoules
  melted = min(max(heat, 0) / heat_to_melt, @kilograms)
  @kilograms -= melted
  @heat = if @kilograms == 0 { 0 } else { heat - melted * heat_to_melt }
  melted
}

// Moves some of this piece onto another, along with its share of the cold.
pub fn Ice.move_to(edit self, edit other: Ice, kilograms: Size) {
  require kilograms <= @kilograms

  claim @kilograms == old @kilograms - kilograms
  claim other.kilograms == old other.kilograms + kilograms
  claim @heat + other.heat == old @heat + old other.heat
  claim keeps_its_temperature(old self, self)

  // Moving ice never starts it melting.
  claim if old @heat <= 0 and old other.heat <= 0 { @heat <= 0 and other.heat <= 0 }

  if kilograms == 0 { return }
  share = @heat * kilograms / @kilograms
  @kilograms -= kilograms
  @heat -= share
  other.kilograms += kilograms
  other.heat += share
}

// What's left of a piece has its share of the heat that the whole had, to within a kilojoule.
pub spec fn keeps_its_temperature(whole: Ice, left: Ice) -> Bool {
  (left.heat * whole.kilograms - whole.heat * left.kilograms).abs() <= whole.kilograms
}
