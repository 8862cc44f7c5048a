const roof = Slab { x: 1, y: 1 }

test "ice goes from the store to a wall, and then to water or back" {
  var stock = Stock(Ice(1_000, 0))
  stock.lay(roof, 600)
  stock.warm(roof, 334 * 50)
  stock.warm_store(334 * 10)
  expect (stock.built_kilograms(), stock.store.kilograms, stock.water) == (550, 390, 60)

  stock.reclaim(roof)
  expect (stock.built_kilograms(), stock.store.kilograms, stock.water) == (0, 940, 60)
}

test "a slab that was never built has nothing to melt or to reclaim" {
  var stock = Stock(Ice(1_000, 0))
  stock.warm(roof, 1_000_000)
  stock.reclaim(roof)
  expect stock == Stock(Ice(1_000, 0))
}
