fn daily_sun(day: Int, on: fn(Sunlight) -> F64) -> F64 {
  var total = 0.0
  for hour in 0..24 { total += on(sunlight(day, hour, :clear)) }
  total
}

test "the sun rises in the east, crosses the south and sets in the west" {
  expect sunlight(59, 8, :clear).on_wall(:east) > 5.0 * sunlight(59, 8, :clear).on_wall(:west)
  expect sunlight(59, 12, :clear).on_wall(:south) > 5.0 * sunlight(59, 12, :clear).on_wall(:north)
  expect sunlight(59, 16, :clear).on_wall(:west) > 5.0 * sunlight(59, 16, :clear).on_wall(:east)
  expect sunlight(59, 0, :clear).on_roof() == 0.0
}

test "April has far more sun than February" {
  expect daily_sun(73, sun => sun.on_roof()) > 10.0 * daily_sun(0, sun => sun.on_roof())
}

test "February freezes and June thaws, and the forecast is within two degrees" (seed: Int) {
  expect of_week(seed, 1).1.celsius < 0 and of_week(seed, 19).1.celsius > 0
  for week in 1..=25 {
    (forecast, real) = of_week(seed, week)
    expect (forecast.celsius - real.celsius).abs() <= 2
  }
}
