test "cold ice warms up to 0°C before any of it melts" {
  var ice = Ice(100, 10)
  expect ice.celsius() == -10.0
  expect ice.warm(1_000) == 0 and ice.celsius() == -5.0
  expect ice.warm(1_000) == 0 and ice.celsius() == 0.0
  expect ice.warm(333) == 0
  expect ice.warm(1) == 1 and ice.kilograms == 99 and ice.celsius() == 0.0
}

test "ice that has been chilled again has to warm up again" {
  var ice = Ice(100, 0)
  expect ice.warm(-2_000) == 0 and ice.celsius() == -10.0
  expect ice.warm(2_000 + 3 * 334) == 3
}

test "no more can melt than there is" {
  var ice = Ice(5, 3)
  expect ice.warm(1_000_000) == 5
  expect ice == Ice {}
  expect ice.warm(-500) == 0 and ice == Ice {}
}

test "a cold patch chills the wall that it's put on" {
  var store = Ice(300, 10), wall = Ice(100, 0)
  store.move_to(edit wall, 100)
  expect store.celsius() == -10.0 and wall.celsius() == -5.0
}
