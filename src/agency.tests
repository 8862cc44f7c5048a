const wrong_week = "The agency only deals in later weeks, from 10 to 18."

test "a room's price rises with the week, and falls as that week comes nearer" {
  expect quotes(1).map(quote => quote.price / 1_000) == [54, 90, 132, 180, 234, 294, 360, 432, 510]
  expect quotes(2).map(quote => quote.price / 1_000) == [48, 81, 120, 165, 216, 273, 336, 405, 480]
}

test "only later weeks are quoted" {
  expect quotes(9)[0] == Quote { week: 10, price: 6_000 }
  expect quotes(10)[0] == Quote { week: 11, price: 9_000 }
  expect quotes(17) == [Quote { week: 18, price: 30_000 }]
  expect quotes(each(18, 19)) fails Refusal { reason: wrong_week }
}
