fn area_names(word: Str) -> Text? { parse_area(word).map(spots => names(spots)) }

expect area_names("c2") == "C2"
expect area_names("G5") == "G5"
expect area_names("d3-c2") == "C2 D2 C3 D3"
expect area_names("south") == "C4 D4 E4 C5 D5 E5"
expect area_names("middle") == "C3 D3 E3"

test "words that name no place" {
  expect area_names(each("", "h1", "a0", "a6", "a11", "a1-", "-a1", "a1-b2-c3", "é", "roof"))
    is none
}

test "the wings cover the plot, and don't overlap" {
  spots = Wing.all.flat_map(wing => parse_area(wing.name) else [])
  expect spots.size == 35 and Set.of(spots).size == 35
}

test "two rooms share a slab only if they're side by side" (a: Spot, b: Spot) {
  shared_slabs = a.slabs().count(slab => b.slabs().has(slab))
  distance = (a.column - b.column).abs() + (a.row - b.row).abs()
  expect shared_slabs == match distance {
    0 => 5
    1 => 1
    else => 0
  }
}
