import ./fixtures { at, berg, drawn, melt_to }

fn small_hotel() -> Hotel {
  var site = drawn(["bNs", "br"])
  site.pack_snow([at("a1"), at("b1")], 30)
  melt_to(edit site, at("a1").wall(:south), 3_500)
  melt_to(edit site, at("a2").wall(:west), 2_500)
  melt_to(edit site, at("b2").wall(:south), 900)
  site.refit(at("b2"), (edit room) => room.is_open = false)
  var inn = Hotel(site)
  inn.check_in(berg(:couple), at("c1"))
  inn
}

expect draw(Hotel(Building()), false) == "The plot is bare."

test "a room in any spot, under snow, fits in 80 columns" {
  spot = each(plot.all_spots())
  var site = Building()
  site.build(spot, :suite)
  site.pack_snow([spot], 70)
  expect draw(Hotel(site), true).lines().all(line => line.char_count() <= 80)
}

test "the plan shows thickness, snow, doors, guests and trouble" {
  expect draw(small_hotel(), false) == """
            A         B         C         D         E         F         G
         ********  ***  ***
       ███████████████↑↑███████████████
      *██A1 bed  ██B1 hall ██C1 suite██
    1 *██                    Berg    ██   ·         ·         ·         ·
      *██^45 *30 ██^45 *30 ██^45     ██
       ██▓▓▓▓▓▓▓▓██████████████████████
       ▒▒A2 bed  ██ B2     ██
    2  ▒▒NO EXIT ██ closed ██   ·         ·         ·         ·         ·
       ▒▒^45     ██        ██
       ████████████░░░░░░░░██

    """
}
