// Draws the hotel from above.
import ./building { Building, Room }
import ./hotel { Hotel }
import ./plot { Side, Spot }
import ./safety

// A spot's size in characters, with its north and west walls. Walls are two wide or one high.
const spot_width = 10
const spot_height = 4
const left_margin = 3

pub const legend = "Walls: █ 40 cm or more  ▓ 30s  ▒ 20s  ░ unsafe   ^ roof, cm   * snow, cm"

table shade(cm: Int) -> Str {
  0       => " "
  1..=19  => "░"
  20..=29 => "▒"
  30..=39 => "▓"
  else    => "█"
}

type Canvas { lines: List<List<Char>> }

fn Canvas.write(edit self, x: Int, y: Int, text: Str) {
  for i, char in text.char_list() { @lines[y][x + i] = char }
}

// Writes along the wall on one side of a spot, or just outside it. `middle` is what goes where a
// doorway would be.
fn Canvas.line_side(edit self, spot: Spot, side: Side, is_outside: Bool, mark: Str, middle: Str) {
  (x, y) = corner(spot)
  if side is :north | :south {
    wall_y = if side == :north { y } else { y + spot_height }
    @write(
      x + 2,
      wall_y + (if is_outside { side.down } else { 0 }),
      mark.repeat(3) + middle.repeat(2) + mark.repeat(3),
    )
    return
  }

  wall_x = if side == :west { x } else { x + spot_width }
  for i, glyph in [mark, middle, mark] {
    if is_outside {
      @write(if side == :west { wall_x - 1 } else { wall_x + 2 }, y + 1 + i, glyph)
    } else {
      @write(wall_x, y + 1 + i, glyph.repeat(2))
    }
  }
}

// The top line of the canvas is for snow.
fn corner(spot: Spot) -> (Int, Int) {
  (left_margin + spot.column * spot_width, 1 + spot.row * spot_height)
}

// Unless the whole plot is wanted, this leaves out the bare rows above and below the hotel.
pub fn draw(inn: Hotel, shows_whole_plot: Bool) -> Text {
  site = inn.building
  width = left_margin + plot.columns * spot_width + 3
  var canvas = Canvas {
    lines: List.filled(plot.rows * spot_height + 3, List.filled(width, Char(' '))),
  }

  for spot in plot.all_spots() {
    (x, y) = corner(spot)
    canvas.write(0, y + 2, "{spot.row + 1}")
    if site.rooms.get(spot) is some(room) {
      draw_walls(edit canvas, site, spot)
      for i, label in labels(inn, spot, room) { canvas.write(x + 2, y + 1 + i, label) }
    } else {
      canvas.write(x + 5, y + 2, "·")
    }
  }

  rows = if shows_whole_plot {
    [0, plot.rows - 1]
  } else {
    site.rooms.keys().map(spot => Int(spot.row))
  }

  first = rows.min() else return "The plot is bare."
  last = rows.max() else panic("there's a first")
  var heading = " ".repeat(left_margin + 5)
  for column in 0..plot.columns { heading += plot.column_name(column).pad_end(spot_width) }
  var lines: List<Text> = [heading.trim_end()]
  for line in canvas.lines[first * spot_height..(last + 1) * spot_height + 3] {
    lines.push(line.map(char => "{char}").join("").trim_end())
  }

  lines.join("\n")
}

fn draw_walls(edit canvas: Canvas, site: Building, spot: Spot) {
  for side in Side.all {
    wall = spot.wall(side)
    mark = shade(site.ice_cm(wall))
    has_door = safety.usable_door(site, spot) == side
    arrow = match side {
      :north => "↑"
      :east => "→"
      :west => "←"
      :south => "↓"
    }

    middle = if has_door { arrow } else if has_doorway(site, spot, side) { " " } else { mark }
    canvas.line_side(spot, side, false, mark, middle)
    if site.snow_cm(wall) > 0 {
      canvas.line_side(spot, side, true, "*", if has_door { " " } else { "*" })
    }
  }

  // A corner looks like the thickest of the walls that meet there.
  (x, y) = corner(spot)
  for right in 0..2 {
    for down in 0..2 {
      thickest = Side.all
          .map(side => {
            site.ice_cm(plot.Slab {
              x: 2 * (spot.column + right) + side.across,
              y: 2 * (spot.row + down) + side.down,
            })
          })
          .max()
        else panic("there are four sides")
      canvas.write(x + right * spot_width, y + down * spot_height, shade(thickest).repeat(2))
    }
  }
}

// Halls and bars open onto all the open rooms around them.
fn has_doorway(site: Building, spot: Spot, side: Side) -> Bool {
  other = site.neighbor(spot, side) else return false
  site.is_open(spot)
    and site.is_open(other)
    and [spot, other].any(one => site.rooms.get(one)?.kind.has_beds == false)
}

fn labels(inn: Hotel, spot: Spot, room: Room) -> List<Text> {
  site = inn.building
  if not room.is_open { return [" {spot}", " closed"] }
  status: Text = if inn.stays.get(spot) is some(stay) {
    stay.party.name
  } else if safety.way_out(site, spot) is none {
    "NO EXIT"
  } else {
    ""
  }

  snow = site.snow_cm(spot.roof())
  [
    "{spot} {if room.kind == :bedroom { "bed" } else { room.kind.name }}",
    status,
    "^{site.ice_cm(spot.roof())}{if snow > 0 { " *{snow}" } else { "" }}",
  ]
}
