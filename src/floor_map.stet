// Draws the floor from above. A square is two columns wide, so that it looks about square.
import extra/tui { Frame, Run, Style }
import ./app { App }
import ./grid { Point, Side }
import ./layout { Station }
import ./mix
import ./plan { Plan }
import ./traffic { Heat, heat }
import ./travel { closed_door }

// Neighbors are told apart by these. None of them is a color that heat or a fault uses.
const station_colors: [u8; 6] = [110, 146, 116, 182, 75, 152]

// Each heat has its own shading as well as its own color, for terminals that show no colors.
table shading(level: Heat) -> (Str, tui.Color) {
  :unused   => ("::", :usual)
  :light    => ("░░", :green)
  :moderate => ("▒▒", :yellow)
  :heavy    => ("▓▓", :numbered(208))
  :busiest  => ("██", :red)
}

// Red is for the squares that have over three quarters of the peak, and green for the quietest.
pub proof fn the_busiest_aisles_are_red(carts: Int, peak: Int) {
  require 0 <= carts <= peak <= mix.max_daily_trips

  spec color = shading(heat(carts, peak)).1
  claim (color is :red) == (4 * carts > 3 * peak)
  claim (color is :green) == (0 < 4 * carts <= peak)
}

pub fn legend(peak: Int) -> List<Run> {
  var runs: List<Run> = [Run { text: "Carts a day " }]
  for quarter, level in Heat.all {
    // With very few carts, some of the levels have no numbers of their own.
    if quarter > 0 and quarter * peak / 4 == (quarter - 1) * peak / 4 { continue }
    (glyph, color) = shading(level)
    limit = if quarter == 0 { "none" } else { "to {(quarter * peak / 4).with_commas()}" }
    runs.push(Run { text: " {glyph}", style: Style { color } })
    runs.push(Run { text: " {limit} " })
  }

  runs
}

pub fn draw(edit frame: Frame, app: App) {
  plan = app.shown().value
  origin = Point {
    x: first_visible(app.cursor.x, frame.columns / 2, plan.layout.aisles.columns),
    y: first_visible(app.cursor.y, frame.rows, plan.layout.aisles.rows),
  }

  draw_squares(edit frame, origin, plan)
  for index, station in plan.layout.stations {
    draw_station(edit frame, origin, station, station_color(plan, index))
  }

  if app.tool is :carry(carried) {
    color: tui.Color = if carried.landing is :fits(_) { :white } else { :magenta }
    draw_station(edit frame, origin, carried.station, color)
  } else {
    put(edit frame, origin, app.cursor, "[]", Style { bold: true })
  }
}

// A floor that's larger than the screen scrolls to keep the cursor in the middle.
fn first_visible(cursor: Int, visible: Int, extent: Int) -> Int {
  (cursor - visible / 2).clamp(0, max(extent - visible, 0))
}

// `origin` is the square in the frame's top left corner.
fn put(edit frame: Frame, origin: Point, square: Point, text: Str, style: Style) {
  frame.put(2 * (square.x - origin.x), square.y - origin.y, text, style)
}

fn draw_squares(edit frame: Frame, origin: Point, plan: Plan) {
  for y in origin.y..origin.y + frame.rows {
    for x in origin.x..origin.x + frame.columns / 2 {
      square = Point { x, y }
      if not plan.layout.aisles.has(square) { continue }
      if plan.layout.aisles.at(square) is some(aisle) {
        (glyph, color) = shading(heat(plan.traffic.carts.at(square), plan.traffic.peak))
        text = match aisle {
          :two_way => "{glyph}"
          :one_way(heading) => "{glyph.char_list()[0]}{arrow(heading)}"
        }

        put(edit frame, origin, square, text, Style { color })
      } else {
        put(edit frame, origin, square, "· ", Style { dim: true })
      }
    }
  }
}

fn station_color(plan: Plan, index: Size) -> tui.Color {
  station = plan.layout.stations[index]
  if closed_door(plan.layout.value, station.spot) is not none { return :numbered(203) }
  if station.is_bolted {
    :numbered(246)
  } else {
    :numbered(station_colors[index % station_colors.size])
  }
}

fn draw_station(edit frame: Frame, origin: Point, station: Station, color: tui.Color) {
  spot = station.spot
  style = Style { color, reverse: true }
  for y in spot.top..spot.top + spot.height {
    put(edit frame, origin, Point { x: spot.left, y }, "  ".repeat(spot.width), style)
  }

  // The name goes on the row with no door that's nearest the middle, if there is one.
  (pickup, drop_off) = (spot.door(spot.pickup), spot.door(spot.drop_off))
  rows = List.filled_by(spot.height, i => spot.top + i)
  middle = spot.top + (spot.height - 1) / 2
  y = rows.min_by(row => (row == pickup.y or row == drop_off.y, (row - middle).abs()))
    else panic("a station has a row")
  name =
    tui.truncate(if station.is_bolted { "*{station.name}" } else { station.name }, 2 * spot.width)
  indent = " ".repeat((2 * spot.width - tui.display_width(name)) / 2)
  put(edit frame, origin, Point { x: spot.left, y }, "{indent}{name}", style)

  door_style = Style { ..style, bold: true }
  if pickup == drop_off { return put(edit frame, origin, pickup, "PD", door_style) }
  put(edit frame, origin, pickup, "P{arrow(spot.pickup)}", door_style)
  put(edit frame, origin, drop_off, "D{arrow(spot.drop_off.clockwise.clockwise)}", door_style)
}

table arrow(heading: Side) -> Str {
  :north => "↑"
  :east  => "→"
  :south => "↓"
  :west  => "←"
}
