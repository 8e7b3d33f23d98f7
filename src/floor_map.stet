// Draws the floor from above. A square is two columns wide, so that it looks about square.
import extra/tui { Frame, Run, Style }
import ./app { App }
import ./grid { Point }
import ./plan { Plan }
import ./traffic { Heat, heat }

// Each heat has its own shading as well as its own color, for terminals that show no colors.
table shading(level: Heat) -> (Str, tui.Color) {
  :unused   => ("::", :usual)
  :light    => ("░░", :green)
  :moderate => ("▒▒", :yellow)
  :heavy    => ("▓▓", :numbered(208))
  :busiest  => ("██", :red)
}

pub fn legend(peak: Int) -> List<Run> {
  var runs: List<Run> = [Run { text: "Carts a day " }]
  for quarter, level in Heat.all {
    // With very few carts, some of the levels have no numbers of their own.
    if quarter > 0 and quarter * peak / 4 == (quarter - 1) * peak / 4 { continue }
    (glyph, color) = shading(level)
    limit = if quarter == 0 { "none" } else { "to {(quarter * peak / 4).with_commas()}" }
    runs.push(Run { text: " {glyph}", style: Style { color } })
    runs.push(Run { text: " {limit} " })
  }

  runs
}

pub fn draw(edit frame: Frame, app: App) {
  plan = app.plan.value
  origin = Point {
    x: first_visible(app.cursor.x, frame.columns / 2, plan.layout.aisles.columns),
    y: first_visible(app.cursor.y, frame.rows, plan.layout.aisles.rows),
  }

  draw_squares(edit frame, origin, plan)
  put(edit frame, origin, app.cursor, "[]", Style { bold: true, reverse: true })
}

// A floor that's larger than the screen scrolls to keep the cursor in the middle.
fn first_visible(cursor: Int, visible: Int, extent: Int) -> Int {
  (cursor - visible / 2).clamp(0, max(extent - visible, 0))
}

// `origin` is the square in the frame's top left corner.
fn put(edit frame: Frame, origin: Point, square: Point, text: Str, style: Style) {
  frame.put(2 * (square.x - origin.x), square.y - origin.y, text, style)
}

fn draw_squares(edit frame: Frame, origin: Point, plan: Plan) {
  for y in origin.y..origin.y + frame.rows {
    for x in origin.x..origin.x + frame.columns / 2 {
      square = Point { x, y }
      if not plan.layout.aisles.has(square) { continue }
      if plan.layout.aisles.at(square) {
        (glyph, color) = shading(heat(plan.traffic.carts.at(square), plan.traffic.peak))
        put(edit frame, origin, square, glyph, Style { color })
      } else {
        put(edit frame, origin, square, "· ", Style { dim: true })
      }
    }
  }
}
