// What the main screen shows, and what each key does there.
import extra/term_ui as ui
import extra/tui { Run, Style }
import ./app { App }
import ./floor_map
import ./grid { Side }
import ./routes { is_aisle }
import ./wording

const long_step = 5

// This runs again after every key, so the state may only change inside a handler.
pub fn show(edit app: App) {
  ui.intercept_keys(_ => {
    app.notice.clear()
    false
  })

  headline(app)
  ui.row(height: :fill, () => {
    aisles = app.plan.layout.aisles
    ui.panel("Floor {aisles.columns} × {aisles.rows}", width: :fill, () => {
      ui.canvas((edit frame) => floor_map.draw(edit frame, app))
    })

    ui.panel("Products", width: :fixed(26), () => products(app))
  })

  ui.styled_text(floor_map.legend(app.plan.traffic.peak), wraps: false)
  status(app)
  ui.label(hints(app.tool), style: Style { dim: true })
  handle_keys(edit app)
}

fn headline(app: App) {
  plan = app.plan.value
  var runs = List<Run>()
  if plan.gaps.first() is some(gap) {
    more = if plan.gaps.size > 1 { " ({plan.gaps.size - 1} more)" } else { "" }
    runs.push(Run { text: "Incomplete: ", style: Style { color: :red, bold: true } })
    runs.push(Run { text: "{gap.message()}{more}" })
  } else {
    runs.push(Run { text: "{wording.score(plan.travel.total)} a day", style: Style { bold: true } })
  }

  ui.styled_text(runs, wraps: false)
}

fn products(app: App) {
  ui.scroll_list("products", app.mix.products.size, takes_focus: false, i => {
    product = app.mix.products[i]
    ui.label(product.name, style: Style { bold: true })
    ui.label(
      " {product.daily_quantity.with_commas()} in {product.carts().with_noun("cart", "carts")}",
      style: Style { dim: true },
    )
    ui.label(" {wording.score(app.plan.travel.products[i])}")
  })
}

fn status(app: App) {
  if not app.notice.is_empty() { return ui.label(app.notice, style: Style { color: :yellow }) }

  plan = app.plan.value
  if is_aisle(plan.layout.aisles, app.cursor) {
    ui.label("Aisle: {plan.traffic.carts.at(app.cursor).with_noun("cart", "carts")} a day")
  } else {
    ui.label("Open floor")
  }
}

table hints(tool: app.Tool) -> Str {
  :look  => "a aisle  e erase  q quit"
  :paint => "PAINTING  arrows lay the aisle  e erase  Esc stop"
  :erase => "ERASING  arrows clear the aisle  a paint  Esc stop"
}

table direction_keys(side: Side) -> (tui.Key, Char, Char) {
  :north => (:up, 'k', 'K')
  :east  => (:right, 'l', 'L')
  :south => (:down, 'j', 'J')
  :west  => (:left, 'h', 'H')
}

fn handle_keys(edit app: App) {
  for side in Side.all {
    (arrow, letter, capital) = direction_keys(side)
    if ui.is_pressed(arrow) or ui.is_pressed(:char(letter)) { app.step(side) }
    if ui.is_pressed(arrow, mods: :shift) or ui.is_pressed(:char(capital)) {
      for _ in 0..long_step { app.step(side) }
    }
  }

  if ui.is_pressed(:char('a')) { app.toggle_brush(:paint) }
  if ui.is_pressed(:char('e')) { app.toggle_brush(:erase) }
  if ui.is_pressed(:escape) { app.tool = :look }
  if ui.is_pressed(:char('q')) { ui.quit() }
}
