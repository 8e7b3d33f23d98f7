// What the main screen shows, and what each key does there.
import extra/term_ui as ui
import extra/tui { Run, Style }
import ./app { App, is_safe_to_drop }
import ./change_color { change_style }
import ./dialogs
import ./files { Files }
import ./floor_map
import ./grid { Side }
import ./layout { Station }
import ./notice
import ./plan { Plan }
import ./routes { aisle_at }
import ./saving
import ./travel { Score }
import ./wording

const long_step = 5

// This runs again after every key, so the state may only change inside a handler.
pub fn show(edit app: App, files: Files) {
  ui.intercept_keys(_ => {
    app.notice.clear()
    false
  })

  headline(app)
  ui.row(height: :fill, () => {
    ui.panel(floor_title(app), width: :fill, () => {
      ui.canvas((edit frame) => floor_map.draw(edit frame, app))
    })

    ui.panel("Products", width: :fixed(26), () => products(app))
  })

  ui.styled_text(floor_map.legend(app.shown().traffic.peak), wraps: false)
  status(app)
  ui.label(hints(app.tool), style: Style { dim: true })
  handle_keys(edit app, files)
  dialogs.show(edit app, files)
}

fn floor_title(app: App) -> Text {
  aisles = app.plan.layout.aisles
  state = if app.is_unsaved() { " (unsaved)" } else { "" }
  "{app.origin.baseline()?.saved.name else "Floor"} {aisles.columns} × {aisles.rows}{state}"
}

fn change_run(before: Score, now: Score, plan: Plan) -> Run? {
  Run { text: "  {try wording.change(before, now)}", style: change_style(before, now, plan) }
}

fn headline(app: App) {
  plan = app.shown().value
  var runs = List<Run>()
  if plan.gaps.first() is some(gap) {
    more = if plan.gaps.size > 1 { " ({plan.gaps.size - 1} more)" } else { "" }
    runs.push(Run { text: "Incomplete: ", style: Style { color: :red, bold: true } })
    runs.push(Run { text: "{gap.message()}{more}" })
  } else {
    runs.push(Run { text: "{wording.score(plan.travel.total)} a day", style: Style { bold: true } })
    if plan.empty_part is some(feet) {
      runs.push(Run { text: " ({wording.distance(feet)} empty)" })
    }

    if app.origin is :held(baseline)
        and change_run(baseline.total, plan.travel.total, plan) is some(change) {
      runs.append([change, Run { text: " from {baseline.saved.name}" }])
    }
  }

  ui.styled_text(runs, wraps: false)
}

fn products(app: App) {
  ui.scroll_list("products", app.plan.mix.products.size, takes_focus: false, i => {
    product = app.plan.mix.products[i]
    ui.label(product.name, style: Style { bold: true })
    ui.label(
      " {product.daily_quantity.with_commas()} in {product.carts().with_noun("cart", "carts")}",
      style: Style { dim: true },
    )

    score = app.shown().travel.products[i]
    var runs: List<Run> = [Run { text: " {wording.score(score)}" }]
    if app.origin is :held(baseline)
        and baseline.products[i] != score
        and change_run(baseline.products[i], score, app.shown().value) is some(change) {
      runs.push(change)
    }

    ui.styled_text(runs, wraps: false)
  })
}

fn status(app: App) {
  if not app.notice.is_empty() and app.dialog is none { return notice.show(app.notice) }

  plan = app.plan.value
  if app.tool is :carry(carried) {
    match carried.landing {
      // This keeps to one row, so that the floor doesn't jump while a station moves over it.
      :refused(refusal) => notice.show_on_one_row(refusal.message(), describe(carried.station))
      :fits(preview) => {
        change =
          wording.change(plan.travel.total, preview.travel.total).map(text => " Here: {text}.")
        ui.label("{describe(carried.station)}{change else ""}")
      }
    }
  } else if plan.layout.find_at(app.cursor) is some(index) {
    ui.label(describe(plan.layout.stations[index]))
  } else if aisle_at(plan.layout.aisles, app.cursor) is some(aisle) {
    way = if aisle is :one_way(arrow) { ", one-way {arrow.name}" } else { "" }
    ui.label("Aisle: {plan.traffic.carts.at(app.cursor).with_noun("cart", "carts")} a day{way}")
  } else {
    ui.label("Open floor")
  }
}

fn describe(station: Station) -> Text {
  spot = station.spot
  doors = "pickup {spot.pickup.name}, drop-off {spot.drop_off.name}"
  bolts = if station.is_bolted { ", bolted down" } else { "" }
  "{station.name}: {spot.width} × {spot.height}, {doors}{bolts}."
}

table hints(tool: app.Tool) -> Str {
  :look            => "n new  Enter move  a aisle  o one-way  s swap  w save  c compare  ? help  q quit"
  :carry(_)        => "Enter put down  p pickup  d drop-off  r turn  [ ] width  - + depth  Esc cancel"
  :brush(:paint)   => "PAINTING  arrows lay the aisle  o one-way  e erase  Esc stop"
  :brush(:one_way) => "ONE-WAY  arrows lay the aisle the way you move  a two-way  e erase  Esc stop"
  :brush(:erase)   => "ERASING  arrows clear the aisle  a paint  o one-way  Esc stop"
}

table direction_keys(side: Side) -> (tui.Key, Char, Char) {
  :north => (:up, 'k', 'K')
  :east  => (:right, 'l', 'L')
  :south => (:down, 'j', 'J')
  :west  => (:left, 'h', 'H')
}

fn handle_keys(edit app: App, files: Files) {
  claim never uses ui.quit except [quit_or_ask]

  for side in Side.all {
    (arrow, letter, capital) = direction_keys(side)
    if ui.is_pressed(arrow) or ui.is_pressed(:char(letter)) { app.step(side) }
    if ui.is_pressed(arrow, mods: :shift) or ui.is_pressed(:char(capital)) {
      app.step(side, long_step)
    }
  }

  if app.tool is :carry(_) { carrying_keys(edit app) } else { editing_keys(edit app, files) }
  if ui.is_pressed(:char('?')) { app.dialog = :help }
  if ui.is_pressed(:escape) { app.drop_tool() }
  if is_command(edit app, :char('q')) { quit_or_ask(edit app, files) }
}

fn quit_or_ask(edit app: App, files: Files) {
  // Without a question, it only quits if the floor has just been seen in the folder, or is empty.
  claim before ui.quit() {
    last saving.read_contents(_) returned contents
      and is_safe_to_drop(old app.plan.layout.value, contents)
  }

  saving.look_at_folder(edit app, files)
  if app.is_unsaved() { app.dialog = :quit } else { ui.quit() }
}

fn carrying_keys(edit app: App) {
  if ui.is_pressed(:enter) or ui.is_pressed(:char(' ')) { app.put_down() }
  if ui.is_pressed(:char('r')) { app.adjust(:turn) }
  if ui.is_pressed(:char('p')) { app.adjust(:next_pickup) }
  if ui.is_pressed(:char('d')) { app.adjust(:next_drop_off) }
  if ui.is_pressed(:char(']')) { app.adjust(:grow(columns: 1, rows: 0)) }
  if ui.is_pressed(:char('[')) { app.adjust(:grow(columns: -1, rows: 0)) }
  if ui.is_pressed(:char('+')) or ui.is_pressed(:char('=')) {
    app.adjust(:grow(columns: 0, rows: 1))
  }

  if ui.is_pressed(:char('-')) { app.adjust(:grow(columns: 0, rows: -1)) }
}

fn editing_keys(edit app: App, files: Files) {
  if ui.is_pressed(:char('a')) { app.toggle_brush(:paint) }
  if ui.is_pressed(:char('o')) { app.toggle_brush(:one_way) }
  if ui.is_pressed(:char('e')) { app.toggle_brush(:erase) }
  if is_command(edit app, :enter) or is_command(edit app, :char(' ')) { app.pick_up() }
  if is_command(edit app, :char('n')) { app.ask_for_station() }
  if is_command(edit app, :char('x')) { app.remove_station() }
  if is_command(edit app, :char('b')) { app.toggle_bolts() }
  if is_command(edit app, :char('u')) { app.undo() }
  if is_command(edit app, :char('U')) { app.redo() }
  if is_command(edit app, :char('f')) { app.ask_for_floor_size() }
  if is_command(edit app, :char('s')) { app.suggest_swaps() }
  if is_command(edit app, :char('w')) { app.ask_to_save() }
  if is_command(edit app, :char('c')) { saving.compare(edit app, files) }
  if is_command(edit app, :char('m')) { saving.reload_mix(edit app, files) }
}

// Whether this key was pressed. A command lifts the brush, so that the next move doesn't paint.
fn is_command(edit app: App, key: tui.Key) -> Bool {
  if not ui.is_pressed(key) { return false }
  app.drop_tool()
  true
}
