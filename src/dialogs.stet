// The dialogs that open over the main screen. Esc closes any of them.
import extra/term_ui as ui
import extra/tui { Style }
import ./app { App }

pub fn show(edit app: App) {
  match app.dialog else return {
    :new_station => new_station(edit app)
  }
}

// Draws a dialog with the notice and a line of hints below its contents.
fn dialog(edit app: App, title: Str, hints: Str, contents: fn(edit App)) {
  ui.dialog(title, title, width: :fixed(72), () => {
    contents(edit app)
    ui.text(app.notice, style: Style { color: :yellow })
    ui.label(hints, style: Style { dim: true })
    if ui.is_pressed(:escape) { app.dialog = none }
  })
}

fn new_station(edit app: App) {
  dialog(
    edit app,
    "New station",
    "Enter place it  ↑ ↓ other unplaced stations  Esc cancel",
    (edit state) => {
      unplaced = state.unplaced()
      if ui.text_input(
        "name",
        edit state.typed,
        placeholder: "Name",
        history: unplaced.reversed(),
      ) {
        state.add_station()
      }

      if not unplaced.is_empty() { ui.label("Not placed yet: {unplaced.join(", ")}") }
    },
  )
}
