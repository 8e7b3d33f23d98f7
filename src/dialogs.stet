// The dialogs that open over the main screen. Esc closes any of them, or goes back to the
// comparison from its question.
import extra/term_ui as ui
import extra/tui { Style }
import ./app { App }
import ./compare_view
import ./comparison { Scored }
import ./files { Files }
import ./notice
import ./room
import ./saving
import ./swaps { Swap }
import ./travel { feet_per_square }
import ./wording

const help = """
  Arrows, h j k l  move, or five squares with Shift
  a  paint aisle as you move      e  erase aisle as you move
  o  paint one-way aisle, pointing the way you move
  n  new station                  x  remove the station
  b  bolt it down, or unbolt it   Enter  pick it up, or put it down
  s  suggest swaps                u U  undo, redo
  w  save the layout              c  compare or open saved layouts
  m  load the mix file again      f  floor size
  PgUp PgDn  scroll the products  q  quit

  In the comparison:              x  delete the chosen layout

  While you carry a station:
  p  next pickup side             d  next drop-off side
  [ ]  narrower, wider            - +  shallower, deeper
  r  turn it                      Esc  put it back

  P is a pickup door and D a drop-off. Each needs an aisle just
  outside it, or the station turns red. * marks a bolted station.
  """

pub fn show(edit app: App, files: Files) {
  open = copy app.dialog
  match open else return {
    :new_station => new_station(edit app)
    :floor_size => floor_size(edit app)
    :swaps(swaps) => suggestions(edit app, swaps.value)
    :save => save(edit app, files)
    :replace => confirm_replace(edit app, files)
    :compare(layouts) => compare(edit app, files, layouts)
    :delete(layouts) => confirm_delete(edit app, files, layouts)
    :open(saved) => confirm_loss(edit app, "Open {saved.name}?", "open", (edit state) => {
      state.open(saved, saving.read_contents(files))
    })
    :quit => confirm_loss(edit app, "Quit?", "quit", (edit _) => ui.quit())
    :help => dialog(edit app, "Keys", "Esc close", (edit _) => ui.text(help))
  }
}

// Draws a dialog with the notice and a line of hints below its contents.
fn dialog(edit app: App, title: Str, hints: Str, contents: fn(edit App)) {
  dialog_with(edit app, title, notice.InDialog(app.notice), hints, contents)
}

// This is for a dialog whose contents depend on the size of the notice.
fn dialog_with(
  edit app: App,
  title: Str,
  message: notice.InDialog,
  hints: Str,
  contents: fn(edit App),
) {
  ui.dialog(title, title, width: :fixed(room.dialog_columns), () => {
    contents(edit app)
    message.show()
    ui.label(hints, style: Style { dim: true })
    if ui.is_pressed(:escape) { app.dialog = none }
  })
}

fn new_station(edit app: App) {
  dialog(
    edit app,
    "New station",
    "Enter place it  ↑ ↓ other unplaced stations  Esc cancel",
    (edit state) => {
      unplaced = state.unplaced()

      // The input starts on the first name, and Up goes through its history from the end.
      others = unplaced.last_items(max(unplaced.size - 1, 0)).reversed()
      if ui.text_input("name", edit state.typed, placeholder: "Name", history: others) {
        state.add_station()
      }

      if not unplaced.is_empty() { ui.label("Not placed yet: {unplaced.join(", ")}") }
    },
  )
}

fn floor_size(edit app: App) {
  dialog(edit app, "Floor size", "Enter move the walls  Esc cancel", (edit state) => {
    ui.label("Squares across x squares down. A square is {feet_per_square} feet each way.")
    if ui.text_input("size", edit state.typed) { state.resize_floor() }
  })
}

fn suggestions(edit app: App, swaps: [Swap]) {
  dialog(edit app, "Suggested swaps", "Enter swap them  ↑ ↓ choose  Esc close", (edit state) => {
    state.selected = ui.list("swaps", swaps.size, state.selected, height: :fixed(swaps.size), i => {
      saving = wording.distance(swaps[i].saved_feet)
      ui.label("{saving.pad_start(9)} less a day: {state.swap_title(swaps[i])}")
    })

    // A row of the list may cut the names.
    chosen = swaps[state.selected]
    ui.separator()
    ui.text("Swap {state.plan.layout.stations[chosen.first].name}")
    ui.text("with {state.plan.layout.stations[chosen.second].name}")
    if ui.is_pressed(:enter) { state.take_swap(chosen) }
  })
}

fn save(edit app: App, files: Files) {
  hints = "Enter save  Ctrl-U clear the name  Esc cancel"
  dialog(edit app, "Save the layout as", hints, (edit state) => {
    if ui.text_input("name", edit state.typed, placeholder: "Name") {
      saving.save(edit state, files, may_replace: false)
    }
  })
}

fn confirm_replace(edit app: App, files: Files) {
  dialog(edit app, "Replace it?", "y replace  n choose another name  Esc cancel", (edit state) => {
    ui.text("A layout is already saved as {state.typed}.")
    if ui.is_pressed(:char('y')) { saving.save(edit state, files, may_replace: true) }
    if ui.is_pressed(:char('n')) { state.dialog = :save }
  })
}

fn compare(edit app: App, files: Files, layouts: Frozen<List<Scored>>) {
  hints = "↑ ↓ choose  Enter open it  x delete it  Tab other list  Esc close"
  message = notice.InDialog(app.notice)
  dialog_with(edit app, "Travel a day", message, hints, (edit state) => {
    compare_view.show(edit state, layouts.value, message.rows.size)
    if ui.is_pressed(:enter) {
      state.ask_to_open(layouts[state.selected].saved, saving.read_contents(files))
    }

    if ui.is_pressed(:char('x')) { state.dialog = :delete(layouts) }
  })
}

fn confirm_delete(edit app: App, files: Files, layouts: Frozen<List<Scored>>) {
  claim before saving.delete(_, _, _) { ui.is_pressed(key: :char('y')) returned true }

  dialog(
    edit app,
    "Delete this layout?",
    "y delete it for good  n or Esc keep it",
    (edit state) => {
      ui.text(layouts[state.selected].saved.name)
      if ui.is_pressed(:char('y')) { saving.delete(edit state, files, layouts.value) }
      if ui.is_pressed(:char('n')) or ui.is_pressed(:escape) { state.dialog = :compare(layouts) }
    },
  )
}

// Asks before an action that would drop the unsaved changes.
fn confirm_loss(edit app: App, title: Str, verb: Str, action: fn(edit App)) {
  dialog(edit app, title, "y {verb} without saving  w save  Esc cancel", (edit state) => {
    ui.text("The layout has changes that aren't saved.")
    if ui.is_pressed(:char('y')) { action(edit state) }
    if ui.is_pressed(:char('w')) { state.ask_to_save() }
  })
}
