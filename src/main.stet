// floorplan MIX FOLDER
//
// Plans a factory floor on the terminal, and shows how far its carts travel in a day.
import cli
import io
import sockets
import system
import terminal
import extra/term_ui as ui
import ./app { App }
import ./dialogs
import ./files { Files }
import ./saving
import ./type_ahead
import ./view

// The saved layouts are only written by `Files.save`, whose claims say that it loses none, and by
// `Files.delete`, which only the question about deleting can reach.
claim never uses Files.write_archive except [Files.save, Files.delete]
claim never uses Files.delete except [saving.delete]
claim never uses saving.delete except [dialogs.confirm_delete]

claim never uses files except [
  files.read,
  io.make_folders,
  io.lock,
  Files.write_archive,
  Files.save_comparison,
]

// Plans a factory floor, and shows how far its carts travel in a day.
data Options {
  mix: cli.File,     // a CSV file: product, daily_quantity, cart_size, route and maybe carts_return
  folder: cli.File,  // where the layouts and their comparison are saved
}

Options is cli.Cli { mix as "MIX", folder as "FOLDER" }

// Unsaved work is lost if this time runs out after a signal. The key that's in hand is finished
// first, and then the rescue may have to wait for the lock.
const time_to_stop = 15m

// No key uses Alt, so Esc and a quick second key are two keys. The mouse stays free to select text.
const screen_options = ui.Options { uses_alt: false, uses_mouse: false }

// Takes over the terminal, runs the view until it ends, and then puts the terminal back.
fn run_on_screen(edit app: App, files: Files) -> ui.Ending {
  (ending, received) = terminal.full_screen(time_to_stop, screen => {
    type_ahead.run(edit app, screen, screen_options, (edit draft, edit provider) => {
      with ui.View = edit provider { view.show(edit draft, files) }
    })
  })

  // If a signal stopped the program, it exits by that signal once main has returned.
  if received is some(signal) { Signals.exit_with_signal(signal) }
  ending
}

fn report(problem: Str) -> u8 { io.report(1, "floorplan: {system.unquoted_line(problem)}") }

fn run_and_rescue(edit app: App, files: Files) -> u8 {
  ending = run_on_screen(edit app, files) catch e { return report("can't use the terminal: {e}") }

  if ending is :quit { return 0 }

  // Ctrl-C, a signal or a lost connection gave the planner no chance to save.
  saving.look_at_folder(edit app, files)
  if app.is_unsaved() {
    message = saving.rescue(app, files) catch e {
      return report("the layout wasn't saved: {e.message}")
    }

    Log.line("floorplan: {system.unquoted_line(message)}")
  }

  130  // as a shell reports Ctrl-C
}

fn main() -> u8 {
  options = cli.read<Options>("floorplan") catch e { return cli.report(e) }
  files = Files { mix: options.mix.path(), folder: options.folder.path() }
  var app = saving.start(files) catch e { return report(e.message) }

  // The screen takes these signals while it's open. After that, they mustn't cut the rescue short.
  sockets.ignore_signals([:int, :term, :hup, :quit], () => run_and_rescue(edit app, files))
}
