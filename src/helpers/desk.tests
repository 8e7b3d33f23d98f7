// A desk runs the view with no terminal. A test that uses files there needs `with files`.
import extra/term_ui as ui
import extra/tui
import ../app { App }
import ../files { Files }
import ../view
import ./folder { plant_files }
import ./plants { mix_of, ring, street }

pub data Desk { app: App, session: ui.Session, files: Files = plant_files() }

// A washer that goes from one end of the street to the other, in ten carts a day.
pub fn desk() -> Desk {
  app = App.new(mix_of("Washer,95,10,A>C"), street(["A", "B", "C"]))
  Desk { app, session: ui.Session.new((80, 24)) }
}

// The ring, with a washer that goes from Press to Pack in three carts, and the cursor below Press.
pub fn ring_desk(upper: Str, lower: Str = "#####") -> Desk {
  var desk = desk()
  desk.app = App.new(mix_of("Washer,25,10,Press>Pack"), ring(upper, lower))
  _ = desk.press("j")
  desk
}

// Saves the street under each name, and opens the comparison with the last one chosen.
pub fn comparing(names: [Str]) -> Desk {
  var desk = desk()
  for name in names { _ = desk.press("w\x15{name}\r") }
  _ = desk.press("c")
  desk
}

// Types the keys, and returns the screen.
pub fn Desk.frame_after(edit self, keys: Str) -> tui.Frame {
  @session.send_keys(keys, uses_alt: false)
  @session.render((edit provider) => with ui.View = edit provider { view.show(edit @app, @files) })
}

pub fn Desk.press(edit self, keys: Str) -> Text { @frame_after(keys).text() }

// The names in the comparison, and the one that's chosen.
pub fn Desk.listed(self) -> (List<Text>, Text) {
  some(:compare(layouts)) = @app.dialog else panic("the comparison isn't open")
  (layouts.map(scored => scored.saved.name), layouts[@app.selected].saved.name)
}
