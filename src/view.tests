// A Session runs the view with no terminal.
import ./grid { Point }
import ./plants { mix_of, street }

const escape = "\x1b"

type Desk { app: App, session: ui.Session }

// A washer that goes from one end of the street to the other, in ten carts a day.
fn desk() -> Desk {
  app = App.new(mix_of("Washer,95,10,A>C"), street(["A", "B", "C"]))
  Desk { app, session: ui.Session.new((80, 24)) }
}

// Types the keys, and returns the text on the screen.
fn Desk.press(edit self, keys: Str) -> Text {
  @session.send_keys(keys, uses_alt: false)
  @session.render((edit provider) => with ui.View = edit provider { show(edit @app) }).text()
}

test "the screen shows the mileage, the products and the busy aisle" {
  var desk = desk()
  screen = desk.press("j")
  expect screen.contains("400 ft a day") and screen.contains("95 in 10 carts")
  expect screen.contains("[]████████::") and screen.contains("Aisle: 10 carts a day")
}

test "erasing an aisle leaves no mileage, and painting a detour brings a longer one" {
  var desk = desk()
  broken = desk.press("jllle{escape}")
  expect broken.contains("Incomplete: No aisle leads from A to C.")
  expect not broken.contains(" ft")
  expect desk.press("jhalla").contains("0.11 mi a day")  // 600 feet
}

test "the brush skips a station, and says so" {
  var desk = desk()
  expect desk.press("a").contains("A is in the way.")
  expect not desk.press("l").contains("in the way")
  expect is_aisle(desk.app.plan.layout.aisles, Point { x: 1, y: 0 })
}

test "the cursor stops at the walls, and a small screen follows it" {
  var desk = desk()
  desk.session.resize((32, 8))
  expect desk.press("hk\x1b[1;2CLJ\x1b[A").contains("██[]")
  expect desk.app.cursor == Point { x: 5, y: 1 }
}
