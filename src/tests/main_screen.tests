// What the main screen shows, the cursor, the walls and the help.
import ../app { App }
import ../grid { Point }
import ../helpers/desk { desk, ring_desk }
import ../helpers/keys { escape, up }
import ../helpers/plants { mix_of }
import ../helpers/screens { colors_of }

test "the screen shows the mileage, the products and the busy aisle" {
  var desk = desk()
  screen = desk.press("j")
  expect screen.contains("400 ft a day") and screen.contains("95 in 10 carts")
  expect screen.contains("[]████████::") and screen.contains("Aisle: 10 carts a day")
}

test "a station is drawn with its name and its doors" {
  var desk = desk()
  desk.app = App.new(mix_of("Washer,1,1,Press>Pack"), app.empty_floor())
  lines = desk.press("n\rdd\rL").lines()
  expect lines[2].starts_with("│  D↓    · []")
  expect lines[3].starts_with("│ Press  ·")
  expect lines[4].starts_with("│  P↓    ·")
}

test "an arrow is drawn beside its square's shading, and in its color" {
  var desk = ring_desk("#>v^#", "#<###")
  frame = desk.frame_after("k")
  expect frame.text().contains("│███→█↓█↑██") and frame.text().contains("│:::←::::::")
  expect colors_of(frame, "█→█↓█↑") == [:red] and colors_of(frame, ":←") == [:usual]
}

test "the cursor stops at the walls, and a small screen follows it" {
  var desk = desk()
  desk.session.resize((32, 8))
  expect desk.press("hk\x1b[1;2CLJ{up}").contains("██[]")
  expect desk.app.cursor == Point { x: 5, y: 1 }
}

test "the walls can move, but not through a station" {
  var desk = desk()
  expect desk.press("f\x15{each("251x9", "0x9", "9", "9x9x9", "axb")}\r").contains("from 1 to 250")
  expect desk.press("\x154 x 3\r").contains("C is in the way.")
  expect desk.press("f\x1540X30\r").contains("Floor 40 × 30")
  expect desk.press("LLJJu").contains("Floor 6 × 3") and desk.app.cursor == Point { x: 5, y: 2 }
}

test "the help fits on the screen, and a long list of products scrolls" {
  var desk = desk()
  desk.app.set_mix(mix_of(List.filled_by(9, i => "Model {i},1,1,A>B").join("\n")))
  expect desk.press("?").contains("marks a bolted station")
  expect not desk.press(escape).contains("Model 8")
  expect desk.press("\x1b[6~").contains("Model 8")
}

test "the hints and the help give the one-way key, and fit" {
  var desk = desk()
  for keys in ["", "a", "e"] { expect desk.press(keys).lines()[23].contains("o one-way") }
  expect desk.press("o").lines()[23].trim().ends_with("Esc stop")
  expect desk.press(escape).lines()[23].trim().ends_with("q quit")
  help = desk.press("?")
  expect help.contains("o  paint one-way") and help.contains("Keys") and help.contains("Esc close")
}
