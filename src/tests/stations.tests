// Placing, carrying, removing and bolting stations.
import ../helpers/desk { desk }
import ../helpers/keys { escape, up }
import ../helpers/plants { street }

test "a removed station is offered again, and can be shaped before it's put down" {
  var desk = desk()
  expect desk.press("x").contains("Incomplete: A isn't placed.")
  expect desk.press("n").contains("Not placed yet: A")
  expect desk.press("\r").contains("B is in the way. A: 4 × 3")
  expect desk.press("[[[[[-r").contains("A: 2 × 1, pickup west, drop-off west.")
  expect desk.press("ppp]+[-\r").contains("Incomplete: A has no aisle at its drop-off door.")
  expect desk.press("\rddd\r").contains("400 ft a day")
}

test "Up offers the next station that isn't placed" {
  var desk = desk()
  expect desk.press("xllllxn{up}\r").contains("C: 4 × 3")
}

test "two stations can't have one name" {
  var desk = desk()
  expect desk.press("n B \r").contains("B is already placed.")
}

test "the mileage follows a station while it's carried, and Esc puts it back" {
  var desk = desk()
  carried = desk.press("\rlll")
  expect carried.contains("100 ft a day") and carried.contains("Here: -300 ft.")
  expect desk.press(escape).contains("400 ft a day")
  expect desk.app.plan.layout.value == street(["A", "B", "C"])
}

test "a station can be carried over others and over aisles, but not left there" {
  var desk = desk()
  expect desk.press("\rll\r").contains("B is in the way.")
  expect desk.press("j\r").contains("can't stand on an aisle")
  expect desk.press("j\r").contains("Incomplete: A has no aisle at its pickup door.")
  expect desk.press("\rppdd\r").contains("200 ft a day")
  expect desk.app.tool is :look
}

test "a bolted station can't be picked up or removed" {
  var desk = desk()
  expect desk.press("b").contains("drop-off south, bolted down.")
  expect desk.press(each("\r", "x")).contains("A is bolted down.")
  expect desk.press("b\r").contains("Enter put down")
}
