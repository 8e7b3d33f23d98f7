// Painting and erasing aisles, both two-way and one-way.
import ../app { App }
import ../files
import ../grid { Point, Side }
import ../routes { is_aisle }
import ../helpers/desk { desk, ring_desk }
import ../helpers/keys { escape, letter }
import ../helpers/plants { Plant, aisles_of, ring }

with files

test "erasing an aisle leaves no mileage, and painting a detour brings a longer one" {
  var desk = desk()
  broken = desk.press("jllle{escape}")
  expect broken.contains("Incomplete: No aisle leads from A to C.")
  expect not broken.contains(" ft")
  expect desk.press("jhalla").contains("0.11 mi a day")  // 600 feet
}

test "what the brushes leave on a floor" {
  (keys, upper, lower) = each(
    ("o", "v#<#^", "#.#.#"),    // The arrow under the cursor stays,
    ("oll", ">><#^", "#.#.#"),  // and so does one that's stepped onto.
    ("ohH", "v#<#^", "#.#.#"),  // A wall stops the step.
    ("oL", ">>>>^", "#.#.#"),
    ("ollh", ">><#^", "#.#.#"),
    ("olh", "><<#^", "#.#.#"),
    ("jjlo", "v#<#^", "###.#"),  // Open floor becomes aisle.
    ("jjolll", "v#<#^", ">>>##"),
    ("oolllo{escape}l", "v#<#^", "#.#.#"),  // The brush is lifted by o and by Esc.
    ("all", "####^", "#.#.#"),
    ("ello", "..##^", "#.#.#"),
  )

  var desk = ring_desk("v#<#^", "#.#.#")
  _ = desk.press(keys)
  expect desk.app.plan.layout.value == ring(upper, lower)
}

test "o gives each square that it leaves an arrow, and one u takes them all away" {
  var desk = ring_desk("#####")
  expect desk.press("wNow\rollll{escape}").contains("(unsaved)")
  expect desk.app.plan.layout.value == ring(">>>>#")
  expect desk.press("").contains("Aisle: 3 carts a day\n")
  expect desk.press("hh").contains("Aisle: 3 carts a day, one-way east")
  expect not desk.press("u").contains("unsaved") and desk.app.plan.layout.value == ring("#####")
}

test "the brush skips a station, and says so" {
  var desk = desk()
  expect desk.press("a").contains("A is in the way.")
  expect not desk.press("l").contains("in the way")
  expect is_aisle(desk.app.plan.layout.aisles, Point { x: 1, y: 0 })
}

test "the one-way brush skips a station, and says so" {
  var desk = ring_desk("#####")
  expect desk.press("ok").contains("Press is in the way.")
  expect not desk.press("l").contains("in the way")
  expect desk.press("L").contains("Pack is in the way.")
  expect desk.app.plan.layout.aisles == aisles_of([".>>>.", "^####", "#...#", "#####"])
  _ = desk.press("u")
  expect desk.app.plan.layout.value == ring("#####")
}

test "a long step does what five short ones do" (plant: Plant, sides: List<Side>) {
  var long = desk(), short = desk()
  long.app = App.new(plant.mix(), plant.layout())
  short.app = App.new(plant.mix(), plant.layout())
  tool = each("a", "o", "e", "n\x15Spare\r[[[--")
  expect long.press(tool) == short.press(tool)
  for side in sides.first_items(4) {
    _ = long.press(letter(side).upper_ascii())
    _ = short.press(letter(side).repeat(5))
    expect long.app.cursor == short.app.cursor
    expect long.app.shown().layout == short.app.shown().layout
  }

  expect long.press("\r{escape}u") == short.press("\r{escape}u")
}
