// Loading the mix again while the program runs.
import io
import ../files
import ../helpers/desk { desk }
import ../helpers/plants { header }

with files

test "a new mix is measured on both the layout and its baseline" {
  var desk = desk()
  _ = desk.press("wNow\rs\r")
  expect desk.press("m").contains("Mix not changed: can't read the product mix")

  io.save("week.csv", "{header}Dryer,1,1,B>A\nCombo,1,1,A>C")
  expect desk.press("m").starts_with("40 ft a day  -20 ft from Now")
}

test "a new mix reaches the gaps, the traffic, a carried station and an undone layout" {
  var desk = desk()
  io.save("week.csv", "{header}Dryer,3,1,B>C>D")
  expect desk.press("m").starts_with("Incomplete: D isn't placed.")

  io.save("week.csv", "{header}Dryer,3,1,A>B")
  expect desk.press("xmu").starts_with("60 ft a day")
  expect desk.press("j").contains("Aisle: 3 carts a day")
  expect desk.press("k\rL").starts_with("90 ft a day")
}
