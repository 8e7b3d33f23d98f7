// Undo and redo. sessions.tests also compares them with a model.
import ../helpers/desk { desk }

test "undo takes back a whole stroke or a whole move, and redo brings it back" {
  var desk = desk()
  expect desk.press("\rlll\r").contains("100 ft a day")
  expect desk.press("jell").contains("Incomplete")
  expect desk.press("u").contains("100 ft a day")
  expect desk.press("u").contains("400 ft a day")
  expect desk.press("u").contains("nothing to undo")
  expect desk.press("U").contains("100 ft a day")
}

test "a new change ends the redo" {
  var desk = desk()
  expect desk.press("xubU").contains("nothing to redo")
  expect desk.press("bbbuuuuxU").contains("nothing to redo")
}
