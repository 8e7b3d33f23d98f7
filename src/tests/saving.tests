// Saving a layout, comparing the saved ones and opening one. files.tests has the faults of the
// disk.
import io
import server/scenarios { read_file, write_file }
import ../files
import ../main { on_machine }
import ../helpers/desk { desk }
import ../helpers/keys { down, escape, up }
import ../helpers/machine {
  build_plant, layouts_in_file, press, sample_plant, screen_after, small_week, start,
  start_on_sample,
}
import ../helpers/plants { mix_of }
import ../helpers/screens { status_line, words_beside }

test "a plant is built and saved, and is there at the next start" with scenarios {
  on_machine(() => {
    write_file("week.csv", small_week)
    first = start()
    press(first, "{build_plant}wNow\r", "Saved Now")
    first.type_text("q")
    expect first.wait_for_exit(5s) == 0
    expect (read_file("plant/comparison.csv") else "").contains("Washer,13,780\r\n")
    press(start(), "", "0.15 mi a day  no change from Now")
  })
}

test "after a save, changes are shown against the saved layout" with files {
  var desk = desk()
  saved = desk.press("wNow\r")
  expect saved.contains("Saved Now") and not saved.contains("unsaved")

  changed = desk.press("s\r")
  expect changed.starts_with("200 ft a day  -200 ft from Now")
  expect changed.contains("Now 6 × 3 (unsaved)") and changed.contains("│ 200 ft  -200 ft")
}

test "a blank name saves nothing, and the spaces around a name are dropped" with scenarios {
  on_machine(() => {
    program = start_on_sample()
    expect screen_after(program, "w\x15   \r").contains("Save the layout as")
    expect read_file("plant/layouts.json") == sample_plant.utf8()
    expect read_file("plant/comparison.csv") is none

    press(program, "\x15  Today \r", "Replace it?")
    expect status_line(screen_after(program, "y")) == "Saved Today, and the comparison by product."
    expect layouts_in_file().map(saved => saved.name) == ["Today"]
  })
}

test "a save asks before replacing a saved layout" with files {
  var desk = desk()
  expect desk.press("wNow\rs\rw\r").contains("already saved as Now")
  expect desk.press("n{escape}").contains("-200 ft from Now")
  expect desk.press("w\ry").contains("no change from Now")
}

test "a save that fails says so, and can be tried again" with files {
  var desk = desk()
  Fs.free_bytes = 0
  failed = desk.press("wNow\r")
  expect failed.contains("Not saved") and failed.contains("(unsaved)")
  Fs.free_bytes = 1 << 20
  expect desk.press("\r").contains("Saved Now")
}

test "a save says if the comparison couldn't be written" with files {
  var desk = desk()
  io.make_folders("plant/comparison.csv")
  screen = desk.press("wNow\r")
  expect screen.contains("Saved Now, but not the comparison") and not screen.contains("unsaved")
}

test "an archive that's damaged meanwhile is reported, and the work stays unsaved" with files {
  var desk = desk()
  _ = desk.press("wNow\rx")
  io.save("plant/layouts.json", "shopping list")
  expect desk.press("c").contains("plant/layouts.json: ")
  expect desk.press("w\r").contains("Not saved") and desk.app.is_unsaved()
  expect io.read_text("plant/layouts.json") == "shopping list"
}

test "saved layouts are compared by product, and can be opened" with files {
  var desk = desk()
  expect desk.press("c").contains("No layout has been saved yet.")

  compared = desk.press("wNow\rs\rw\x15Idea\rc{up}")
  expect words_beside(compared, "│ Idea") == "200 ft 200 ft no change"
  expect words_beside(compared, "│ Washer") == "400 ft 200 ft -200 ft"
  expect desk.press("\r").starts_with("400 ft a day  no change from Now")
}

test "each product, each saved layout and each swap shows its own figure" with files {
  var desk = desk()
  desk.app.set_mix(mix_of("Washer,10,1,A>C\nDryer,1,1,B>A"))
  products = desk.press("\rlll").lines()
  expect [4, 7].map(row => words_beside(products[row], "││")) == ["100 ft", "10 ft"]

  offered = desk.press("{escape}wNow\rs")
  expect offered.contains("200 ft less a day: A and B")
    and offered.contains("180 ft less a day: B and C")

  compared = desk.press("{down}\r{escape}w\x15Idea\rc{up}")
  expect words_beside(compared, "│ Now") == "420 ft 240 ft -180 ft"
  expect words_beside(compared, "│ Idea") == "240 ft 240 ft no change"
  expect words_beside(compared, "│ Washer") == "400 ft 200 ft -200 ft"
  expect words_beside(compared, "│ Dryer") == "20 ft 40 ft +20 ft"
}
