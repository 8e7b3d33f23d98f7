// The questions before quitting or opening a layout would drop unsaved work.
import server/scenarios { read_file, write_file }
import ../app { App }
import ../files
import ../main { on_machine }
import ../helpers/desk { desk }
import ../helpers/folder { plant_files }
import ../helpers/keys { escape, up }
import ../helpers/machine {
  press, quit, sample_plant, screen_after, small_week, start, start_carrying_pack, start_on_sample,
  take_best_swap,
}
import ../helpers/plants { mix_of, street }
import ../helpers/screens { first_line, status_line }

test "q asks before it discards changes" with scenarios {
  on_machine(() => {
    write_file("week.csv", small_week)
    program = start()
    press(program, "aq", "aren't saved")
    program.type_text("y")
    expect program.wait_for_exit(5s) == 0 and read_file("plant/layouts.json") is none
  })
}

test "q puts a carried station back before it asks" with scenarios {
  on_machine(() => {
    shown = screen_after(start_carrying_pack(), "q\x1b")
    expect shown.starts_with("22.07 mi a day") and shown.lines()[23].starts_with("n new")
  })
}

test "the question before quitting can save the layout" with files {
  var desk = desk()
  expect desk.press("qwNow\r").contains("Saved Now") and not desk.session.has_quit()
  _ = desk.press("q")
  expect desk.session.has_quit()
}

test "a look at a saved layout doesn't let q drop the unsaved one" with files {
  var desk = desk()
  _ = desk.press("wNow\rs\rc\r{escape}")
  expect desk.press("q").contains("changes that aren't saved") and not desk.session.has_quit()
}

test "opening a layout doesn't lose the one on the screen" with files {
  var desk = desk()
  expect desk.press("wNow\rs\rc\r").contains("Open Now?")
  expect desk.press("y").contains("Press u to get your unsaved layout back.")
  expect desk.press("u").starts_with("200 ft a day")
}

test "the question before opening can save the layout" with files {
  var desk = desk()
  expect desk.press("wNow\rs\rc\rw\x15Idea\r").starts_with("200 ft a day  no change from Idea")
}

test "opening the very layout that's on the screen asks nothing, and leaves nothing to get back"
    with files {
  var desk = desk()
  opened = desk.press("wNow\rs\rw\x15Idea\ruc{up}\r")
  expect opened.contains("Opened Now.") and not opened.contains("Press u")
}

// The keys come from the screen itself, so a new command or dialog is tried too.
test "unsaved work stays until it's saved, or the planner agrees to drop it" (choices: List<u8>)
    with files {
  var desk = desk()
  _ = desk.press("wNow\r")
  desk.app = App.new(mix_of("Washer,95,10,A>C"), street(["A", "B", "C", "D"]))
  var screen = desk.press(each("", "c", "q", "s", "w"))
  for choice in choices.first_items(60) {
    work = copy desk.app.plan.layout
    events = desk.session.active_events()
    event = events[choice % events.size]
    has_agreed = screen.contains("changes that aren't saved") and event is :key(:char('y'), _)
    desk.session.send_event(event)
    screen = desk.press("")

    // From here on, nothing would ask about the work or rescue it.
    if desk.session.has_quit() or not desk.app.is_unsaved() {
      archive = plant_files().read_archive()
      expect has_agreed or archive.layouts.any(saved => saved.layout == work)
      return
    }
  }
}

test "a floor is unsaved while the folder can't be read, and saved again once it can" with files {
  var desk = desk()
  _ = desk.press("wNow\r")
  Fs.denied = ["plant/layouts.json"]
  asked = desk.press("q")
  expect asked.contains("Quit?") and asked.contains("(unsaved)")
  expect first_line(asked) == "400 ft a day"
  Fs.denied = []
  _ = desk.press("{escape}q")
  expect desk.session.has_quit()
}

test "while the folder can't be read, w still offers the floor's name" with scenarios {
  on_machine(() => {
    program = start_on_sample()
    write_file("plant/layouts.json", "shopping list")
    asked = screen_after(program, "q")
    expect asked.contains("Quit?") and asked.contains("Floor 26 × 18 (unsaved)")
    expect first_line(asked) == "26.32 mi a day"
    press(program, "w", "│ Today  ")

    _ = screen_after(program, "\x1b")
    write_file("plant/layouts.json", sample_plant)
    expect first_line(screen_after(program, "c")) == "26.32 mi a day  no change from Today"
    quit(program)
  })
}

test "after a failed read, the change in mileage only comes back when a look finds the floor saved"
    with scenarios {
  on_machine(() => {
    program = start_on_sample()
    expect first_line(screen_after(program, take_best_swap))
      == "21.71 mi a day  -4.61 mi from Today"

    write_file("plant/layouts.json", "shopping list")
    failed = screen_after(program, "c")
    expect status_line(failed).contains("must be JSON") and first_line(failed) == "21.71 mi a day"

    write_file("plant/layouts.json", sample_plant)
    compared = screen_after(program, "c")
    expect compared.contains("Travel a day") and first_line(compared) == "21.71 mi a day"
    expect first_line(screen_after(program, "\x1bu")) == "26.32 mi a day"

    found = screen_after(program, "c")
    expect first_line(found).ends_with("no change from Today") and not found.contains("(unsaved)")
  })
}
