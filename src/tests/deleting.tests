// Deleting a layout from the comparison. files.tests has the faults of the disk.
import file_details
import io
import server/scenarios { HostProcess, read_file }
import ../files
import ../main { on_machine }
import ../helpers/desk { comparing, desk }
import ../helpers/folder { saved_layouts, saved_names }
import ../helpers/keys { down, escape, up }
import ../helpers/machine {
  comparison_rows, listed, press, quit, return_all_carts, screen, start, start_with_options,
}
import ../helpers/plants { mix_of, street }
import ../helpers/screens { first_line, words_beside }

const all_three: List<Text> = ["Today 26.32", "Option A 21.71", "Option B 19.66"]

// The question tells which layout is chosen.
fn expect_chosen(program: HostProcess, name: Str) {
  press(program, "x", "Delete this layout?")
  expect screen(program).contains("│ {name}  ")
  press(program, "n", "Travel a day")
}

test "x asks about the upper list's layout from either list, and n or Esc keeps it" with scenarios {
  on_machine(() => {
    program = start_with_options()
    before = (read_file("plant/layouts.json"), read_file("plant/comparison.csv"))
    press(program, "c{up}{up}\t{down}x", "Delete this layout?")
    expect screen(program).contains("│ Today  ")
    press(program, "\r{each("n", "\x1b")}", "Travel a day")
    expect listed(program) == all_three
    expect_chosen(program, "Today")
    expect (read_file("plant/layouts.json"), read_file("plant/comparison.csv")) == before
  })
}

test "only y deletes the layout at the question" with files {
  var desk = comparing(["One", "Two"])
  before = copy Fs.files
  expect desk.press("x{each("\r", " ", "x", "Y", "q", "\t", up)}").contains("Delete this layout?")
  _ = desk.press(each("n", escape))
  expect desk.listed() == (["One", "Two"], "Two") and Fs.files == before
}

// The keys come from the screen itself, so a new command or dialog is tried too.
test "whatever is typed, a layout only goes at y, and it's the one in the question" (
  choices: List<u8>,
) with files {
  var desk = comparing(["One", "Two", "Three"])
  var screen = desk.press(each("", "x", "{up}x", "{up}{up}\tx"))
  for choice in choices.first_items(40) {
    before = saved_names()
    asked =
      before.first_where(name => screen.contains("Delete this") and screen.contains("│ {name} "))
    events = desk.session.active_events()
    event = events[choice % events.size]
    desk.session.send_event(event)
    screen = desk.press("")

    after = saved_names()
    if asked is some(gone) and event is :key(:char('y'), _) {
      expect after == before.filter(name => name != gone)
    } else {
      expect before.all(name => after.has(name))
    }

    if desk.session.has_quit() { return }
    if not desk.app.is_unsaved() {
      expect saved_layouts().any(saved => saved.layout == desk.app.plan.layout)
    }
  }
}

test "the question about deleting tells apart two names that the list cuts" with scenarios {
  on_machine(() => {
    program = start_with_options()
    pack = "Spring rearrangement, option with Pack moved"
    tub = "Spring rearrangement, option with Tub moved"
    for name in [pack, tub, "Option C"] { press(program, "w\x15{name}\r", "Saved {name}") }
    press(program, "c{up}x", tub)
    press(program, "y", "Deleted {tub}.")
    expect_chosen(program, "Option C")
    saved = read_file("plant/layouts.json") else ""
    expect saved.contains(pack) and not saved.contains(tub)
  })
}

test "the question about deleting gives the whole of a name that's wider than the screen"
    with files {
  name = each("Z".repeat(300), "Zig Zag ".repeat(30) + "Z")
  var desk = comparing([name])

  // The headline and the floor's title have the start of it too.
  expect desk.press("x").lines()[2..].sum(line => line.count("Z")) == name.count("Z")
}

test "the comparison's hints and the help give x, and fit with both lists full" with files {
  var desk = comparing(["L1", "L2", "L3", "L4", "L5", "L6", "L7", "L8"])
  _ = desk.press(escape)
  desk.app.set_mix(mix_of(List.filled_by(12, i => "Model {i},1,1,A>B").join("\n")))
  screen = desk.press("c{up}xy")
  expect screen.contains("Deleted L7.") and screen.contains("│ L8")
  expect words_beside(screen, "Enter open it") == "x delete it Tab other list Esc close"

  help = desk.press("{escape}?")
  expect help.contains("x  delete the chosen layout")
  expect help.contains("Keys") and help.contains("Esc close")
}

test "a deleted layout leaves the list and the comparison file, and frees its name" with scenarios {
  on_machine(() => {
    program = start_with_options()
    press(program, "c", "Travel a day")
    expect listed(program) == all_three
    press(program, "{up}xy", "Deleted Option A.")
    expect listed(program) == ["Today 26.32", "Option B 19.66"]
    expect screen(program).starts_with("19.66 mi a day  no change from Option B")
    expect_chosen(program, "Option B")
    expect comparison_rows()[0].ends_with("Carts a day,Today (feet a day),Option B (feet a day)")
    expect comparison_rows().last() == "All products,143,138970,103830"
    press(program, "\x1bw\x15Option A\r", "Saved Option A")
  })
}

test "after a deletion the layout below is chosen, or else the last" with files {
  (keys, gone, left, chosen) = each(
    (up + up, "One", "Two Three", "Two"),
    (up, "Two", "One Three", "Three"),
    ("", "Three", "One Two", "Two"),
  )

  var desk = comparing(["One", "Two", "Three"])
  expect desk.press("{keys}xy").contains("Deleted {gone}.")
  expect saved_names().join(" ") == left and desk.listed() == (saved_names(), "{chosen}")
}

test "with no layout left, the comparison closes and the status line has the message" with files {
  var desk = comparing(["Now"])
  expect desk.press("xy").lines()[22].trim() == "Deleted Now." and desk.app.dialog is none
  expect desk.press("c").contains("No layout has been saved yet.")
}

test "after the latest layout is deleted, the next start is on the one before" with scenarios {
  on_machine(() => {
    program = start_with_options()
    press(program, "c{up}{up}\r", "Opened Today")
    press(program, "c{down}{down}xy", "Deleted Option B.")
    expect_chosen(program, "Option A")
    expect screen(program).starts_with("26.32 mi a day  no change from Today")
    quit(program)
    press(start(), "", "21.71 mi a day  no change from Option A")
  })
}

test "a deletion writes the comparison for the mix that's loaded now" with scenarios {
  on_machine(() => {
    program = start_with_options()
    return_all_carts()
    press(program, "mc{up}{up}xy", "Deleted Today.")
    expect comparison_rows()[0].ends_with("Carts a day,Option A (feet a day),Option B (feet a day)")
    expect comparison_rows().last() == "All products,143,229260,207660"
  })
}

test "deleting isn't an edit of the floor, and outside the comparison x still is" with files {
  var desk = comparing(["One", "Two"])
  expect desk.press("{up}xy{escape}u").contains("nothing to undo")
  expect desk.app.plan.layout.value == street(["A", "B", "C"])
  expect desk.press("x").contains("A isn't placed.") and saved_names() == ["Two"]
}

test "once its saved layout is deleted, the floor on the screen is unsaved work" with files {
  var desk = desk()
  screen = desk.press("wOne\rs\rw\x15Two\rcxy{escape}")
  expect first_line(screen) == "200 ft a day" and screen.contains("Floor 6 × 3 (unsaved)")
  expect desk.press(each("q", "c\r")).contains("changes that aren't saved")
}

test "a deletion says if the comparison couldn't be written" with files {
  io.make_folders("plant/comparison.csv")
  var desk = comparing(["One", "Two"])
  screen = desk.press("xy")
  expect screen.contains("Deleted Two, but the comparison wasn't written:")
  expect screen.contains("plant/comparison.csv: it's a folder")
  expect desk.listed() == (["One"], "One") and saved_names() == ["One"]
  expect desk.app.is_unsaved()
}

test "a deletion that fails says so, changes nothing and can be tried again" with files {
  var desk = comparing(["One", "Two"])
  if each(true, false) { Fs.free_bytes = 0 } else { Fs.denied = ["plant/layouts.json"] }
  expect desk.press("xy").contains("Not deleted: ")
  expect desk.listed() == (["One", "Two"], "Two") and not desk.app.is_unsaved()
  Fs.free_bytes = 1 << 20
  Fs.denied = []
  expect saved_names() == ["One", "Two"] and desk.press("xy").contains("Deleted Two.")
}

test "nothing is deleted from a folder that can't be written" with scenarios {
  on_machine(() => {
    program = start_with_options()
    scenarios.main_host().edit_disk(disk => with Fs, Disk, FileInfo, FileControl = edit disk {
      file_details.chmod("plant", 0o555)
    })

    press(program, "c{up}xy", "Not deleted: plant/layouts.json: access is denied")
    expect listed(program) == all_three
    quit(program)

    again = start()
    press(again, "c", "Travel a day")
    expect listed(again) == all_three
  })
}
