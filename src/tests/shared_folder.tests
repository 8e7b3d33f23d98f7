// Several planners who use one folder.
import io
import extra/term_ui as ui
import server/scenarios { HostProcess }
import ../archive { Archive, Saved }
import ../files
import ../layout { Layout }
import ../main { on_machine }
import ../helpers/desk { comparing, desk }
import ../helpers/folder { plant_files, saved_names }
import ../helpers/keys { down, escape, up }
import ../helpers/machine {
  comparison_rows, interrupt, listed_at_next_start, press, screen, screen_after, start,
  start_on_sample, start_with_options,
}
import ../helpers/plants { street }
import ../helpers/screens { words_beside }

// Two copies of the program on one folder, which both show Option B.
fn start_two() -> (HostProcess, HostProcess) {
  first = start_with_options()
  second = start()
  press(second, "", "19.66 mi a day  no change from Option B")
  (first, second)
}

test "q asks about a floor whose layout another planner has deleted, and Ctrl-C rescues it"
    with scenarios {
  on_machine(() => {
    (first, second) = start_two()
    press(second, "cxy", "Deleted Option B.")
    press(first, "q", "Quit?")
    first.type_text("\x1b\x03")
    expect first.wait_for_exit(5s) == 130
    expect listed_at_next_start() == ["Today 26.32", "Option A 21.71", "Recovered 19.66"]
    expect comparison_rows().last() == "All products,143,138970,114630,103830"
  })
}

// Saves Today's floor as Option B, either over that layout or after deleting it.
fn reuse_option_b(program: HostProcess) {
  press(program, "c{up}{up}\r", "Opened Today.")
  keys = each("w\x15Option B\ry", "c{down}{down}xy\x1bw\x15Option B\r")
  press(program, keys, "Saved Option B")
}

test "Ctrl-C and a signal rescue a floor whose name now belongs to another" with scenarios {
  on_machine(() => {
    (first, second) = start_two()
    reuse_option_b(second)
    interrupt(first, each(none, :term, :hup))
    _ = first.wait_for_exit(10s)
    expect listed_at_next_start()
      == ["Today 26.32", "Option A 21.71", "Option B 26.32", "Recovered 19.66"]
    expect comparison_rows().last() == "All products,143,138970,114630,138970,103830"
  })
}

test "the comparison notices that the floor's name now belongs to another" with scenarios {
  on_machine(() => {
    (first, second) = start_two()
    reuse_option_b(second)
    press(first, "c", "Travel a day")
    expect screen(first).lines()[0].trim() == "19.66 mi a day"
    expect screen(first).contains("(unsaved)")
    press(first, "\r", "Open Today?")
  })
}

test "a layout that's deleted while the comparison is open is opened as unsaved work"
    with scenarios {
  on_machine(() => {
    (first, second) = start_two()
    press(first, "c{up}{up}", "Travel a day")
    press(second, "c{up}{up}xy", "Deleted Today.")
    press(first, "\r", "Opened Today.")
    expect screen(first).lines()[0].trim() == "26.32 mi a day"
    press(first, "q", "Quit?")
  })
}

test "a floor is still saved after another planner saves the same one over it" with scenarios {
  on_machine(() => {
    (first, second) = start_two()
    press(second, "w\x15Option C\r", "Saved Option C")
    press(second, "w\x15Option B\ry", "Saved Option B")
    (key, exit_code) = each(("q", 0), ("\x03", 130))
    first.type_text(key)
    expect first.wait_for_exit(5s) == exit_code
    expect listed_at_next_start()
      == ["Today 26.32", "Option A 21.71", "Option C 19.66", "Option B 19.66"]
  })
}

test "a layout that was seen to be deleted stays forgotten, even if it's saved again"
    with scenarios {
  on_machine(() => {
    (first, second) = (start_on_sample(), start())
    press(second, "cxy", "Deleted Today.")
    press(first, "c", "No layout has been saved yet.")
    offered = screen_after(first, "w")
    expect offered.contains("Save the layout as") and not offered.contains("Today")

    _ = screen_after(first, "\x1b")
    press(second, "wToday\r", "Saved Today")
    press(first, "q", "Quit?")
    press(first, "\x1bc\r", "Opened Today.")
    first.type_text("q")
    expect first.wait_for_exit(5s) == 0
  })
}

test "another planner's changes don't alter which layout is deleted, or chosen next" with files {
  var first = comparing(["One", "Two", "Three", "Four"])
  _ = first.press("{up}{up}x")
  var second = desk()
  _ = second.press("cxy{escape}wNew\rw\x15Three\ry")
  expect first.press("y").contains("Deleted Two.")
  expect first.listed() == (["Four", "New", "Three"], "Three")
}

test "a layout that another planner has saved over has to be asked about again" with files {
  var first = comparing(["One", "Two"])
  _ = first.press("{up}x")
  var second = desk()
  _ = second.press("s\rwOne\ry")
  refused = first.press("y")
  expect refused.contains("Not deleted: another planner has just saved over One.")
  expect words_beside(refused, "│ One") == "200 ft 400 ft +200 ft"
  expect first.press("xy").contains("Deleted One.") and saved_names() == ["Two"]
}

test "a layout that another planner has deleted leaves the list, and no longer counts as saved"
    with files {
  var first = comparing(["One", "Two"])
  var second = desk()
  _ = second.press("c{down}xy")
  if each(true, false) {
    expect first.press("xy").contains("Not deleted: Two is already gone.")
  } else {
    _ = first.press("{escape}c")
  }

  expect first.listed() == (["One"], "One") and first.app.is_unsaved()
}

// What other planners can do to the folder. The street is told apart by the bolts of its station A.
type Title = one | two

type Floor = loose | bolted | other

type Meddling = saves(Title, Floor) | deletes(Title) | damages | repairs | removes

type Move = change | save(Title) | compare | open(rows_down: u8, meanwhile: Meddling?) | quit

type Turns = List<(Meddling?, Move)> where it.size <= 20

// `archive` is what the folder holds whenever it isn't damaged.
type SharedFolder { archive: Archive = Archive.new(), is_damaged: Bool = false }

fn SharedFolder.meddle(edit self, meddling: Meddling?) {
  if not @is_damaged { @archive = plant_files().read_archive() }
  match meddling else return {
    :saves(title, floor) => {
      var layout = street(if floor is :other { ["C", "B", "A"] } else { ["A", "B", "C"] })
      if floor is :bolted { layout.toggle_bolts(0) }
      @archive.put(Saved { name: title.name, layout: Frozen.of(layout) })
    }
    :deletes(title) => @archive = @archive.without(title.name)
    :damages => @is_damaged = true
    :repairs => @is_damaged = false
    :removes => {
      self = SharedFolder {}
      return io.remove_tree("plant")
    }
  }

  io.make_folders("plant")
  io.save("plant/layouts.json", if @is_damaged { "shopping list" } else { @archive.to_json() })
}

// Whether the folder holds this floor under the name of the layout that was last saved or opened.
// A layout that's found to be deleted or replaced stays forgotten.
fn is_held(floor: Frozen<Layout>, edit last: Saved?) -> Bool {
  archive = plant_files().read_archive() catch _ { return false }
  held = archive.layouts.first_where(saved => saved.name == last?.name)
  is_there = held?.layout == floor
  if is_there { last = held } else if held != last { last = none }
  is_there
}

test "whatever others do to the folder, a floor counts as saved just while it's there by its name" (
  turns: Turns,
) with files {
  var desk = desk(), folder = SharedFolder {}
  var last: Saved? = Saved { name: "one", layout: desk.app.plan.layout }
  _ = desk.press("wone\r")
  for (meddling, move) in turns {
    folder.meddle(meddling)
    floor = copy desk.app.plan.layout
    match move {
      :change => _ = desk.press("b")
      :save(title) => {
        _ = desk.press("w\x15{title.name}\ry")
        if not folder.is_damaged { last = Saved { name: title.name, layout: floor } }
      }
      :compare => expect desk.press("c").contains("(unsaved)") == not is_held(floor, edit last)
      :open(rows_down, meanwhile) => {
        _ = desk.press("c{down.repeat(rows_down % 2)}")
        _ = is_held(floor, edit last)
        some(:compare(listed)) = copy desk.app.dialog else continue
        chosen = listed[desk.app.selected].saved
        folder.meddle(meanwhile)
        is_kept = is_held(floor, edit last) or chosen.layout == floor
        expect desk.press("\r").contains("changes that aren't saved") == not is_kept

        opened = desk.press("y")
        last = copy chosen
        expect desk.app.plan.layout == chosen.layout
        expect opened.contains("(unsaved)") == not is_held(chosen.layout, edit last)
      }
      :quit => {
        _ = desk.press("q")
        expect desk.session.has_quit() == is_held(floor, edit last)

        // The turns go on as if q hadn't been pressed.
        desk.session = ui.Session.new((80, 24))
      }
    }

    _ = desk.press(escape)
  }
}
