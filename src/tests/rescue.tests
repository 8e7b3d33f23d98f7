// Saving unsaved work after Ctrl-C or a signal. test/rescue.py does so while the program is busy.
import io
import sim
import tasks
import unix
import server/scenarios { read_file, wait, write_file }
import ../archive
import ../files
import ../main { on_machine }
import ../saving
import ../helpers/desk { desk }
import ../helpers/folder { plant_files }
import ../helpers/machine {
  build_plant, comparison_rows, interrupt, layouts_in_file, listed, press, sample_week, small_week,
  start, start_carrying_pack, start_with_options,
}

test "Ctrl-C and a signal keep unsaved work, each under a name of its own" with scenarios {
  on_machine(() => {
    write_file("week.csv", small_week)
    first = start()
    press(first, build_plant, "0.15 mi a day")
    first.type_text("\x03")
    expect first.wait_for_exit(5s) == 130

    second = start()
    press(second, "", "no change from Recovered")
    press(second, "x", "Incomplete")
    second.signal(each(:term, :hup))
    _ = second.wait_for_exit(10s)
    expect (read_file("plant/comparison.csv") else "").contains("Washer,13,780,incomplete")
    press(start(), "", "Recovered 2 26 × 18")
  })
}

test "a hangup keeps unsaved work, even after a saved layout was chosen" with scenarios {
  on_machine(() => {
    write_file("week.csv", small_week)
    program = start()
    press(program, "wEmpty\r{build_plant}c", "On screen")
    press(program, "\r", "Open")
    program.signal(:hup)
    _ = program.wait_for_exit(10s)
    press(start(), "", "0.15 mi a day  no change from Recovered")
  })
}

test "Ctrl-C rescues the floor on the screen after its saved layout is deleted" with scenarios {
  on_machine(() => {
    program = start_with_options()
    press(program, "cxy", "Deleted Option B.")
    program.type_text("\x03")
    expect program.wait_for_exit(5s) == 130

    again = start()
    press(again, "c", "Travel a day")
    expect listed(again) == ["Today 26.32", "Option A 21.71", "Recovered 19.66"]
  })
}

test "a new, empty floor isn't rescued until its walls have moved" with scenarios {
  on_machine(() => {
    write_file("week.csv", sample_week)
    first = start()
    press(first, "", "Floor 26 × 18")
    first.type_text("\x03")
    expect first.wait_for_exit(5s) == 130
    scenarios.main_host().edit_disk(disk => with Fs, Disk, FileInfo, FileControl = edit disk {
      expect not io.exists("plant")
    })

    second = start()
    press(second, "f\x1530 x 20\r", "Floor 30 × 20")
    second.type_text("\x03")
    expect second.wait_for_exit(5s) == 130
    expect layouts_in_file().map(saved => saved.name) == ["Recovered"]
    expect comparison_rows().last() == "All products,143,incomplete"
  })
}

test "a carried station is rescued where it was last put down" with scenarios {
  on_machine(() => {
    program = start_carrying_pack()
    program.type_text("\x03")
    expect program.wait_for_exit(5s) == 130

    recovered = layouts_in_file()[1]
    pack = recovered.layout.stations.first_where(station => station.name == "Pack")
    expect recovered.name == "Recovered" and pack?.spot.left == 13
    expect comparison_rows().last() == "All products,143,138970,116530"
  })
}

test "a rescue outwaits another planner's slow save" with files {
  app = desk().app
  io.make_folders("plant")
  (_, message) = tasks.all(
    () => {
      _lock = io.lock("plant/")
      _ = tasks.sleep(each(2s, 12s, 4m))
    },
    () => {
      _ = tasks.sleep(1s)
      saving.rescue(app, plant_files())
    },
  )

  expect message == "the layout was saved as Recovered"
}

// A rescue makes fewer file operations than this.
const rescue_operations = 40

test "a rescue that's slow at any point ends with the work saved, whatever signal follows"
    with scenarios {
  on_machine(() => {
    write_file("week.csv", small_week)
    program = start()
    press(program, "a", "unsaved")
    first: unix.SignalKind? = each(none, :hup)
    second: unix.SignalKind = each(:int, :term, :hup, :quit)
    operation = each(1..=rescue_operations)
    (_, pause) = sim.pause_at_file_operation(
      operation,
      2m,
      () => {
        interrupt(program, first)
        program.wait_for_exit(3m)
      },
      _ => {
        // After 30 s, a file operation fails as it would on a broken disk.
        wait(12s)
        program.signal(second)
        wait(12s)
      },
    )

    if operation == rescue_operations { expect pause is none }
    expect (read_file("plant/layouts.json") else "").contains("Recovered")
    expect program.stderr().contains("the layout was saved as Recovered")
  })
}

test "a rescue that fails says that the layout wasn't saved" with scenarios {
  on_machine(() => {
    write_file("week.csv", small_week)
    program = start()
    press(program, build_plant, "0.15 mi a day")
    write_file("plant/layouts.json", "shopping list")
    program.type_text("\x03")
    expect program.wait_for_exit(5s) == 1 and program.stderr().contains("the layout wasn't saved")
    expect read_file("plant/layouts.json") == "shopping list"
  })
}

test "whatever has become of the folder, an interrupted program leaves its floor saved or says not"
    with scenarios {
  on_machine(() => {
    write_file("week.csv", small_week)
    program = start()
    press(program, "{build_plant}wNow\r", "Saved Now")
    saved = read_file("plant/layouts.json") else panic("it was just saved")
    (meddled, names) = each(
      (saved, "Now"),
      (saved.replace("Now", "Renamed"), "Renamed Recovered"),
      (saved.replace("#", "."), "Now Recovered"),
      (`{"layouts":[]}`, "Recovered"),
      ("shopping list", ""),
    )

    write_file("plant/layouts.json", meddled)
    interrupt(program, each(none, :int, :term, :hup, :quit))
    _ = program.wait_for_exit(10s)
    if names.is_empty() {
      expect program.stderr().contains("the layout wasn't saved")
      return
    }

    layouts = layouts_in_file()
    expect layouts.map(layout => layout.name).join(" ") == names
    expect layouts.last()?.layout == archive.from_json(saved).layouts[0].layout
  })
}
