// These tests run the real main on a simulated machine.
import file_details
import io
import sim
import unix
import server/scenarios { HostProcess, read_file, run_command, start_command, wait, write_file }
import ./archive
import ./helpers/machine {
  build_plant, comparison_rows, interrupt, layouts_in_file, listed, listed_at_next_start, press,
  sample_week, screen, screen_after, small_week, start, start_on_sample, start_with_options,
  take_best_swap, write_sample,
}
import ./helpers/screens { status_line }

// Only this file can name main, so the tests of every subject run it through here.
pub fn on_machine(scene: fn()) { scenarios.run(main, autostart: false, scene) }

test "it shows the mix, and q quits" with scenarios {
  on_machine(() => {
    write_file("week.csv", small_week)
    program = start_command("week.csv plant", has_terminal: true)
    press(program, "", "100 in 13 carts")
    program.type_text("q")
    expect program.wait_for_exit(5s) == 0
  })
}

test "it says why it can't start" with scenarios {
  on_machine(() => {
    missing = run_command("week.csv plant")
    expect missing.exit_code == 1 and missing.stderr.contains("can't read the product mix")

    write_file("week.csv", "{small_week}Dryer,5,0,Press > Pack\n")
    invalid = run_command("week.csv plant")
    expect invalid.exit_code == 1 and invalid.stderr.contains("line 3")

    write_file("week.csv", small_week)
    write_file("damaged/layouts.json", "shopping list")
    damaged = run_command("week.csv damaged")
    expect damaged.exit_code == 1 and damaged.stderr.contains("layouts.json")

    piped = run_command("week.csv plant")
    expect piped.exit_code == 1 and piped.stderr.contains("can't use the terminal")
  })
}

test "Ctrl-C and a signal keep unsaved work, each under a name of its own" with scenarios {
  on_machine(() => {
    write_file("week.csv", small_week)
    first = start()
    press(first, build_plant, "0.15 mi a day")
    first.type_text("\x03")
    expect first.wait_for_exit(5s) == 130

    second = start()
    press(second, "", "no change from Recovered")
    press(second, "x", "Incomplete")
    second.signal(each(:term, :hup))
    _ = second.wait_for_exit(10s)
    expect (read_file("plant/comparison.csv") else "").contains("Washer,13,780,incomplete")
    press(start(), "", "Recovered 2 26 × 18")
  })
}

test "a hangup keeps unsaved work, even after a saved layout was chosen" with scenarios {
  on_machine(() => {
    write_file("week.csv", small_week)
    program = start()
    press(program, "wEmpty\r{build_plant}c", "On screen")
    press(program, "\r", "Open")
    program.signal(:hup)
    _ = program.wait_for_exit(10s)
    press(start(), "", "0.15 mi a day  no change from Recovered")
  })
}

// A rescue makes fewer file operations than this.
const rescue_operations = 40

test "a rescue that's slow at any point ends with the work saved, whatever signal follows"
    with scenarios {
  on_machine(() => {
    write_file("week.csv", small_week)
    program = start()
    press(program, "a", "unsaved")
    first: unix.SignalKind? = each(none, :hup)
    second: unix.SignalKind = each(:int, :term, :hup, :quit)
    operation = each(1..=rescue_operations)
    (_, pause) = sim.pause_at_file_operation(
      operation,
      2m,
      () => {
        interrupt(program, first)
        program.wait_for_exit(3m)
      },
      _ => {
        // After 30 s, a file operation fails as it would on a broken disk.
        wait(12s)
        program.signal(second)
        wait(12s)
      },
    )

    if operation == rescue_operations { expect pause is none }
    expect (read_file("plant/layouts.json") else "").contains("Recovered")
    expect program.stderr().contains("the layout was saved as Recovered")
  })
}

test "it says so if unsaved work can't be kept" with scenarios {
  on_machine(() => {
    write_file("week.csv", small_week)
    program = start()
    press(program, build_plant, "0.15 mi a day")
    write_file("plant/layouts.json", "shopping list")
    program.type_text("\x03")
    expect program.wait_for_exit(5s) == 1 and program.stderr().contains("the layout wasn't saved")
    expect read_file("plant/layouts.json") == "shopping list"
  })
}

test "Ctrl-C rescues the floor on the screen after its saved layout is deleted" with scenarios {
  on_machine(() => {
    program = start_with_options()
    press(program, "cxy", "Deleted Option B.")
    program.type_text("\x03")
    expect program.wait_for_exit(5s) == 130

    again = start()
    press(again, "c", "Travel a day")
    expect listed(again) == ["Today 26.32", "Option A 21.71", "Recovered 19.66"]
  })
}

test "whatever has become of the folder, an interrupted program leaves its floor saved or says not"
    with scenarios {
  on_machine(() => {
    write_file("week.csv", small_week)
    program = start()
    press(program, "{build_plant}wNow\r", "Saved Now")
    saved = read_file("plant/layouts.json") else panic("it was just saved")
    (meddled, names) = each(
      (saved, "Now"),
      (saved.replace("Now", "Renamed"), "Renamed Recovered"),
      (saved.replace("#", "."), "Now Recovered"),
      (`{"layouts":[]}`, "Recovered"),
      ("shopping list", ""),
    )

    write_file("plant/layouts.json", meddled)
    interrupt(program, each(none, :int, :term, :hup, :quit))
    _ = program.wait_for_exit(10s)
    if names.is_empty() {
      expect program.stderr().contains("the layout wasn't saved")
      return
    }

    layouts = layouts_in_file()
    expect layouts.map(layout => layout.name).join(" ") == names
    expect layouts.last()?.layout == archive.from_json(saved).layouts[0].layout
  })
}

// Starts on the sample plant, in a folder where one of the two files is a link to the other.
fn start_linked() -> HostProcess {
  is_reversed = each(false, true)
  write_sample(layouts: if is_reversed { "plant/comparison.csv" } else { "plant/layouts.json" })
  scenarios.main_host().edit_disk(disk => with Fs, Disk, FileInfo, FileControl = edit disk {
    if is_reversed {
      file_details.make_symlink("comparison.csv", "plant/layouts.json")
    } else {
      file_details.make_symlink("layouts.json", "plant/comparison.csv")
    }
  })

  start()
}

const overwrites = "it would overwrite the saved layouts"

test "a save and a deletion keep the layouts if the comparison is the same file" with scenarios {
  on_machine(() => {
    program = start_linked()
    press(program, "w\x15Z\r", "Saved Z")
    expect listed_at_next_start() == ["Today 26.32", "Z 26.32"]
    expect screen(program).contains("\nSaved Z, but not the comparison: {overwrites}")

    press(program, "cxy", "Deleted Z, but the comparison wasn't written:")
    expect screen(program).contains(overwrites)
    expect listed_at_next_start() == ["Today 26.32"]
  })
}

test "so does a rescue, and it says that the comparison wasn't written" with scenarios {
  on_machine(() => {
    program = start_linked()
    press(program, "s\r", "21.71 mi a day")
    program.type_text("\x03")
    expect program.wait_for_exit(5s) == 130
    expect listed_at_next_start() == ["Today 26.32", "Recovered 21.71"]
    expect program.stderr().contains("saved as Recovered, but not the comparison: {overwrites}")
  })
}

test "the status line gives what failed, the reason and the line" with scenarios {
  on_machine(() => {
    write_sample("examples/week.csv", "examples/plant/layouts.json")
    write_file("examples/plant/comparison.csv/inside", "")
    program = start_command("examples/week.csv examples/plant", has_terminal: true)
    press(program, "", "26.32 mi")
    write_file("examples/week.csv", concat([sample_week, "X,1.5,3,Press > Pack\n"]))
    press(program, "m", "Mix not changed:")
    for part in ["daily_quantity", "must be a whole number", "line 6"] {
      expect screen(program).contains(part)
    }

    press(program, "cxy", "Deleted Today, but the comparison wasn't written:")
    expect screen(program).contains("it's a folder")
    press(program, "wOption A\r", "Saved Option A, but not the comparison:")
    expect screen(program).contains("it's a folder")
  })
}

// Takes the best swap, moves Pack a square to the west, and then holds it a square further.
fn start_carrying_pack() -> HostProcess {
  program = start_on_sample()
  expect status_line(screen_after(program, "{take_best_swap}LLLj h")).ends_with("Here: +0.36 mi.")
  expect screen_after(program, " ").starts_with("22.07 mi a day")
  press(program, " h", "Enter put down")
  program
}

test "a carried station is rescued where it was last put down" with scenarios {
  on_machine(() => {
    program = start_carrying_pack()
    program.type_text("\x03")
    expect program.wait_for_exit(5s) == 130

    recovered = layouts_in_file()[1]
    pack = recovered.layout.stations.first_where(station => station.name == "Pack")
    expect recovered.name == "Recovered" and pack?.spot.left == 13
    expect comparison_rows().last() == "All products,143,138970,116530"
  })
}

test "q puts a carried station back before it asks" with scenarios {
  on_machine(() => {
    shown = screen_after(start_carrying_pack(), "q\x1b")
    expect shown.starts_with("22.07 mi a day") and shown.lines()[23].starts_with("n new")
  })
}

test "a new, empty floor isn't rescued until its walls have moved" with scenarios {
  on_machine(() => {
    write_file("week.csv", sample_week)
    first = start()
    press(first, "", "Floor 26 × 18")
    first.type_text("\x03")
    expect first.wait_for_exit(5s) == 130
    scenarios.main_host().edit_disk(disk => with Fs, Disk, FileInfo, FileControl = edit disk {
      expect not io.exists("plant")
    })

    second = start()
    press(second, "f\x1530 x 20\r", "Floor 30 × 20")
    second.type_text("\x03")
    expect second.wait_for_exit(5s) == 130
    expect layouts_in_file().map(saved => saved.name) == ["Recovered"]
    expect comparison_rows().last() == "All products,143,incomplete"
  })
}

test "a long path loses its middle on the screen, and is whole at a start that fails"
    with scenarios {
  on_machine(() => {
    path = "weekly-mixes-for-the-north-plant/".repeat(6) + "week.csv"
    reason = "cart_size: must be at least 1, on line 6"
    write_sample(mix: path)
    program = start_command("{path} plant", has_terminal: true)
    press(program, "", "26.32 mi")
    write_file(path, concat([sample_week, "X,5,0,Press > Pack\n"]))

    rows = screen_after(program, "m").lines().map(row => "{row.trim()}")
    expect rows[19].starts_with("Carts a day") and rows[20] == "Mix not changed:"
    expect rows[21].starts_with("weekly-mixes") and rows[21].contains("…")
    expect rows[21].ends_with("week.csv:") and rows[22] == reason
    expect screen_after(program, "l").lines()[21].starts_with("Carts a day")

    again = run_command("{path} plant")
    expect again.exit_code == 1 and again.stderr.contains("{path}: {reason}")
  })
}
