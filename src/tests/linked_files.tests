// A comparison.csv that's the same file as layouts.json. files.tests tries every kind of link.
import file_details
import server/scenarios { HostProcess }
import ../main { on_machine }
import ../helpers/machine { listed_at_next_start, press, screen, start, write_sample }

// Starts on the sample plant, in a folder where one of the two files is a link to the other.
fn start_linked() -> HostProcess {
  is_reversed = each(false, true)
  write_sample(layouts: if is_reversed { "plant/comparison.csv" } else { "plant/layouts.json" })
  scenarios.main_host().edit_disk(disk => with Fs, Disk, FileInfo, FileControl = edit disk {
    if is_reversed {
      file_details.make_symlink("comparison.csv", "plant/layouts.json")
    } else {
      file_details.make_symlink("layouts.json", "plant/comparison.csv")
    }
  })

  start()
}

const overwrites = "it would overwrite the saved layouts"

test "a save and a deletion keep the layouts if the comparison is the same file" with scenarios {
  on_machine(() => {
    program = start_linked()
    press(program, "w\x15Z\r", "Saved Z")
    expect listed_at_next_start() == ["Today 26.32", "Z 26.32"]
    expect screen(program).contains("\nSaved Z, but not the comparison: {overwrites}")

    press(program, "cxy", "Deleted Z, but the comparison wasn't written:")
    expect screen(program).contains(overwrites)
    expect listed_at_next_start() == ["Today 26.32"]
  })
}

test "a rescue keeps the layouts if the comparison is the same file, and says so" with scenarios {
  on_machine(() => {
    program = start_linked()
    press(program, "s\r", "21.71 mi a day")
    program.type_text("\x03")
    expect program.wait_for_exit(5s) == 130
    expect listed_at_next_start() == ["Today 26.32", "Recovered 21.71"]
    expect program.stderr().contains("saved as Recovered, but not the comparison: {overwrites}")
  })
}
