// These tests run the real main on a simulated machine.
import server/scenarios { run_command, start_command, write_file }
import ./helpers/machine { press, sample_week, screen, screen_after, small_week, write_sample }

// Only this file can name main, so the tests of every subject run it through here.
pub fn on_machine(scene: fn()) { scenarios.run(main, autostart: false, scene) }

test "it shows the mix, and q quits" with scenarios {
  on_machine(() => {
    write_file("week.csv", small_week)
    program = start_command("week.csv plant", has_terminal: true)
    press(program, "", "100 in 13 carts")
    program.type_text("q")
    expect program.wait_for_exit(5s) == 0
  })
}

test "it says why it can't start" with scenarios {
  on_machine(() => {
    missing = run_command("week.csv plant")
    expect missing.exit_code == 1 and missing.stderr.contains("can't read the product mix")

    write_file("week.csv", "{small_week}Dryer,5,0,Press > Pack\n")
    invalid = run_command("week.csv plant")
    expect invalid.exit_code == 1 and invalid.stderr.contains("line 3")

    write_file("week.csv", small_week)
    write_file("damaged/layouts.json", "shopping list")
    damaged = run_command("week.csv damaged")
    expect damaged.exit_code == 1 and damaged.stderr.contains("layouts.json")

    piped = run_command("week.csv plant")
    expect piped.exit_code == 1 and piped.stderr.contains("can't use the terminal")
  })
}

test "the status line gives what failed, the reason and the line" with scenarios {
  on_machine(() => {
    write_sample("examples/week.csv", "examples/plant/layouts.json")
    write_file("examples/plant/comparison.csv/inside", "")
    program = start_command("examples/week.csv examples/plant", has_terminal: true)
    press(program, "", "26.32 mi")
    write_file("examples/week.csv", concat([sample_week, "X,1.5,3,Press > Pack\n"]))
    press(program, "m", "Mix not changed:")
    for part in ["daily_quantity", "must be a whole number", "line 6"] {
      expect screen(program).contains(part)
    }

    press(program, "cxy", "Deleted Today, but the comparison wasn't written:")
    expect screen(program).contains("it's a folder")
    press(program, "wOption A\r", "Saved Option A, but not the comparison:")
    expect screen(program).contains("it's a folder")
  })
}

test "a long path loses its middle on the screen, and is whole at a start that fails"
    with scenarios {
  on_machine(() => {
    path = "weekly-mixes-for-the-north-plant/".repeat(6) + "week.csv"
    reason = "cart_size: must be at least 1, on line 6"
    write_sample(mix: path)
    program = start_command("{path} plant", has_terminal: true)
    press(program, "", "26.32 mi")
    write_file(path, concat([sample_week, "X,5,0,Press > Pack\n"]))

    rows = screen_after(program, "m").lines().map(row => "{row.trim()}")
    expect rows[19].starts_with("Carts a day") and rows[20] == "Mix not changed:"
    expect rows[21].starts_with("weekly-mixes") and rows[21].contains("…")
    expect rows[21].ends_with("week.csv:") and rows[22] == reason
    expect screen_after(program, "l").lines()[21].starts_with("Carts a day")

    again = run_command("{path} plant")
    expect again.exit_code == 1 and again.stderr.contains("{path}: {reason}")
  })
}
