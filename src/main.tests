// Starting and ending the real main, on a simulated machine. src/tests has the other subjects.
import server/scenarios { run_command, start_command, write_file }
import ./helpers/machine { press, small_week }

// Only this file can name main, so the tests of every subject run it through here.
pub fn on_machine(scene: fn()) { scenarios.run(main, autostart: false, scene) }

test "the program shows the mix, and q quits" with scenarios {
  on_machine(() => {
    write_file("week.csv", small_week)
    program = start_command("week.csv plant", has_terminal: true)
    press(program, "", "100 in 13 carts")
    program.type_text("q")
    expect program.wait_for_exit(5s) == 0
  })
}

test "the program says why it can't start" with scenarios {
  on_machine(() => {
    missing = run_command("week.csv plant")
    expect missing.exit_code == 1 and missing.stderr.contains("can't read the product mix")

    write_file("week.csv", "{small_week}Dryer,5,0,Press > Pack\n")
    invalid = run_command("week.csv plant")
    expect invalid.exit_code == 1 and invalid.stderr.contains("line 3")

    write_file("week.csv", small_week)
    write_file("damaged/layouts.json", "shopping list")
    damaged = run_command("week.csv damaged")
    expect damaged.exit_code == 1 and damaged.stderr.contains("layouts.json")

    piped = run_command("week.csv plant")
    expect piped.exit_code == 1 and piped.stderr.contains("can't use the terminal")
  })
}
