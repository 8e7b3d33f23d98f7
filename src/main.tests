// These tests run the real main on a simulated machine.
import extra/tui
import server/scenarios { HostProcess, becomes_true, run_command, start_command, write_file }

const week = "product,daily_quantity,cart_size,route\nWasher,100,8,Press > Pack\n"

fn screen(program: HostProcess) -> Text {
  var pane = tui.Pane.new(80, 24, 0)
  _ = pane.push(program.terminal_output().bytes)
  pane.frame(0).text()
}

// Types the keys, and waits for the screen to show the text.
fn press(program: HostProcess, keys: Str, expected: Str) {
  program.type_text(keys)
  expect becomes_true(5s, () => screen(program).contains(expected))
}

test "it shows the mix, and q quits" with scenarios {
  scenarios.run(main, autostart: false, () => {
    write_file("week.csv", week)
    program = start_command("week.csv plant", has_terminal: true)
    press(program, "", "100 in 13 carts")
    program.type_text("q")
    expect program.wait_for_exit(5s) == 0
  })
}

test "it says why it can't start" with scenarios {
  scenarios.run(main, autostart: false, () => {
    missing = run_command("week.csv plant")
    expect missing.exit_code == 1 and missing.stderr.contains("can't read the product mix")

    write_file("week.csv", "{week}Dryer,5,0,Press > Pack\n")
    invalid = run_command("week.csv plant")
    expect invalid.exit_code == 1 and invalid.stderr.contains("line 3")

    write_file("week.csv", week)
    piped = run_command("week.csv plant")
    expect piped.exit_code == 1 and piped.stderr.contains("can't use the terminal")
  })
}
