// These run a program that takes four seconds over each L, on a simulated machine.
import system
import server/scenarios { HostProcess, start_command, wait }

fn take_keys(edit taken: Text) {
  ui.on_event(event => {
    match event {
      :key(:char(letter), :plain) => taken.push_char(letter)
      :key(:up, _) => taken.add("^")
      :paste(_) => taken.add("P")
      else => return false
    }

    if event is :key(:char('L'), _) { _ = tasks.uncanceled(forever, () => tasks.sleep(4s)) }
    if event is :key(:char('q'), _) { ui.quit() }
    true
  })
}

fn slow_program() -> u8 {
  var taken = ""
  (ending, _) = terminal.full_screen(15m, screen => {
    run(edit taken, screen, ui.Options { uses_alt: false }, (edit draft, edit provider) => {
      with ui.View = edit provider { take_keys(edit draft) }
    })
  }) catch _ {
    return 1
  }

  Log.line("{system.unquoted_line("{ending.name} after {taken}.")}")
  0
}

fn start_typing(keys: Str) -> HostProcess {
  program = start_command("", has_terminal: true)
  wait(1s)
  program.type_text(keys)
  program
}

fn ends_with(program: HostProcess, time: Duration, message: Str) -> Bool {
  program.wait_for_exit(time) == 0 and program.stderr().contains(message)
}

test "keys that are read ahead all arrive, in order, and a pasted Ctrl-C stops nothing"
    with scenarios {
  scenarios.run(slow_program, autostart: false, () => {
    program = start_typing("LaLbL\x1b")
    for keys in ["[AL", "\x1b[200~one\x03", "two\x1b[201~L", "c".repeat(5000), "Lq"] {
      wait(2s)
      program.type_text(keys)
    }

    expect ends_with(program, 1m, "quit after LaLbL^LPL{"c".repeat(5000)}Lq.")
  })
}

test "Ctrl-C drops no key if the program is keeping up" with scenarios {
  scenarios.run(slow_program, autostart: false, () => {
    expect ends_with(start_typing("abc\x03d"), 1s, "interrupted after abc.")
  })
}

test "Ctrl-C overtakes slow keys, whatever comes just before it" with scenarios {
  scenarios.run(slow_program, autostart: false, () => {
    program = start_typing("L".repeat(each(100, 10_000)))
    wait(6s)
    before =
      each("", "q", "\x1b", "\x1b[", "\x1b]", "\x1bO", "\x1b]1", "\x1bP", "\x1b[200~a\x1b[201~")
    program.type_text("{before}\x03")
    expect ends_with(program, 10s, "interrupted after LLL.")
  })
}

test "a signal only waits for the key that's in hand" with scenarios {
  scenarios.run(slow_program, autostart: false, () => {
    program = start_typing("L".repeat(100) + "q")
    wait(6s)
    program.signal(each(:int, :term, :hup, :quit))
    expect ends_with(program, 4s, "interrupted after LL.")
  })
}
