// Drives the real program on the simulated machine that `on_machine` provides.
import unix
import extra/tui
import server/scenarios { HostProcess, becomes_true, read_file, start_command, wait, write_file }
import ../archive { Saved }
import ./plants { header }
import ./screens { status_line }

pub const small_week = "{header}Washer,100,8,Press > Pack\n"

// Places both stations, six squares apart, and paints an aisle between their doors.
pub const build_plant = "n\r\rLln\r\rjjjlaHh"

pub const sample_week: [u8] = embed "../../examples/week.csv"

pub const sample_plant: [u8] = embed "../../examples/plant/layouts.json"

pub const take_best_swap = "s\r\x1b"

pub fn write_sample(mix: Str = "week.csv", layouts: Str = "plant/layouts.json") {
  write_file(mix, sample_week)
  write_file(layouts, sample_plant)
}

pub fn return_all_carts() {
  week_text = read_file("week.csv") else panic("it was just written")
  write_file(
    "week.csv",
    week_text.replace("route\n", "route,carts_return\n").replace("Shipping\n", "Shipping,yes\n"),
  )
}

pub fn start() -> HostProcess { start_command("week.csv plant", has_terminal: true) }

pub fn start_on_sample() -> HostProcess {
  write_sample()
  program = start()
  press(program, "", "26.32 mi a day  no change from Today")
  program
}

// Starts on the sample plant, and saves it after each of its two best swaps.
pub fn start_with_options() -> HostProcess {
  program = start_on_sample()
  press(program, "s\r\x1bw\x15Option A\r", "Saved Option A")
  press(program, "s\r\x1bw\x15Option B\r", "Saved Option B")
  program
}

// Starts on the sample plant, and makes its central loop run clockwise.
pub fn start_clockwise() -> HostProcess {
  program = start_on_sample()
  press(program, "LljjjjoLLlllJjjjjHHhhhKkkkk\x1b", "40.29 mi a day  +13.97 mi from Today")
  program
}

// Takes the best swap, moves Pack a square to the west, and then holds it a square further.
pub fn start_carrying_pack() -> HostProcess {
  program = start_on_sample()
  expect status_line(screen_after(program, "{take_best_swap}LLLj h")).ends_with("Here: +0.36 mi.")
  expect screen_after(program, " ").starts_with("22.07 mi a day")
  press(program, " h", "Enter put down")
  program
}

pub fn screen(program: HostProcess) -> Text {
  var pane = tui.Pane.new(80, 24, 0)
  _ = pane.push(program.terminal_output().bytes)
  pane.frame(0).text()
}

// Types the keys, and waits for the screen to show the text.
pub fn press(program: HostProcess, keys: Str, expected: Str) {
  program.type_text(keys)
  expect becomes_true(5s, () => screen(program).contains(expected))
}

// Types the keys, and returns the screen once it has settled.
pub fn screen_after(program: HostProcess, keys: Str) -> Text {
  program.type_text(keys)
  wait(1s)
  screen(program)
}

pub fn quit(program: HostProcess) {
  program.type_text("\x1bq")
  expect program.wait_for_exit(5s) == 0
}

// With no signal, this is Ctrl-C on the screen.
pub fn interrupt(program: HostProcess, signal: unix.SignalKind?) {
  if signal is some(kind) { program.signal(kind) } else { program.type_text("\x03") }
}

// The first line of the suggestions.
pub fn best_swap(program: HostProcess) -> Text {
  press(program, "s", "Suggested swaps")
  shown = screen(program)
  "{shown.lines().first_where(line => line.contains("less a day")) else ""}"
}

// The name and the saved mileage in each row of the comparison's upper list.
pub fn listed(program: HostProcess) -> List<Text> {
  shown = screen(program)
  (_, some(rest)) = shown.cut_text("│ Layout ") else panic("no comparison is in {shown}")
  rows = rest.lines()[1..].split_where(line => line.contains("│ ───"))[0]
  rows.map(row => {
    (_, some(cells)) = row.cut_text("│ ") else panic("{row} has no border")
    cells.cut_text(" mi").0.words().list().join(" ")
  })
}

// The saved layouts, as a new start lists them.
pub fn listed_at_next_start() -> List<Text> {
  program = start()
  press(program, "c", "Travel a day")
  listed(program)
}

pub fn layouts_in_file() -> List<Saved> {
  archive.from_json(read_file("plant/layouts.json") else panic("a layout has been saved")).layouts
}

pub fn comparison_rows() -> List<Text> {
  text = read_file("plant/comparison.csv") else panic("the comparison has been written")
  text.lines().map(row => "{row}")
}

// Whether the comparison has these feet for the sample's four products, in its last column.
pub fn compares_as(feet: [Text]) -> Bool {
  rows = read_file("plant/comparison.csv") else return false
  rows.lines()[1..5].map(row => "{row.cut_last(',').1 else ""}") == feet
}
