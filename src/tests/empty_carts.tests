// Carts that drive back empty. travel.tests and traffic.tests have the rules for their routes.
import io
import server/scenarios { HostProcess, write_file }
import ../files
import ../main { on_machine }
import ../helpers/desk { Desk, ring_desk }
import ../helpers/keys { escape }
import ../helpers/machine {
  best_swap, compares_as, press, return_all_carts, screen, screen_after, start, start_clockwise,
  write_sample,
}
import ../helpers/plants { returns_header }
import ../helpers/screens { first_line, status_line, words_beside }

// Loads a mix of one product, Washer, that goes from Press to Pack. Returns the screen.
fn Desk.load_washer(edit self, carts_return: Str, quantity: Int = 25) -> Text {
  io.save("week.csv", "{returns_header}Washer,{quantity},10,Press > Pack,{carts_return}")
  @press("m")
}

test "the headline gives the empty part, if any product's carts return" with files {
  var desk = ring_desk(each("#####", "##v##"))
  expect first_line(desk.press("")) == "120 ft a day"
  expect first_line(desk.load_washer(each("", "no"))) == "120 ft a day"
  expect first_line(desk.load_washer("YES", quantity: 0)) == "0 ft a day (0 ft empty)"
  expect first_line(desk.load_washer("YES")) == "240 ft a day (120 ft empty)"

  refused = desk.load_washer("maybe")
  expect refused.contains("Mix not changed: week.csv: line 2: carts_return")
  expect first_line(refused) == "240 ft a day (120 ft empty)"
}

test "carts return between one station's own doors, unless the column is misspelled"
    with scenarios {
  on_machine(() => {
    rework = "{returns_header}Rework,25,10,Paint > Paint,yes\n"
    write_sample()
    write_file("week.csv", rework)
    returning = screen_after(start(), "")
    expect returning.starts_with("300 ft a day (150 ft empty)")
    expect returning.lines()[21].trim().ends_with("to 6")

    write_file("week.csv", rework.replace("carts_return", "cart_return"))
    ignored = screen_after(start(), "")
    expect first_line(ignored) == "150 ft a day  no change from Today"
    expect status_line(ignored) == "Open floor"  // A message would take its place.
  })
}

test "empty carts go round a one-way aisle, on the screen and in what's saved" with files {
  var desk = ring_desk("#####")
  _ = desk.load_washer("yes")
  painted = desk.press("wNow\rollll{escape}")
  expect first_line(painted) == "360 ft a day (240 ft empty)  +120 ft from Now"
  expect painted.contains("Aisle: 6 carts a day\n")
  expect desk.press("hh").contains("Aisle: 3 carts a day, one-way east")

  expect words_beside(desk.press("w\x15Loop\rc"), "│ Washer") == "360 ft 360 ft no change"
  expect io.read_text("plant/layouts.json").contains(`">>>>#"`)
  expect io.read_text("plant/comparison.csv").contains("Washer,3,240,360\r\n")
  expect first_line(desk.press("{escape}u")) == "240 ft a day (120 ft empty)  -120 ft from Loop"
}

test "a carried station's preview counts the empty carts" with files {
  var desk = ring_desk(">>>>#")
  _ = desk.load_washer("yes")
  carried = desk.press("k\rl")
  expect first_line(carried) == "360 ft a day (270 ft empty)"
    and carried.contains("Here: no change.")
}

test "a swap that only helps the loaded carts isn't offered once they return" with files {
  var desk = ring_desk("##<##")
  offered = desk.press("s")
  expect offered.starts_with("240 ft a day")
    and offered.contains("120 ft less a day: Press and Pack")
  _ = desk.press(escape)
  expect first_line(desk.load_washer("yes")) == "360 ft a day (120 ft empty)"
  expect desk.press("s").contains("No swap would shorten the travel.")
}

test "with no way back the layout is incomplete, until its aisle is painted two-way" with files {
  var desk = ring_desk(">>>>#", "##.##")
  expect first_line(desk.press("")) == "120 ft a day"
  for quantity in [0, 25] {
    expect first_line(desk.load_washer("yes", quantity))
      == "Incomplete: No way back from Pack to Press for empty carts."
  }

  stranded = desk.press("h")
  expect stranded.contains("Aisle: 3 carts a day, one-way east") and not stranded.contains(" ft")
  expect first_line(desk.press("aL")) == "240 ft a day (120 ft empty)"
}

test "a leg with no way there gives one reason, and puts no carts on any aisle" with files {
  var desk = ring_desk("#<<<<", "##.##")
  expect first_line(desk.load_washer(each("yes", "no")))
    == "Incomplete: No aisle leads from Press to Pack."
  expect desk.app.plan.traffic.peak == 0
}

fn floor_of(program: HostProcess) -> List<Text> {
  screen(program).lines()[2..20].map(line => "{line.cut_text("││").0}")
}

test "the sample's carts return round the loop, and a rescue keeps its arrows" with scenarios {
  on_machine(() => {
    program = start_clockwise()
    return_all_carts()
    press(program, "m", "97.27 mi a day (56.98 mi empty)  +44.63 mi from Today")
    floor = floor_of(program)
    expect best_swap(program).contains("0.95 mi less a day: Drum and Heat test")
    press(program, "\x1bc", "52.64 mi")
    program.type_text("\x03")
    expect program.wait_for_exit(5s) == 130
    expect compares_as(["203520", "145320", "126920", "37800"])

    again = start()
    press(again, "", "97.27 mi a day (56.98 mi empty)  no change from Recovered")
    press(again, "Lljjjj", "one-way east")
    expect floor_of(again) == floor
  })
}
