// The dialog that suggests swaps. swaps.tests has the rules for which ones it gets.
import server/scenarios { wait, write_file }
import ../app { App }
import ../main { on_machine }
import ../wording
import ../helpers/desk { desk }
import ../helpers/keys { down, letter }
import ../helpers/machine {
  best_swap, compares_as, press, sample_plant, sample_week, screen, start, start_clockwise,
}
import ../helpers/plants { mix_of, street }
import ../helpers/screens { dialog_text, unspaced }

test "a suggested swap saves what it says, and the list is then worked out again" {
  var desk = desk()
  offered = desk.press("s")
  expect offered.contains("200 ft less a day: A and B") and offered.contains("B and C")

  taken = desk.press("{down}\r")
  expect taken.starts_with("200 ft a day")
  expect taken.contains("Swapped B and C. No swap would shorten the travel.")
  expect desk.press("u").starts_with("400 ft a day")
}

test "an incomplete layout gets no suggestions" {
  var desk = desk()
  expect desk.press("xs").contains("until the layout is complete")
}

test "the sample's advice changes when its loop runs clockwise" with scenarios {
  on_machine(() => {
    program = start_clockwise()
    expect best_swap(program).contains("7.92 mi less a day: Weld and Tub")
    expect not screen(program).contains("Wet test and Weld")
    press(program, "\x1bw\x15Loop\r", "Saved Loop")
    expect compares_as(["95930", "55860", "48640", "12300"])
  })
}

const stand = "Washer wet test stand 1"

const cell = "Cabinet line robot cell"

fn with_long_names(file: [u8]) -> Text {
  file.utf8_lossy()
    .replace("Wet test", stand)
    .replace("Weld", "{cell} 1")
    .replace("Drum", "{cell} 2")
}

test "the chosen swap gives both of its stations' whole names" with scenarios {
  on_machine(() => {
    write_file("week.csv", with_long_names(sample_week))
    write_file("plant/layouts.json", with_long_names(sample_plant))
    program = start()
    for (key, saving, number) in [("s", "4.61 mi", 1), (down, "4.25 mi", 2)] {
      program.type_text(key)
      wait(1s)

      // The other swaps' rows name some of the same stations.
      rows = screen(program).lines().map(row => "{row}")
      shown = rows.filter(row => row.contains(saving) or not row.contains("less a day")).join("\n")
      expect shown.contains(saving) and shown.contains(stand) and shown.contains("{cell} {number}")
    }
  })
}

// A name of up to 60 characters, which may be wide ones, and may have spaces to wrap at.
data LongName { length: NameLength, is_wide: Bool, word_length: NameLength }

type NameLength = Int where 1 <= it <= 60

// Only the last character tells the names apart.
fn LongName.ending_in(self, digit: Int) -> Text {
  letter = if @is_wide { "機" } else { "w" }
  List
      .filled_by(@length - 1, i => if i > 0 and i % (@word_length + 1) == 0 { " " } else { letter })
      .join("")
    + "{digit}"
}

test "whichever swap is chosen, the screen has its saving and both whole names" (drawn: LongName) {
  shape = LongName { ..drawn, length: each(drawn.length, 60) }
  names = List.filled_by(7, i => shape.ending_in(i))
  var desk = desk()
  route = "{names[0]}>{names[6]}>{names[1]}>{names[5]}"
  desk.app = App.new(mix_of("Washer,300000000,1,{route}"), street(names.map(name => name[..])))

  // After a swap is taken, its message shares the dialog with the next ones.
  for keys in ["s", down, down, down, down, "\r", down] {
    screen = desk.press(keys)
    some(:swaps(swaps)) = desk.app.dialog else panic("there are swaps to take")
    swap = swaps[desk.app.selected]
    expect screen.contains(wording.distance(swap.saved_feet)) and screen.contains("Esc close")

    shown = dialog_text(screen).replace(unspaced(desk.app.notice), "")
    for index in [swap.first, swap.second] { expect shown.contains(unspaced(names[index])) }
  }
}
