// The colors of aisles, stations and changes in mileage.
import extra/tui
import ../app { App }
import ../files
import ../helpers/desk { desk }
import ../helpers/keys { down, escape }
import ../helpers/plants { Plant, mix_of, street }
import ../helpers/screens { colors_of, words_beside }

with files

// The glyph and the color of the first squares in one row of the floor.
fn squares(frame: tui.Frame, y: Size, count: Size) -> List<(Char, tui.Color)> {
  cells =
    frame.runs()[2 + y].flat_map(run => run.text.char_list().map(glyph => (glyph, run.style.color)))
  List.filled_by(count, x => cells[1 + 2 * x])
}

test "aisles run from green to red as they get busier, and the legend says how busy" {
  var desk = desk()
  mix = mix_of("One,25,1,A>B\nTwo,25,1,A>C\nThree,25,1,A>D\nFour,25,1,A>E")
  desk.app = App.new(mix, street(["A", "B", "C", "D", "E"]))
  frame = desk.frame_after("")
  orange = tui.Color.numbered(208)
  expect squares(frame, 1, 10) == [
    ('█', :red),
    ('█', :red),
    ('█', :red),
    ('▓', orange),
    ('▓', orange),
    ('▒', :yellow),
    ('▒', :yellow),
    ('░', :green),
    ('░', :green),
    (':', :usual),
  ]

  expect frame.text().contains(":: none  ░░ to 25  ▒▒ to 50  ▓▓ to 75  ██ to 100")
  expect colors_of(frame, "░░") == [:green, :green] and colors_of(frame, "▒▒") == [:yellow, :yellow]
  expect colors_of(frame, "▓▓") == [orange, orange] and colors_of(frame, "██") == [:red, :red]
}

test "the legend leaves out a level that no number of carts has" {
  var desk = desk()
  desk.app.set_mix(mix_of("Washer,2,1,A>C"))
  expect desk.press("").contains(":: none  ▒▒ to 1  ██ to 2")
}

test "the colors follow a station while it's carried" {
  var desk = desk()
  expect squares(desk.frame_after("\rlll"), 1, 6).map(square => square.1)
    == [:usual, :usual, :usual, :red, :red, :usual]
}

test "a station's color says if it's bolted down, or if it fits where it's held" {
  var desk = desk()
  expect squares(desk.frame_after("bll"), 0, 5).map(square => square.1)
    == [:numbered(246), :usual, :usual, :usual, :numbered(116)]
  expect squares(desk.frame_after("\rl"), 0, 4)[3].1 == :white
  expect squares(desk.frame_after("l"), 0, 5)[4].1 == :magenta
}

test "a saving is green and a longer way is red, in the headline and for each product" {
  var desk = desk()
  desk.app.set_mix(mix_of("Washer,10,1,A>C\nDryer,1,1,B>A"))
  expect colors_of(desk.frame_after("wNow\r"), "no change") == [:usual]

  swapped = desk.frame_after("s{down}\r{escape}")
  expect colors_of(swapped, "-180 ft") == [:green]
  expect colors_of(swapped, "-200 ft") == [:green] and colors_of(swapped, "+20 ft") == [:red]
  expect colors_of(desk.frame_after("w\x15Idea\ru"), "+180 ft") == [:red]
}

test "a saving is green and a longer way is red in the comparison" {
  var desk = desk()
  better = desk.frame_after("wNow\rs\rc")
  expect colors_of(better, "-200 ft").last_items(2) == [:green, :green]
  worse = desk.frame_after("{escape}w\x15Idea\ruc")
  expect colors_of(worse, "+200 ft").last_items(2) == [:red, :red]
}

test "cutting a station off shows in red, and as a saving nowhere" {
  var desk = desk()
  cut_off = desk.frame_after("wNow\rjlllle{escape}")
  expect colors_of(cut_off, "Incomplete") == [:red]
  expect squares(cut_off, 0, 5)[4].1 == :numbered(203)

  compared = desk.frame_after("c")
  expect words_beside(compared.text(), "│ Now") == "400 ft incomplete"
  expect words_beside(compared.text(), "│ Washer") == "400 ft incomplete"
  for frame in [cut_off, compared] {
    expect frame.runs().all(row => row.all(run => run.style.color != :green))
  }
}

test "a product's saving isn't green while a station has no aisle access" {
  var desk = desk()
  _ = desk.press("wNow\r")

  // C moves next to A, and its pickup door is turned to the wall.
  cut_off = desk.frame_after("llll\rhhhpp\r")
  expect cut_off.text().starts_with("Incomplete: C has no aisle at its pickup door.")
  expect colors_of(cut_off, "-300 ft") == [:usual]
  expect colors_of(desk.frame_after("c"), "-300 ft").last() == :usual
}

fn is_quiet_aisle(text: Str) -> Bool {
  var rest = "{text}"
  for arrow in ["↑", "→", "↓", "←"] { rest = rest.replace("░{arrow}", "") }
  rest.replace("░", "").is_blank()
}

test "whatever it's compared with, only the quiet aisles of an incomplete layout are green" (
  saved: Plant,
  changed: Plant,
) {
  var desk = desk()
  desk.app = App.new(saved.mix(), saved.layout())
  _ = desk.press("wNow\r")

  // Opening the saved layout makes it the baseline, and undo brings the other one back.
  desk.app = App.new(saved.mix(), changed.layout())
  _ = desk.press("c\ryu")

  // A new station in the corner, carried or put down, has a door that faces the wall.
  corner = "e{escape}n\x15Spare\r[[[--pp"
  frame = desk.frame_after(each("", "c", corner, "{corner}\rc"))
  if not frame.text().starts_with("Incomplete") { return }
  for row in frame.runs() {
    for run in row {
      if run.style.color == :green { expect is_quiet_aisle(run.text) }
    }
  }
}
