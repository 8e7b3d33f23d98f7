// Reads the parts of a screen of 80 by 24.
import extra/tui

pub fn first_line(screen: Str) -> Text { "{screen.lines()[0].trim()}" }

pub fn status_line(shown: Str) -> Text { "{shown.lines()[22].trim()}" }

// The words that follow this text on the screen, up to the next border.
pub fn words_beside(screen: Str, text: Str) -> Text {
  (_, some(rest)) = screen.cut_text(text) else panic("{text} isn't in {screen}")
  rest.cut_text("│").0.words().list().join(" ")
}

// What's inside the open dialog, without the spaces that wrapping would change.
pub fn dialog_text(screen: Str) -> Text {
  rows = screen.lines().map(line => line.split_text("│").list())
  unspaced(rows.filter_map(row => row.first_where(part => tui.display_width(part) == 70)).join(""))
}

pub fn unspaced(text: Str) -> Text { text.replace(" ", "") }

// The color of each place on the screen that has this text, from the top down.
pub fn colors_of(frame: tui.Frame, text: Str) -> List<tui.Color> {
  frame.runs()
    .flat_map(row => row.filter(run => run.text.contains(text)).map(run => run.style.color))
}
