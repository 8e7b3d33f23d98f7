// Fits a message on the screen, so that a long path or name can't crowd out the reason after it.
import unicode
import extra/term_ui as ui
import extra/tui { Run, Style }
import ./room { max_message_rows }

const warning = Style { color: :yellow }

// Shows a message on as many rows as it needs.
pub fn show(message: Str) {
  ui.with_size(height: :fit, (columns, _) => show_rows(rows(message, columns)))
}

// Shows a message on one row, with as much of `detail` as fits after it.
pub fn show_on_one_row(message: Str, detail: Str) {
  ui.with_size(height: :fit, (columns, _) => {
    ui.label("{shorten(message, max(columns - 1, 0))} {detail}", style: warning)
  })
}

// A message that's laid out before its dialog is drawn, so that the rest can make room for it.
pub type InDialog { message: Text, pub readonly rows: List<Text> }

pub fn InDialog.new(message: Str) -> InDialog {
  InDialog { message, rows: rows(message, room.inner_columns) }
}

// A terminal that's too narrow for the dialog squeezes it, and then those rows wouldn't fit.
pub fn InDialog.show(self) {
  ui.with_size(height: :fit, (columns, _) => {
    if columns == room.inner_columns {
      show_rows(@rows)
    } else {
      show_rows(rows(@message, columns))
    }
  })
}

fn show_rows(all: [Text]) {
  for row in all { ui.label(row, style: warning) }
}

// A row ends between clauses if it can, so that "on line 6" or "it's a folder" stays in one piece.
fn rows(message: Str, columns: Size) -> List<Text> {
  var all = List<Text>()
  for clause in clauses(message) {
    if all.last() is some(last) and tui.display_width("{last}{clause.trim_end()}") <= columns {
      all[all.size - 1].add(clause)
    } else {
      whole = wrap(clause, columns)
      if whole.size <= 2 { all.append(whole) } else { all.push(shorten(clause, columns)) }
    }
  }

  if all.size <= max_message_rows { return all }

  // Only a name of many clauses gets here. What failed comes before it, and the reason after.
  var ends = copy all.first_items(max_message_rows / 2)
  ends.push("…")
  ends.extend(all.last_items(max_message_rows / 2 - 1))
  ends
}

// Each clause keeps its closing mark and the space after it. An empty message has an empty clause.
fn clauses(message: Str) -> List<Text> {
  var found = List<Text>(), clause = ""
  for character in message.chars {
    if [": ", ", ", ". "].any(mark => clause.ends_with(mark)) {
      found.push(replace(edit clause, ""))
    }

    clause.push_char(character)
  }

  found.push(clause)
  found
}

fn wrap(text: Str, columns: Size) -> List<Text> {
  if text.is_empty() { return [""] }
  tui.wrap([Run { text }], columns)
    .map(row => "{tui.without_line_break(row.map(run => run.text).join(""))}")
}

// Leaves out the middle of a clause that's too wide. That's where its path or name is.
fn shorten(clause: Str, columns: Size) -> Text {
  if tui.display_width(clause) <= columns { return clause }
  unicode.truncate(clause, columns / 2) + unicode.truncate_start(clause, columns / 2, ellipsis: "")
}
