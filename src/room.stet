// How a terminal of 80 by 24 is shared between a dialog and the message at its foot.

const screen_rows = 24

pub const dialog_columns = 72

// The border and a space take two columns on each side.
pub const inner_columns = dialog_columns - 4

// The comparison is the tallest dialog that has messages. Its lists scroll if they're longer than
// this, and the products give way to a long message.
pub const max_layout_rows = 5
const max_product_rows = 9
const min_product_rows = 3

// Its two borders, the two lists' headings, the line between them and the hints.
const fixed_rows = 6

// What's left for the products and the message together.
const shared_rows = screen_rows - fixed_rows - max_layout_rows

// The status line keeps to this too, so that no message pushes the floor off the screen.
pub const max_message_rows = shared_rows - min_product_rows

pub fn product_rows(message_rows: Size) -> Int { min(max_product_rows, shared_rows - message_rows) }

test "the products give up a row for each that a message needs beyond four" {
  expect [1, 4, 5, max_message_rows].map(rows => product_rows(rows)) == [9, 9, 8, 3]
}
