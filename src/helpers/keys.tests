// What a terminal sends for the keys that aren't letters, and the letters that move the cursor.
import ../grid { Side }

pub const escape = "\x1b"
pub const up = "\x1b[A"
pub const down = "\x1b[B"

pub table letter(side: Side) -> Str {
  :north => "k"
  :east  => "l"
  :south => "j"
  :west  => "h"
}
