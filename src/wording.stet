// How distances are written for people.
import ./travel { Score }

const feet_per_mile = 5280

// Short distances are in feet, so that none is rounded to nothing.
pub fn distance(feet: Int) -> Text {
  if feet < feet_per_mile / 10 { return "{feet} ft" }
  hundredths = feet.mul_div(100, feet_per_mile, :half_up) else panic("miles are fewer than feet")
  "{(hundredths / 100).with_commas()}.{(hundredths % 100).zero_pad(2)} mi"
}

pub fn score(score: Score) -> Text {
  if score is :complete(feet) { distance(feet) } else { "incomplete" }
}

test "distances are in feet up to a tenth of a mile" {
  expect [0, 520, 530, 5279, 7920, 52_800_000].map(feet => distance(feet))
    == ["0 ft", "520 ft", "0.10 mi", "1.00 mi", "1.50 mi", "10,000.00 mi"]
}
