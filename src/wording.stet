// How distances are written for people.
import ./travel { Score }

const feet_per_mile = 5280

// Short distances are in feet, so that none is rounded to nothing.
pub fn distance(feet: Int) -> Text {
  if feet < feet_per_mile / 10 { return "{feet} ft" }
  hundredths = feet.mul_div(100, feet_per_mile, :half_up) else panic("miles are fewer than feet")
  "{(hundredths / 100).with_commas()}.{(hundredths % 100).zero_pad(2)} mi"
}

pub fn score(score: Score) -> Text {
  if score is :complete(feet) { distance(feet) } else { "incomplete" }
}

// How far `now` is above or below `before`, or none unless both are complete.
pub fn change(before: Score, now: Score) -> Text? {
  claim (result is none) == (before is :incomplete or now is :incomplete)

  (:complete(old_feet), :complete(feet)) = (before, now) else return none
  if feet == old_feet { return "no change" }
  sign = if feet > old_feet { "+" } else { "-" }
  "{sign}{distance((feet - old_feet).abs())}"
}

test "an incomplete layout never shows a saving" {
  expect change(:complete(100), :complete(70)) == "-30 ft"
  expect change(:complete(100), :complete(5380)) == "+1.00 mi"
  expect change(:complete(100), :incomplete) is none
  expect change(:incomplete, :complete(100)) is none
}

test "distances are in feet up to a tenth of a mile" {
  expect [0, 520, 530, 5279, 7920, 52_800_000].map(feet => distance(feet))
    == ["0 ft", "520 ft", "0.10 mi", "1.00 mi", "1.50 mi", "10,000.00 mi"]
}
