// The color of a change in mileage, on the main screen and in the comparison.
import extra/tui { Style }
import ./plan { Plan }
import ./travel { Score }

// `now` is the plan's total, or the figure of one of its products.
pub fn change_style(before: Score, now: Score, plan: Plan) -> Style {
  // An incomplete layout never gets the green of a saving, however short its other trips are.
  claim if now is :incomplete or not plan.gaps.is_empty() { result.color != :green }

  spec saving = if plan.gaps.is_empty() { tui.Color.green } else { :usual }
  claim result.color == match (before, now) {
    (:complete(was), :complete(feet)) => if feet < was {
      saving
    } else if feet > was {
      :red
    } else {
      :usual
    }
    (:complete(_), :incomplete) => :red
    (:incomplete, :complete(_)) => saving
    (:incomplete, :incomplete) => :usual
  }

  if now.beats(before) and plan.travel.total is :complete(_) { return Style { color: :green } }
  if before.beats(now) { Style { color: :red } } else { Style {} }
}
