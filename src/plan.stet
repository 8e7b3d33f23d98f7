// A layout, with all that's worked out from it for one product mix.
import ./layout { Layout }
import ./mix { Mix }
import ./traffic { Traffic, count_traffic }
import ./travel { Gap, Travel, find_gaps, measure }

// The fields can't be changed, so the figures on the screen always belong to the layout beside
// them.
pub type Plan {
  pub readonly layout: Frozen<Layout>,
  pub readonly travel: Travel,
  pub readonly gaps: List<Gap>,
  pub readonly traffic: Traffic,
}

pub fn work_out(layout: Frozen<Layout>, mix: Mix) -> Frozen<Plan> {
  travel = measure(layout.value, mix)
  gaps = find_gaps(layout.value, mix, travel.lengths)
  Frozen.of(Plan { layout, travel, gaps, traffic: count_traffic(layout.value, mix) })
}
