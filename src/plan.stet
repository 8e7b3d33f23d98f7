// A layout, with all that's worked out from it for one product mix.
import ./layout { Layout }
import ./mix { Mix }
import ./traffic { Traffic, count_traffic }
import ./travel { Gap, Travel, empty_feet, find_gaps, is_real, measure, product_empty_feet }

// The fields can't be changed, so the figures on the screen always belong to the layout and the mix
// beside them.
pub type Plan {
  pub readonly layout: Frozen<Layout>,
  pub readonly mix: Frozen<Mix>,
  pub readonly travel: Travel,
  // The part of the total that's driven empty, if there's a total and any product's carts return.
  pub readonly empty_part: Int?,
  pub readonly gaps: List<Gap>,
  pub readonly traffic: Traffic,
}
  claim @travel == measure(@layout.value, @mix.value)
  claim (@empty_part is not none)
    == (@travel.total is :complete(_) and @mix.products.any(product => product.carts_return))
  claim if @empty_part is some(feet) {
    feet
      == @mix.products.sum(product => product_empty_feet(@layout.value, @travel.lengths, product))
  }
  claim @traffic == count_traffic(@layout.value, @mix.value)
  claim every gap in @gaps { is_real(gap, @layout.value, @travel.lengths, @mix.value) }
  // The headline shows the first gap, or the total if there's none.
  claim @gaps.is_empty() == (@travel.total is :complete(_))

pub fn work_out(layout: Frozen<Layout>, mix: Frozen<Mix>) -> Frozen<Plan> {
  claim identical(result.layout, layout) and identical(result.mix, mix)

  travel = measure(layout.value, mix.value)
  empty_part = if travel.total is :complete(_) and mix.has_returns() {
    empty_feet(layout.value, travel.lengths, mix.value)
  } else {
    none
  }

  gaps = find_gaps(layout.value, mix.value, travel.lengths)
  Frozen.of(Plan {
    layout,
    mix,
    travel,
    empty_part,
    gaps,
    traffic: count_traffic(layout.value, mix.value),
  })
}
