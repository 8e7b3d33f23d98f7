// Suggests pairs of stations that should trade places.
import ./layout { Layout, is_swap_of }
import ./mix { Mix }
import ./traffic { flows }
import ./travel { Lengths, feet_per_square, measure }

// Only the best few are worth reading, since taking one changes what the others would save.
const max_suggestions = 5

// `first` and `second` are indexes of stations, and `layout` is the result of swapping them.
pub data Swap { first: Size, second: Size, saved_feet: Int, layout: Layout }

// Returns the swaps that save the most, best first. An incomplete layout has no travel to shorten,
// so it gets none.
pub fn suggest(layout: Layout, mix: Mix) -> List<Swap> {
  claim every swap in result {
    measure(layout, mix).total is :complete(before)
      and measure(swap.layout, mix).total is :complete(after)
      and after < before
      and swap.saved_feet == before - after
  }

  claim every swap in result { is_swap_of(layout, swap.layout, swap.first, swap.second) }
  claim every swap in result, station in layout.stations {
    if station.is_bolted { swap.layout.stations.has(station) }
  }

  travel = measure(layout, mix)
  :complete(feet) = travel.total else return []

  var swaps = List<Swap>()
  ranked = rank(layout, mix, travel.lengths)
  for (first, second, saved_feet) in ranked.first_items(max_suggestions) {
    // `rank` only looks at the legs that change, so its answer is checked by measuring in full.
    swapped = layout.swapped(first, second)
    if saved_feet <= 0 or measure(swapped, mix).total != :complete(feet - saved_feet) {
      panic("a swap's saving was worked out wrongly")
    }

    swaps.push(Swap { first, second, saved_feet, layout: swapped })
  }

  swaps
}

data Flow { from: Size, to: Size, carts: Int }

// Returns each pair whose swap would save travel, and the feet that it saves, best first. The
// layout has to be complete.
fn rank(layout: Layout, mix: Mix, lengths: Lengths) -> List<(Size, Size, Int)> {
  var touching = List.filled(layout.stations.size, List<Flow>())
  for from, sent in flows(layout, mix) {
    for to, carts in sent {
      touching[from].push(Flow { from, to, carts })
      if to != from { touching[to].push(Flow { from, to, carts }) }
    }
  }

  var savings = List<(Size, Size, Int)>()
  for second in 0..layout.stations.size {
    for first in 0..second {
      if layout.can_swap(first, second)
          and feet_saved(touching, lengths, first, second) is some(feet)
          and feet > 0 {
        savings.push((first, second, feet))
      }
    }
  }

  savings.sort_by_int(((_, _, feet)) => -feet)
  savings
}

// A swap moves no doors, so the lengths between spots still hold, and only the flows that touch the
// two stations change. Returns none if one of those could no longer be driven.
fn feet_saved(touching: [List<Flow>], lengths: Lengths, first: Size, second: Size) -> Int? {
  var squares = 0
  for station in [first, second] {
    for flow in touching[station] {
      is_counted = station == second and (flow.from == first or flow.to == first)
      if is_counted { continue }

      before = lengths[flow.from][flow.to] else panic("the layout is complete")
      after = try lengths[spot_after(flow.from, first, second)][spot_after(flow.to, first, second)]
      squares += flow.carts * (before - after)
    }
  }

  squares * feet_per_square
}

fn spot_after(station: Size, first: Size, second: Size) -> Size {
  if station == first { second } else if station == second { first } else { station }
}
