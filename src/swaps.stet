// Suggests pairs of stations that should trade places.
import ./layout { Layout, is_swap_of }
import ./mix { Leg, Mix, Product }
import ./routes
import ./travel {
  Lengths, are_shortest, can_make, feet_per_square, is_complete, leg_length, length_between,
  measure, product_feet,
}

part swaps_proof

// Only the best few are worth reading, since taking one changes what the others would save.
const max_suggestions = 5

// `first` and `second` are indexes of stations, and `layout` is the result of swapping them.
pub data Swap { first: Size, second: Size, saved_feet: Int, layout: Layout }

// Returns the swaps that save the most, best first. An incomplete layout has no travel to shorten,
// so it gets none.
pub fn suggest(layout: Layout, mix: Mix) -> List<Swap> {
  claim every swap in result { swap.saved_feet > 0 }
  claim every swap in result {
    if measure(swap.layout, mix) returns swapped {
      measure(layout, mix).total is :complete(before)
        and swapped.total is :complete(after)
        and after < before
        and swap.saved_feet == before - after
    }
  }

  claim every swap in result { is_swap_of(layout, swap.layout, swap.first, swap.second) }
  claim every swap in result, station in layout.stations {
    if station.is_bolted { swap.layout.stations.has(station) }
  }

  // A swap that would shorten travel is only left out for five others that save at least as much.
  claim every other: Layout, first: Size, second: Size {
    if is_swap_of(layout, other, first, second)
        and measure(layout, mix).total is :complete(before)
        and measure(other, mix) returns swapped
        and swapped.total is :complete(after)
        and after < before {
      result.any(swap => swap.first == first and swap.second == second)
        or (result.size == 5 and result.all(swap => swap.saved_feet >= before - after))
    }
  }

  claim every i in 0..result.size, j in 0..i {
    result[j].saved_feet >= result[i].saved_feet
      and (result[j].first != result[i].first or result[j].second != result[i].second)
  }

  // These only add up and count, and the limits keep their figures far from overflowing.
  claim never panics except [add_saving, measure, travel.score_product, routes.distances_from]

  travel = measure(layout, mix)
  if travel.total is :incomplete { return [] }

  flows = list_flows(layout, mix)
  ranked = rank(layout, flows, travel.lengths)
  best = ranked.first_items(max_suggestions)
  var swaps = List<Swap>()
  for done, (first, second, saved_feet) in best {
    invariant swaps.size == done
      and every i, swap in swaps { (swap.first, swap.second, swap.saved_feet) == ranked[i] }

    swapped = layout.swapped(first, second)
    proof saving_is_exact(layout, travel.lengths, swapped, mix, flows, first, second)
    swaps.push(Swap { first, second, saved_feet, layout: swapped })
  }

  prove every other: Layout, first: Size, second: Size {
    if is_swap_of(layout, other, first, second)
        and measure(other, mix) returns swapped
        and swapped.total is :complete(after)
        and after < total_feet(flows, travel.lengths) {
      ranked.any(
        entry => entry.0 == first
          and entry.1 == second
          and entry.2 == total_feet(flows, travel.lengths) - after
      )
    }
  } by {
    if is_swap_of(layout, other, first, second) {
      saving_is_exact(layout, travel.lengths, other, mix, flows, first, second)
    }
  }

  swaps
}

// The carts that travel one leg of one product's route, and back if they return. The stations are
// given by their indexes.
data Flow { from: Size, to: Size, carts: Int, carts_return: Bool }

fn Flow.touches(self, station: Size) -> Bool { @from == station or @to == station }

fn list_flows(layout: Layout, mix: Mix) -> List<Flow> {
  proved require every product in mix.products { is_placed(layout, product) }
  claim stand_for_products(result, layout, mix.products)
  claim never panics

  var flows = List<Flow>()
  for done, product in mix.products {
    invariant stand_for_products(flows, layout, mix.products[..done])

    flows.append(product_flows(layout, product))
  }

  flows
}

fn product_flows(layout: Layout, product: Product) -> List<Flow> {
  proved require is_placed(layout, product)
  spec carts = product.daily_quantity.ceil_div(product.cart_size)
  claim stand_for_legs(result, layout, product.legs, carts, product.carts_return)

  var flows = List<Flow>()
  for done, leg in product.legs {
    invariant stand_for_legs(flows, layout, product.legs[..done], carts, product.carts_return)

    (from, to) = (layout.find(leg.from) else never, layout.find(leg.to) else never)
    flows.push(Flow { from, to, carts: product.carts(), carts_return: product.carts_return })
  }

  flows
}

// Returns each pair whose swap would save travel, and the feet that it saves, best first.
fn rank(layout: Layout, flows: [Flow], lengths: Lengths) -> List<(Size, Size, Int)> {
  proved require has_all_pairs(lengths, layout.stations.size, flows)
    and can_drive_all(flows, lengths)
  claim every entry in result { is_saving(entry, layout, flows, lengths) }
  claim every first: Size, second: Size {
    is_listed_if_it_saves(result, layout, flows, lengths, first, second)
  }

  claim every i in 0..result.size, j in 0..i { result[j].2 >= result[i].2 }
  claim has_no_repeats(result)
  claim never panics except [add_saving]

  touching =
    List.filled_by(layout.stations.size, station => flows.filter(flow => flow.touches(station)))
  var savings = List<(Size, Size, Int)>()
  for second in 0..layout.stations.size {
    for first in 0..second {
      // Without this, the first claim needs a long search.
      invariant every entry in savings { is_saving(entry, layout, flows, lengths) }
      invariant has_no_repeats(savings)
        and savings.all(entry => entry.1 < second or (entry.1 == second and entry.0 < first))
      invariant every one: Size, other: Size {
        if other < second or (other == second and one < first) {
          is_listed_if_it_saves(savings, layout, flows, lengths, one, other)
        }
      }

      if layout.can_swap(first, second)
          and feet_saved(proof_only(flows), touching, lengths, first, second) is some(feet)
          and feet > 0 {
        savings.push((first, second, feet))
      }
    }
  }

  savings.sort_with(((_, _, one), (_, _, other)) => one > other)
  savings
}

// A swap moves no doors, so the lengths between spots still hold, and only the flows that touch the
// two stations change. Returns none if one of those could no longer be driven.
fn feet_saved(
  flows: ProofOnly<List<Flow>>,
  touching: [List<Flow>],
  lengths: Lengths,
  first: Size,
  second: Size,
) -> Int? {
  proved require first < second < touching.size
  proved require has_all_pairs(lengths, touching.size, flows) and can_drive_all(flows, lengths)
  proved require touching[first] == flows.filter(flow => flow.touches(first))
  proved require touching[second] == flows.filter(flow => flow.touches(second))
  claim result == saving(flows, lengths, first, second)

  var feet = 0
  for done, flow in touching[first] {
    invariant feet == touching[first][..done].sum(each => flow_saving(lengths, each, first, second))

    feet = add_saving(feet, flow.carts, try flow.squares_saved(lengths, first, second))
  }

  spec by_first = feet
  for done, flow in touching[second] {
    invariant feet
      == by_first
        + touching[second][..done].sum(each => further_saving(lengths, each, first, second))

    if not flow.touches(first) {
      feet = add_saving(feet, flow.carts, try flow.squares_saved(lengths, first, second))
    }
  }

  proof only_touching_flows_count(flows, lengths, first, second)
  feet
}

fn Flow.squares_saved(self, lengths: Lengths, first: Size, second: Size) -> Int? {
  proved require first < second < lengths.loaded.size
  proved require is_square(lengths.loaded, lengths.loaded.size)
  proved require not @carts_return or is_square(lengths.empty, lengths.loaded.size)
  proved require length_between(lengths, @from, @to, @carts_return) is not none

  before = lengths.driven(@from, @to, @carts_return) else never
  before - try lengths.driven(
    spot_after(@from, first, second),
    spot_after(@to, first, second),
    @carts_return,
  )
}

// This could overflow but for the limits on the floor and on a day's trips.
fn add_saving(feet: Int, carts: Int, squares: Int) -> Int {
  feet + carts * squares * feet_per_square
}

fn spot_after(station: Size, first: Size, second: Size) -> Size {
  if station == first { second } else if station == second { first } else { station }
}
