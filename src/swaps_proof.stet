// Why the ranking, which only looks at the flows that a swap changes, gives the same saving as
// measuring the swapped layout in full.
part of swaps

spec fn is_placed(layout: Layout, product: Product) -> Bool {
  every leg in product.legs {
    layout.find(leg.from) is not none and layout.find(leg.to) is not none
  }
}

spec fn is_square(rows: [List<Size?>], stations: Int) -> Bool {
  rows.size == stations and rows.all(row => row.size == stations)
}

// These flows can be looked up, whichever spots their stations have.
spec fn has_all_pairs(lengths: Lengths, stations: Int, flows: [Flow]) -> Bool {
  is_square(lengths.loaded, stations)
    and (flows.all(flow => not flow.carts_return) or is_square(lengths.empty, stations))
}

spec fn can_drive_all(flows: [Flow], lengths: Lengths) -> Bool {
  flows.all(flow => length_between(lengths, flow.from, flow.to, flow.carts_return) is not none)
}

spec fn flow_feet(lengths: Lengths, flow: Flow) -> Int {
  flow.carts * (length_between(lengths, flow.from, flow.to, flow.carts_return) else 0) * 10
}

spec fn total_feet(flows: [Flow], lengths: Lengths) -> Int {
  flows.sum(flow => flow_feet(lengths, flow))
}

// The flows join the layout's stations, and none of them returns unless `may_return`.
spec fn join_stations(flows: [Flow], layout: Layout, may_return: Bool) -> Bool {
  flows.all(
    flow => flow.from < layout.stations.size
      and flow.to < layout.stations.size
      and (may_return or not flow.carts_return)
  )
}

// The flows travel as far as the products do, however far apart the stations are.
spec fn stand_for_products(flows: [Flow], layout: Layout, products: [Product]) -> Bool {
  join_stations(flows, layout, products.any(product => product.carts_return))
    and every lengths: Lengths {
      total_feet(flows, lengths) == products.sum(product => product_feet(layout, lengths, product))
        and can_drive_all(flows, lengths)
          == products.all(product => can_make(layout, lengths, product))
    }
}

spec fn stand_for_legs(
  flows: [Flow],
  layout: Layout,
  legs: [Leg],
  carts: Int,
  carts_return: Bool,
) -> Bool {
  join_stations(flows, layout, carts_return) and every lengths: Lengths {
    total_feet(flows, lengths)
        == carts * legs.sum(leg => leg_length(layout, lengths, leg, carts_return) else 0) * 10
      and can_drive_all(flows, lengths)
        == legs.all(leg => leg_length(layout, lengths, leg, carts_return) is not none)
  }
}

spec fn length_after(lengths: Lengths, flow: Flow, first: Size, second: Size) -> Int? {
  length_between(
    lengths,
    spot_after(flow.from, first, second),
    spot_after(flow.to, first, second),
    flow.carts_return,
  )
}

spec fn flow_saving(lengths: Lengths, flow: Flow, first: Size, second: Size) -> Int {
  flow_feet(lengths, flow) - flow.carts * (length_after(lengths, flow, first, second) else 0) * 10
}

// A flow between the two stations is counted with the first one's.
spec fn further_saving(lengths: Lengths, flow: Flow, first: Size, second: Size) -> Int {
  if flow.touches(first) { 0 } else { flow_saving(lengths, flow, first, second) }
}

spec fn can_drive_after(flows: [Flow], lengths: Lengths, first: Size, second: Size) -> Bool {
  flows.all(flow => length_after(lengths, flow, first, second) is not none)
}

// The feet that a swap saves over all the flows, or none if it cuts one of them off.
spec fn saving(flows: [Flow], lengths: Lengths, first: Size, second: Size) -> Int? {
  if not can_drive_after(flows, lengths, first, second) { return none }
  flows.sum(flow => flow_saving(lengths, flow, first, second))
}

spec fn is_saving(
  entry: (Size, Size, Int),
  layout: Layout,
  flows: [Flow],
  lengths: Lengths,
) -> Bool {
  (first, second, feet) = entry
  layout.can_swap(first, second) and feet > 0 and saving(flows, lengths, first, second) == feet
}

spec fn is_listed_if_it_saves(
  ranked: [(Size, Size, Int)],
  layout: Layout,
  flows: [Flow],
  lengths: Lengths,
  first: Size,
  second: Size,
) -> Bool {
  if layout.can_swap(first, second)
      and saving(flows, lengths, first, second) is some(feet)
      and feet > 0 {
    ranked.any(entry => entry.0 == first and entry.1 == second and entry.2 == feet)
  } else {
    true
  }
}

spec fn has_no_repeats(ranked: [(Size, Size, Int)]) -> Bool {
  every i in 0..ranked.size, j in 0..ranked.size {
    i == j or ranked[i].0 != ranked[j].0 or ranked[i].1 != ranked[j].1
  }
}

proof fn saving_is_exact(
  before: Layout,
  near: Lengths,
  after: Layout,
  mix: Mix,
  flows: [Flow],
  first: Size,
  second: Size,
) {
  require is_swap_of(before, after, first, second), stand_for_products(flows, before, mix.products)
  require are_shortest(before, near, mix.has_returns()), is_complete(before, near, mix)
  claim if measure(after, mix) returns travel {
    match saving(flows, near, first, second) {
      some(saved) => travel.total is :complete(feet) and feet == total_feet(flows, near) - saved
      none => travel.total is :incomplete
    }
  }

  if measure(after, mix) returns travel {
    flows_agree(before, near, after, travel.lengths, flows, mix.has_returns(), first, second)
    names_stay(before, after, travel.lengths, mix, first, second)
  }
}

proof fn flows_agree(
  before: Layout,
  near: Lengths,
  after: Layout,
  far: Lengths,
  flows: [Flow],
  may_return: Bool,
  first: Size,
  second: Size,
) {
  require is_swap_of(before, after, first, second),
    are_shortest(before, near, may_return),
    are_shortest(after, far, may_return)
  require join_stations(flows, before, may_return)
  claim can_drive_all(flows, far) == can_drive_after(flows, near, first, second)
  claim total_feet(flows, far)
    == total_feet(flows, near) - flows.sum(flow => flow_saving(near, flow, first, second))

  prove every flow in flows {
    length_between(far, flow.from, flow.to, flow.carts_return)
      == length_after(near, flow, first, second)
  } by {
    lengths_follow_spots(
      before, near.loaded, after, far.loaded, :pickup, :drop_off, first, second, flow.from, flow.to,
    )
    if flow.carts_return {
      lengths_follow_spots(
        before, near.empty, after, far.empty, :drop_off, :pickup, first, second, flow.to, flow.from,
      )
    }
  }
}

proof fn lengths_follow_spots(
  before: Layout,
  near: [List<Size?>],
  after: Layout,
  far: [List<Size?>],
  start: travel.Door,
  end: travel.Door,
  first: Size,
  second: Size,
  from: Size,
  to: Size,
) {
  require is_swap_of(before, after, first, second),
    travel.is_length_table(before, near, start, end),
    travel.is_length_table(after, far, start, end)
  require from < before.stations.size, to < before.stations.size
  claim far[from][to] == near[spot_after(from, first, second)][spot_after(to, first, second)]

  routes.shortest_is_unique(
    before.aisles,
    start.stop(after.stations[from].spot),
    end.stop(after.stations[to].spot),
    far[from][to],
    near[spot_after(from, first, second)][spot_after(to, first, second)],
  )
}

proof fn names_stay(
  before: Layout,
  after: Layout,
  lengths: Lengths,
  mix: Mix,
  first: Size,
  second: Size,
) {
  require is_swap_of(before, after, first, second)
  claim mix.products.all(product => can_make(after, lengths, product))
    == mix.products.all(product => can_make(before, lengths, product))
  claim mix.products.sum(product => product_feet(after, lengths, product))
    == mix.products.sum(product => product_feet(before, lengths, product))

  prove every leg: Leg, carts_return: Bool {
    leg_length(after, lengths, leg, carts_return) == leg_length(before, lengths, leg, carts_return)
  }
}

// The flows that touch neither station save nothing, so they can be left out.
proof fn only_touching_flows_count(flows: [Flow], lengths: Lengths, first: Size, second: Size) {
  spec firsts = flows.filter(flow => flow.touches(first))
  spec seconds = flows.filter(flow => flow.touches(second))
  claim flows.sum(flow => flow_saving(lengths, flow, first, second))
    == firsts.sum(flow => flow_saving(lengths, flow, first, second))
      + seconds.sum(flow => further_saving(lengths, flow, first, second))

  // A sum over a filter is the sum over all, with 0 for those that it leaves out.
  filter_sum(flows, flow => flow.touches(first), flow => flow_saving(lengths, flow, first, second))
  filter_sum(
    flows,
    flow => flow.touches(second),
    flow => further_saving(lengths, flow, first, second),
  )
}
