// The harm that the score must never do: reward a planner for making the carts' work harder.
part of travel

// Erasing aisles or giving two-way squares an arrow, anywhere and in any number, never gives a
// better score.
pub proof fn restricting_never_helps(before: Layout, after: Layout, mix: Mix) {
  require is_restricted(before, after)
  claim if measure(before, mix) returns first and measure(after, mix) returns second {
    not second.total.beats(first.total)
  }

  if measure(before, mix) returns first and measure(after, mix) returns second {
    mix_goes_no_less_far(before, first.lengths, after, second.lengths, mix)
  }
}

pub spec fn is_restricted(before: Layout, after: Layout) -> Bool {
  after.stations == before.stations and routes.allows_no_more(after.aisles, before.aisles)
}

proof fn mix_goes_no_less_far(
  before: Layout,
  near: [List<Size?>],
  after: Layout,
  far: [List<Size?>],
  mix: Mix,
) {
  require is_restricted(before, after), are_shortest(before, near), are_shortest(after, far)
  claim if mix.products.all(product => can_make(after, far, product)) {
    mix.products.all(product => can_make(before, near, product))
      and mix.products.sum(product => product_feet(before, near, product))
        <= mix.products.sum(product => product_feet(after, far, product))
  }

  prove every product in mix.products {
    if can_make(after, far, product) {
      can_make(before, near, product)
        and product_feet(before, near, product) <= product_feet(after, far, product)
    }
  } by {
    product_goes_no_less_far(before, near, after, far, product)
  }
}

proof fn product_goes_no_less_far(
  before: Layout,
  near: [List<Size?>],
  after: Layout,
  far: [List<Size?>],
  product: Product,
) {
  require is_restricted(before, after), are_shortest(before, near), are_shortest(after, far)
  require can_make(after, far, product)
  claim can_make(before, near, product)
  claim product_feet(before, near, product) <= product_feet(after, far, product)

  prove every leg in product.legs {
    leg_length(before, near, leg) is some(length) and length <= (leg_length(after, far, leg) else 0)
  } by {
    leg_is_no_shorter(before, near, after, far, leg)
  }
}

proof fn leg_is_no_shorter(
  before: Layout,
  near: [List<Size?>],
  after: Layout,
  far: [List<Size?>],
  leg: Leg,
) {
  require is_restricted(before, after), are_shortest(before, near), are_shortest(after, far)
  claim if leg_length(after, far, leg) is some(longer) {
    leg_length(before, near, leg) is some(length) and length <= longer
  }

  if after.stations.find_where(station => station.name == leg.from) is some(from)
      and after.stations.find_where(station => station.name == leg.to) is some(to)
      and far[from][to] is some(longer) {
    start = after.stations[from].spot.pickup_stop()
    end = after.stations[to].spot.drop_off_stop()
    routes.more_aisle_does_no_harm(after.aisles, before.aisles, start, end, longer)
  }
}
