// The harm that the score must never do: reward a planner for making the carts' work harder.
part of travel

// Erasing aisles or giving two-way squares an arrow, anywhere and in any number, never gives a
// better score.
pub proof fn restricting_never_helps(before: Layout, after: Layout, mix: Mix) {
  require is_restricted(before, after)
  claim if measure(before, mix) returns first and measure(after, mix) returns second {
    not second.total.beats(first.total)
  }

  if measure(before, mix) returns first and measure(after, mix) returns second {
    mix_goes_no_less_far(before, first.lengths, after, second.lengths, mix)
  }
}

pub spec fn is_restricted(before: Layout, after: Layout) -> Bool {
  after.stations == before.stations and routes.allows_no_more(after.aisles, before.aisles)
}

proof fn mix_goes_no_less_far(
  before: Layout,
  near: Lengths,
  after: Layout,
  far: Lengths,
  mix: Mix,
) {
  require is_restricted(before, after),
    are_shortest(before, near, mix.has_returns()),
    are_shortest(after, far, mix.has_returns())
  claim if mix.products.all(product => can_make(after, far, product)) {
    mix.products.all(product => can_make(before, near, product))
      and mix.products.sum(product => product_feet(before, near, product))
        <= mix.products.sum(product => product_feet(after, far, product))
  }

  prove every product in mix.products {
    if can_make(after, far, product) {
      can_make(before, near, product)
        and product_feet(before, near, product) <= product_feet(after, far, product)
    }
  } by {
    product_goes_no_less_far(before, near, after, far, product)
  }
}

proof fn product_goes_no_less_far(
  before: Layout,
  near: Lengths,
  after: Layout,
  far: Lengths,
  product: Product,
) {
  require is_restricted(before, after),
    are_shortest(before, near, product.carts_return),
    are_shortest(after, far, product.carts_return)
  require can_make(after, far, product)
  claim can_make(before, near, product)
  claim product_feet(before, near, product) <= product_feet(after, far, product)

  prove every leg in product.legs {
    leg_length(before, near, leg, product.carts_return) is some(length)
      and length <= (leg_length(after, far, leg, product.carts_return) else 0)
  } by {
    leg_is_no_shorter(before, near, after, far, leg, product.carts_return)
  }
}

proof fn leg_is_no_shorter(
  before: Layout,
  near: Lengths,
  after: Layout,
  far: Lengths,
  leg: Leg,
  carts_return: Bool,
) {
  require is_restricted(before, after),
    are_shortest(before, near, carts_return),
    are_shortest(after, far, carts_return)
  claim if leg_length(after, far, leg, carts_return) is some(longer) {
    leg_length(before, near, leg, carts_return) is some(length) and length <= longer
  }

  if after.stations.find_where(station => station.name == leg.from) is some(from)
      and after.stations.find_where(station => station.name == leg.to) is some(to) {
    start = after.stations[from].spot.pickup_stop()
    end = after.stations[to].spot.drop_off_stop()
    if far.loaded[from][to] is some(longer) {
      routes.more_aisle_does_no_harm(after.aisles, before.aisles, start, end, longer)
    }

    if carts_return and far.empty[to][from] is some(longer) {
      routes.more_aisle_does_no_harm(after.aisles, before.aisles, end, start, longer)
    }
  }
}
