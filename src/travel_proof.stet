// The harm that the score must never do: reward a planner for making the carts' work harder.
part of travel

// Erasing aisles or giving two-way squares an arrow, anywhere and in any number, never gives a
// better score.
pub proof fn restricting_never_helps(before: Layout, after: Layout, mix: Mix) {
  require is_restricted(before, after)
  claim if measure(before, mix) returns first and measure(after, mix) returns second {
    not second.total.beats(first.total)
  }

  if measure(before, mix) returns first and measure(after, mix) returns second {
    prove every point: Point {
      if is_aisle(after.aisles, point) { is_aisle(before.aisles, point) }
    }

    mix_goes_no_less_far(before, first.lengths, after, second.lengths, mix)
  }
}

// Having the carts of any of the products return never gives a better score.
pub proof fn returning_never_helps(layout: Layout, before: Mix, after: Mix) {
  require has_more_returns(before.products, after.products)
  claim if measure(layout, before) returns first and measure(layout, after) returns second {
    not second.total.beats(first.total)
  }

  if measure(layout, before) returns first and measure(layout, after) returns second {
    returns_add_travel(layout, first.lengths, before.products, second.lengths, after.products)
  }
}

pub spec fn has_more_returns(before: [Product], after: [Product]) -> Bool {
  after.size == before.size and every i, product in before {
    after[i] == product or after[i] == Product { ..product, carts_return: true }
  }
}

proof fn returns_add_travel(
  layout: Layout,
  near: Lengths,
  before: [Product],
  far: Lengths,
  after: [Product],
) {
  require has_more_returns(before, after)
  require are_shortest(layout, near, before.any(product => product.carts_return))
  require are_shortest(layout, far, after.any(product => product.carts_return))
  claim if after.all(product => can_make(layout, far, product)) {
    before.all(product => can_make(layout, near, product))
      and before.sum(product => product_feet(layout, near, product))
        <= after.sum(product => product_feet(layout, far, product))
  }

  decreases before.size

  if before.size > 0 and after.all(product => can_make(layout, far, product)) {
    last = before.size - 1
    returns_add_travel(layout, near, before[..last], far, after[..last])
    return_adds_travel(layout, near, before[last], far, after[last])
  }
}

proof fn return_adds_travel(
  layout: Layout,
  near: Lengths,
  before: Product,
  far: Lengths,
  after: Product,
) {
  require after == before or after == Product { ..before, carts_return: true }
  require are_shortest(layout, near, before.carts_return),
    are_shortest(layout, far, after.carts_return)
  require can_make(layout, far, after)
  claim can_make(layout, near, before)
  claim product_feet(layout, near, before) <= product_feet(layout, far, after)

  prove every leg in before.legs {
    leg_length(layout, near, leg, before.carts_return) is some(length)
      and length <= (leg_length(layout, far, leg, after.carts_return) else 0)
  } by {
    leg_is_no_shorter(layout, near, layout, far, leg, before.carts_return)
  }
}

pub spec fn is_restricted(before: Layout, after: Layout) -> Bool {
  after.stations == before.stations and routes.allows_no_more(after.aisles, before.aisles)
}

proof fn mix_goes_no_less_far(
  before: Layout,
  near: Lengths,
  after: Layout,
  far: Lengths,
  mix: Mix,
) {
  require is_restricted(before, after),
    are_shortest(before, near, mix.has_returns()),
    are_shortest(after, far, mix.has_returns())
  claim if mix.products.all(product => can_make(after, far, product)) {
    mix.products.all(product => can_make(before, near, product))
      and mix.products.sum(product => product_feet(before, near, product))
        <= mix.products.sum(product => product_feet(after, far, product))
  }

  prove every product in mix.products {
    if can_make(after, far, product) {
      can_make(before, near, product)
        and product_feet(before, near, product) <= product_feet(after, far, product)
    }
  } by {
    product_goes_no_less_far(before, near, after, far, product)
  }
}

proof fn product_goes_no_less_far(
  before: Layout,
  near: Lengths,
  after: Layout,
  far: Lengths,
  product: Product,
) {
  require is_restricted(before, after),
    are_shortest(before, near, product.carts_return),
    are_shortest(after, far, product.carts_return)
  require can_make(after, far, product)
  claim can_make(before, near, product)
  claim product_feet(before, near, product) <= product_feet(after, far, product)

  prove every leg in product.legs {
    leg_length(before, near, leg, product.carts_return) is some(length)
      and length <= (leg_length(after, far, leg, product.carts_return) else 0)
  } by {
    leg_is_no_shorter(before, near, after, far, leg, product.carts_return)
  }
}

proof fn leg_is_no_shorter(
  before: Layout,
  near: Lengths,
  after: Layout,
  far: Lengths,
  leg: Leg,
  carts_return: Bool,
) {
  require is_restricted(before, after),
    are_shortest(before, near, carts_return),
    are_shortest(after, far, carts_return)
  claim if leg_length(after, far, leg, carts_return) is some(longer) {
    leg_length(before, near, leg, carts_return) is some(length) and length <= longer
  }

  if after.stations.find_where(station => station.name == leg.from) is some(from)
      and after.stations.find_where(station => station.name == leg.to) is some(to) {
    start = after.stations[from].spot.pickup_stop()
    end = after.stations[to].spot.drop_off_stop()
    if far.loaded[from][to] is some(longer) {
      routes.more_aisle_does_no_harm(after.aisles, before.aisles, start, end, longer)
    }

    if carts_return and far.empty[to][from] is some(longer) {
      routes.more_aisle_does_no_harm(after.aisles, before.aisles, end, start, longer)
    }
  }
}
