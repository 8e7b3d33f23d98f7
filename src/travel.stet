// How far the carts travel in a day, for a layout and a product mix.
import ./grid { Point }
import ./layout { Layout }
import ./mix { Leg, Mix, Product }
import ./routes { distances_from, is_aisle, is_shortest }
import ./spot { Spot }

part travel_proof

pub const feet_per_square = 10

// A day's travel, in feet. An incomplete layout has no figure, because leaving out the trips that
// can't be driven would make it look like an improvement.
pub type Score = complete(Int) | incomplete

pub fn Score.beats(self, other: Score) -> Bool {
  claim if self is :incomplete { not result }
  claim if self is :complete(mine) and other is :complete(theirs) { result == (mine < theirs) }
  claim if self is :complete(_) and other is :incomplete { result }

  :complete(feet) = self else return false
  :complete(other_feet) = other else return true
  feet < other_feet
}

// `table[from][to]` is the number of squares from a door of one station to a door of another, or
// none if no route leads there. The indexes are those of the layout's stations.
pub type LengthTable = List<List<Size?>>

pub data Lengths {
  // From pickup doors to drop-off doors.
  loaded: LengthTable,
  // From drop-off doors to pickup doors. It takes as long again to work out, so it has no rows
  // unless some carts return.
  empty: LengthTable,
}

// The squares that one cart drives for a leg between these stations, or none if it would be
// stranded.
pub fn Lengths.driven(self, from: Size, to: Size, carts_return: Bool) -> Int? {
  claim result == length_between(self, from, to, carts_return)

  there = try @loaded[from][to]
  if carts_return { there + try @empty[to][from] } else { there }
}

// `products` has a score for each product in the mix, and `total` is the layout's.
pub data Travel { lengths: Lengths, products: List<Score>, total: Score }

pub fn measure(layout: Layout, mix: Mix) -> Travel {
  claim are_shortest(layout, result.lengths, mix.has_returns())
  claim result.products.size == mix.products.size
  claim every i, product in mix.products {
    is_score_of(result.products[i], layout, result.lengths, product)
  }

  // The total is that of all the products. No trip is ever left out of it.
  claim if result.total is :complete(feet) {
    feet == mix.products.sum(product => product_feet(layout, result.lengths, product))
  }

  claim (result.total is :complete(_)) == is_complete(layout, result.lengths, mix)

  lengths = route_lengths(layout, mix.has_returns())
  var products = List<Score>(), total = 0, can_make_all = true
  for done, product in mix.products {
    invariant can_make_all == mix.products[..done].all(each => can_make(layout, lengths, each))

    score = score_product(layout, lengths, product)
    if score is :complete(feet) { total += feet } else { can_make_all = false }
    products.push(score)
  }

  has_access = layout.stations.all(station => closed_door(layout, station.spot) is none)
  Travel {
    lengths,
    products,
    total: if can_make_all and has_access { :complete(total) } else { :incomplete },
  }
}

fn route_lengths(layout: Layout, carts_return: Bool) -> Lengths {
  claim are_shortest(layout, result, carts_return)

  Lengths {
    loaded: length_table(layout, :pickup, :drop_off),
    empty: if carts_return { length_table(layout, :drop_off, :pickup) } else { [] },
  }
}

fn length_table(layout: Layout, start: Door, end: Door) -> LengthTable {
  claim is_length_table(layout, result, start, end)

  layout.stations.map(from => lengths_from(layout, start.stop(from.spot), end))
}

fn lengths_from(layout: Layout, start: Point, end: Door) -> List<Size?> {
  claim result.size == layout.stations.size
  claim every i, to in layout.stations {
    is_shortest(layout.aisles, start, end.stop(to.spot), result[i])
  }

  distances = distances_from(layout.aisles, start)
  layout.stations.map(to => distances.to(end.stop(to.spot)))
}

fn score_product(layout: Layout, lengths: Lengths, product: Product) -> Score {
  proved require are_shortest(layout, lengths, product.carts_return)
  claim is_score_of(result, layout, lengths, product)

  var squares = 0
  for done, leg in product.legs {
    invariant product.legs[..done].all(
      each => leg_length(layout, lengths, each, product.carts_return) is not none
    )
    invariant squares == product.legs[..done].sum(
      each => leg_length(layout, lengths, each, product.carts_return) else 0
    )

    from = layout.find(leg.from) else return :incomplete
    to = layout.find(leg.to) else return :incomplete
    squares += lengths.driven(from, to, product.carts_return) else return :incomplete
  }

  :complete(product.carts() * squares * feet_per_square)
}

// The part of a day's travel, in feet, that carts drive empty.
pub fn empty_feet(layout: Layout, lengths: Lengths, mix: Mix) -> Int {
  proved require are_shortest(layout, lengths, mix.has_returns())
  proved require is_complete(layout, lengths, mix)
  claim result == mix.products.sum(product => product_empty_feet(layout, lengths, product))

  var feet = 0
  for done, product in mix.products {
    invariant feet == mix.products[..done].sum(each => product_empty_feet(layout, lengths, each))

    if not product.carts_return { continue }
    var squares = 0
    for legs_done, leg in product.legs {
      invariant squares == product.legs[..legs_done].sum(each => way_back(layout, lengths, each))

      (from, to) = (layout.find(leg.from) else never, layout.find(leg.to) else never)
      squares += lengths.empty[to][from] else never
    }

    feet += product.carts() * squares * feet_per_square
  }

  feet
}

pub table Door | title: Str {
  pickup       | "pickup"
  drop_off     | "drop-off"
}

// The square outside this door of a spot.
pub fn Door.stop(self, spot: Spot) -> Point {
  claim result == if self is :pickup { spot.pickup_stop() } else { spot.drop_off_stop() }

  match self {
    :pickup => spot.pickup_stop()
    :drop_off => spot.drop_off_stop()
  }
}

// A door of this spot that doesn't open onto an aisle.
pub fn closed_door(layout: Layout, spot: Spot) -> Door? {
  if not is_aisle(layout.aisles, spot.pickup_stop()) { return :pickup }
  if not is_aisle(layout.aisles, spot.drop_off_stop()) { return :drop_off }
  none
}

// A reason why a layout is incomplete.
pub type Gap = not_placed(Text) | no_access(Text, Door) | no_route(Leg) | no_way_back(Leg)

pub fn Gap.message(self) -> Text {
  match self {
    :not_placed(name) => "{name} isn't placed."
    :no_access(name, door) => "{name} has no aisle at its {door.title} door."
    :no_route(leg) => "No aisle leads from {leg.from} to {leg.to}."
    :no_way_back(leg) => "No way back from {leg.to} to {leg.from} for empty carts."
  }
}

// Lists what the planner has to mend. A leg is listed only if neither of its stations is.
pub fn find_gaps(layout: Layout, mix: Mix, lengths: Lengths) -> List<Gap> {
  proved require are_shortest(layout, lengths, mix.has_returns())
  claim result.is_empty() == is_complete(layout, lengths, mix)
  claim every gap in result { is_real(gap, layout, lengths, mix) }

  var gaps = Set<Gap>()
  for done, station in layout.stations {
    invariant gaps.is_empty()
      == layout.stations[..done].all(each => closed_door(layout, each.spot) is none)

    if closed_door(layout, station.spot) is some(door) { gaps.add(:no_access(station.name, door)) }
  }

  spec all_have_access = gaps.is_empty()
  names = mix.station_names()
  for done, name in names {
    invariant every gap in gaps { is_real(gap, layout, lengths, mix) }
    invariant gaps.is_empty()
      == (all_have_access and names[..done].all(each => layout.find(each) is not none))

    if layout.find(name) is none { gaps.add(:not_placed(name)) }
  }

  spec all_are_ready = gaps.is_empty()
  prove if gaps.is_empty() {
    every product in mix.products, leg in product.legs { names.has(leg.from) and names.has(leg.to) }
  }

  for done, product in mix.products {
    invariant gaps.is_empty()
      == (all_are_ready and mix.products[..done].all(each => can_make(layout, lengths, each)))

    for legs_done, leg in product.legs {
      invariant every gap in gaps { is_real(gap, layout, lengths, mix) }
      invariant gaps.is_empty()
        == (all_are_ready
          and mix.products[..done].all(each => can_make(layout, lengths, each))
          and product.legs[..legs_done].all(
            each => leg_length(layout, lengths, each, product.carts_return) is not none
          ))

      from = layout.find(leg.from) else continue
      to = layout.find(leg.to) else continue
      has_access = [from, to].all(i => closed_door(layout, layout.stations[i].spot) is none)
      if has_access and lengths.driven(from, to, product.carts_return) is none {
        gaps.add(if lengths.loaded[from][to] is none { :no_route(leg) } else { :no_way_back(leg) })
      }
    }
  }

  gaps.keys()
}

// The terms that the claims use.

pub spec fn are_shortest(layout: Layout, lengths: Lengths, carts_return: Bool) -> Bool {
  is_length_table(layout, lengths.loaded, :pickup, :drop_off)
    and (not carts_return or is_length_table(layout, lengths.empty, :drop_off, :pickup))
}

pub spec fn is_length_table(layout: Layout, rows: [List<Size?>], start: Door, end: Door) -> Bool {
  rows.size == layout.stations.size and every i, from in layout.stations {
    rows[i].size == layout.stations.size and every j, to in layout.stations {
      is_shortest(layout.aisles, start.stop(from.spot), end.stop(to.spot), rows[i][j])
    }
  }
}

pub spec fn length_between(lengths: Lengths, from: Size, to: Size, carts_return: Bool) -> Int? {
  there = try try (try lengths.loaded.get(from)).get(to)
  if not carts_return { return there }
  there + try try (try lengths.empty.get(to)).get(from)
}

// The length of a leg, with the way back if its carts return.
pub spec fn leg_length(layout: Layout, lengths: Lengths, leg: Leg, carts_return: Bool) -> Int? {
  from = try layout.stations.find_where(station => station.name == leg.from)
  to = try layout.stations.find_where(station => station.name == leg.to)
  length_between(lengths, from, to, carts_return)
}

pub spec fn can_make(layout: Layout, lengths: Lengths, product: Product) -> Bool {
  product.legs.all(leg => leg_length(layout, lengths, leg, product.carts_return) is not none)
}

// Both doors of every station open onto an aisle, and every leg of every product can be driven, and
// driven back if its carts return.
pub spec fn is_complete(layout: Layout, lengths: Lengths, mix: Mix) -> Bool {
  layout.stations.all(
    station => is_aisle(layout.aisles, station.spot.pickup_stop())
      and is_aisle(layout.aisles, station.spot.drop_off_stop())
  ) and mix.products.all(product => can_make(layout, lengths, product))
}

// What the gap's message tells the planner is true.
pub spec fn is_real(gap: Gap, layout: Layout, lengths: Lengths, mix: Mix) -> Bool {
  match gap {
    :not_placed(name) => mix.products.any(product => product.visits(name))
      and not layout.stations.any(station => station.name == name)
    :no_access(name, :pickup) => layout.stations.any(
      station => station.name == name and not is_aisle(layout.aisles, station.spot.pickup_stop())
    )
    :no_access(name, :drop_off) => layout.stations.any(
      station => station.name == name and not is_aisle(layout.aisles, station.spot.drop_off_stop())
    )
    :no_route(leg) => mix.products.any(product => product.legs.has(leg))
      and leg_length(layout, lengths, leg, false) is none
    :no_way_back(leg) => mix.products.any(product => product.carts_return and product.legs.has(leg))
      and leg_length(layout, lengths, leg, false) is not none
      and leg_length(layout, lengths, leg, true) is none
  }
}

pub spec fn product_feet(layout: Layout, lengths: Lengths, product: Product) -> Int {
  squares = product.legs.sum(leg => leg_length(layout, lengths, leg, product.carts_return) else 0)
  product.daily_quantity.ceil_div(product.cart_size) * squares * 10
}

// What the empty trip adds to a leg.
pub spec fn way_back(layout: Layout, lengths: Lengths, leg: Leg) -> Int {
  (leg_length(layout, lengths, leg, true) else 0) - (leg_length(layout, lengths, leg, false) else 0)
}

pub spec fn product_empty_feet(layout: Layout, lengths: Lengths, product: Product) -> Int {
  if not product.carts_return { return 0 }
  squares = product.legs.sum(leg => way_back(layout, lengths, leg))
  product.daily_quantity.ceil_div(product.cart_size) * squares * 10
}

pub spec fn is_score_of(score: Score, layout: Layout, lengths: Lengths, product: Product) -> Bool {
  match score {
    :complete(feet) =>
      can_make(layout, lengths, product) and feet == product_feet(layout, lengths, product)
    :incomplete => not can_make(layout, lengths, product)
  }
}
