// Plants for the tests, and a slow model of their travel that's written from the spec alone.
import ./grid { Grid, Point, Side }
import ./layout { Layout, Station }
import ./mix { Leg, Mix, Product }
import ./routes { Aisle, Aisles }
import ./spot { Spot }

// Each row ends with `carts_return`.
pub fn mix_with_returns(rows: Str) -> Mix {
  mix.parse("product,daily_quantity,cart_size,route,carts_return\n{rows}")
}

pub fn mix_of(rows: Str) -> Mix { mix.parse("product,daily_quantity,cart_size,route\n{rows}") }

// A row of one-square stations, two squares apart, whose doors face an aisle to their south.
pub fn street(names: [Str]) -> Layout {
  var layout = Layout.new(2 * names.size, 3)
  for x in 0..2 * names.size { layout.set_aisle(Point { x, y: 1 }, :two_way) }
  for i, name in names {
    spot = Spot { left: 2 * i, top: 0, width: 1, height: 1, pickup: :south, drop_off: :south }
    layout.put(Station { name, spot })
  }

  layout
}

// The aisles in a picture like that of a saved floor.
pub fn aisles_of(picture: [Str]) -> Aisles {
  var aisles = Grid.filled<Aisle?>(picture[0].size, picture.size, none)
  for y, row in picture {
    for x, mark in row.bytes {
      aisles.set(Point { x, y }, match mark {
        '#' => :two_way
        '^' => :one_way(:north)
        '>' => :one_way(:east)
        'v' => :one_way(:south)
        '<' => :one_way(:west)
        else => none
      })
    }
  }

  aisles
}

// Press and Pack are in the top corners of a 5 by 4 floor, and their doors face the upper aisle.
// That's joined to the lower one at both ends.
pub fn ring(upper: Str, lower: Str = "#####") -> Layout {
  aisles = aisles_of([".....", upper, "#...#", lower])
  var layout = Layout.new(5, 4)
  for y in 0..4 {
    for x in 0..5 { layout.set_aisle(Point { x, y }, aisles.at(Point { x, y })) }
  }

  spot = Spot { left: 0, top: 0, width: 1, height: 1, pickup: :south, drop_off: :south }
  layout.put(Station { name: "Press", spot })
  layout.put(Station { name: "Pack", spot: Spot { ..spot, left: 4 } })
  layout
}

pub type Shape = small | wide | tall
pub data Machine { shape: Shape, pickup: Side, drop_off: Side, is_bolted: Bool }

pub data Model {
  quantity: u8,
  cart_size: u8,
  first: u8,
  second: u8,
  others: List<u8>,
  carts_return: Bool,
}

// A 10 by 7 floor with stations A to F, which is all aisle apart from them and a few `gaps`.
// Some of its squares have `arrows`.
pub data Plant {
  machines: [Machine; 6],
  gaps: List<u8>,
  arrows: List<(u8, Side)>,
  models: [Model; 3],
}

const station_names: List<Text> = ["A", "B", "C", "D", "E", "F"]

pub fn square(number: u8) -> Point { Point { x: number % 10, y: number / 10 % 7 } }

pub fn Plant.layout(self) -> Layout {
  var layout = Layout.new(10, 7)
  for i, machine in @machines {
    spot = Spot {
      left: 1 + i % 3 * 3,
      top: 1 + i / 3 * 3,
      width: if machine.shape is :wide { 2 } else { 1 },
      height: if machine.shape is :tall { 2 } else { 1 },
      pickup: machine.pickup,
      drop_off: machine.drop_off,
    }

    layout.put(Station { name: station_names[i], spot, is_bolted: machine.is_bolted })
  }

  for number in 0..70 {
    point = square(u8(number))
    if layout.find_at(point) is none { layout.set_aisle(point, :two_way) }
  }

  for (number, arrow) in @arrows {
    if layout.find_at(square(number)) is none { layout.set_aisle(square(number), :one_way(arrow)) }
  }

  for gap in @gaps.first_items(6) { layout.set_aisle(square(gap), none) }
  layout
}

pub fn Plant.mix(self) -> Mix {
  var rows = ""
  for i, model in @models {
    var stops: List<u8> = [model.first, model.second]
    stops.extend(model.others.first_items(5))
    route = stops.map(stop => station_names[stop % 6]).join(">")
    returns = if model.carts_return { "yes" } else { "no" }
    rows.add("Model {i},{model.quantity},{1 + model.cart_size % 12},{route},{returns}\n")
  }

  mix_with_returns(rows)
}

fn model_stop(spot: Spot, side: Side) -> (Int, Int) {
  across = spot.left + (spot.width + 1) / 2 - 1
  down = spot.top + (spot.height + 1) / 2 - 1
  match side {
    :north => (across, spot.top - 1)
    :south => (across, spot.top + spot.height)
    :west => (spot.left - 1, down)
    :east => (spot.left + spot.width, down)
  }
}

// Each square of aisle, and the move that may not enter it. A move is a change in x and y.
type ModelAisles = Map<(Int, Int), (Int, Int)?>

fn model_aisles(layout: Layout) -> ModelAisles {
  var squares = Map<(Int, Int), (Int, Int)?>()
  for x in 0..layout.aisles.columns {
    for y in 0..layout.aisles.rows {
      aisle = layout.aisles.at(Point { x, y }) else continue
      squares[(x, y)] = match aisle {
        :two_way => none
        :one_way(:north) => (0, 1)
        :one_way(:east) => (-1, 0)
        :one_way(:south) => (0, -1)
        :one_way(:west) => (1, 0)
      }
    }
  }

  squares
}

// Floods the aisles a step at a time, until the flood reaches `end`.
fn model_steps(aisles: ModelAisles, start: (Int, Int), end: (Int, Int)) -> Int? {
  var flooded = Set.of([start])
  for steps in 0..aisles.size {
    if flooded.has(end) { return steps }
    for (x, y) in flooded.keys() {
      for (dx, dy) in [(1, 0), (-1, 0), (0, 1), (0, -1)] {
        next = (x + dx, y + dy)
        if aisles.get(next) is some(barred) and barred != (dx, dy) { flooded.add(next) }
      }
    }
  }

  none
}

// The day's travel in feet, or none if the layout is incomplete.
pub fn model_feet(stations: [Station], floor: Layout, mix: Mix) -> Int? {
  aisles = model_aisles(floor)
  pickups = Map.of(stations, each => (each.name, model_stop(each.spot, each.spot.pickup)))
  drop_offs = Map.of(stations, each => (each.name, model_stop(each.spot, each.spot.drop_off)))
  if not (pickups.values() + drop_offs.values()).all(stop => aisles.has(stop)) { return none }

  var feet = 0
  for product in mix.products {
    for leg in product.legs {
      (loads_at, unloads_at) = (try pickups.get(leg.from), try drop_offs.get(leg.to))
      var steps = try model_steps(aisles, loads_at, unloads_at)
      if product.carts_return { steps += try model_steps(aisles, unloads_at, loads_at) }
      for _ in 0..product.daily_quantity by product.cart_size { feet += steps * 10 }
    }
  }

  feet
}

// The squares that carts stand on in a day, over all the trips that can be driven. A trip of n
// steps touches n + 1 squares.
pub fn model_visits(layout: Layout, mix: Mix) -> Int {
  aisles = model_aisles(layout)
  spots = Map.of(layout.stations, each => (each.name, each.spot))
  var visits = 0
  for product in mix.products {
    for leg in product.legs {
      (from, to) = (spots.get(leg.from) else continue, spots.get(leg.to) else continue)
      (loads_at, unloads_at) = (model_stop(from, from.pickup), model_stop(to, to.drop_off))
      if not aisles.has(loads_at) { continue }
      var squares = 1 + (model_steps(aisles, loads_at, unloads_at) else continue)
      if product.carts_return and model_steps(aisles, unloads_at, loads_at) is some(back) {
        squares += 1 + back
      }

      for _ in 0..product.daily_quantity by product.cart_size { visits += squares }
    }
  }

  visits
}
