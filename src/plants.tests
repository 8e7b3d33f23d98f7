// Plants for the tests, and a slow model of their travel that's written from the spec alone.
import ./grid { Point, Side }
import ./layout { Layout, Station }
import ./mix { Leg, Mix, Product }
import ./spot { Spot }

pub fn mix_of(rows: Str) -> Mix { mix.parse("product,daily_quantity,cart_size,route\n{rows}") }

// A row of one-square stations, two squares apart, whose doors face an aisle to their south.
pub fn street(names: [Str]) -> Layout {
  var layout = Layout.new(2 * names.size, 3)
  for x in 0..2 * names.size { layout.set_aisle(Point { x, y: 1 }, true) }
  for i, name in names {
    spot = Spot { left: 2 * i, top: 0, width: 1, height: 1, pickup: :south, drop_off: :south }
    layout.put(Station { name, spot })
  }

  layout
}

pub type Shape = small | wide | tall
pub data Machine { shape: Shape, pickup: Side, drop_off: Side, is_bolted: Bool }
pub data Model { quantity: u8, cart_size: u8, first: u8, second: u8, others: List<u8> }

// A 10 by 7 floor with stations A to F, which is all aisle apart from them and a few `gaps`.
pub data Plant { machines: [Machine; 6], gaps: List<u8>, models: [Model; 3] }

const station_names: List<Text> = ["A", "B", "C", "D", "E", "F"]

pub fn square(number: u8) -> Point { Point { x: number % 10, y: number / 10 % 7 } }

pub fn Plant.layout(self) -> Layout {
  var layout = Layout.new(10, 7)
  for i, machine in @machines {
    spot = Spot {
      left: 1 + i % 3 * 3,
      top: 1 + i / 3 * 3,
      width: if machine.shape is :wide { 2 } else { 1 },
      height: if machine.shape is :tall { 2 } else { 1 },
      pickup: machine.pickup,
      drop_off: machine.drop_off,
    }

    layout.put(Station { name: station_names[i], spot, is_bolted: machine.is_bolted })
  }

  for number in 0..70 {
    point = square(u8(number))
    layout.set_aisle(point, layout.find_at(point) is none)
  }

  for gap in @gaps.first_items(6) { layout.set_aisle(square(gap), false) }
  layout
}

pub fn Plant.mix(self) -> Mix {
  var rows = ""
  for i, model in @models {
    var stops: List<u8> = [model.first, model.second]
    stops.extend(model.others.first_items(5))
    route = stops.map(stop => station_names[stop % 6]).join(">")
    rows.add("Model {i},{model.quantity},{1 + model.cart_size % 12},{route}\n")
  }

  mix_of(rows)
}

fn model_stop(spot: Spot, side: Side) -> (Int, Int) {
  across = spot.left + (spot.width + 1) / 2 - 1
  down = spot.top + (spot.height + 1) / 2 - 1
  match side {
    :north => (across, spot.top - 1)
    :south => (across, spot.top + spot.height)
    :west => (spot.left - 1, down)
    :east => (spot.left + spot.width, down)
  }
}

fn model_aisles(layout: Layout) -> Set<(Int, Int)> {
  var squares = Set<(Int, Int)>()
  for x in 0..layout.aisles.columns {
    for y in 0..layout.aisles.rows {
      if layout.aisles.at(Point { x, y }) { squares.add((x, y)) }
    }
  }

  squares
}

// Floods the aisles a step at a time, until the flood reaches `end`.
fn model_steps(aisles: Set<(Int, Int)>, start: (Int, Int), end: (Int, Int)) -> Int? {
  var flooded = Set.of([start])
  for steps in 0..aisles.size {
    if flooded.has(end) { return steps }
    for (x, y) in flooded.keys() {
      for next in [(x + 1, y), (x - 1, y), (x, y + 1), (x, y - 1)] {
        if aisles.has(next) { flooded.add(next) }
      }
    }
  }

  none
}

// The day's travel in feet, or none if the layout is incomplete.
pub fn model_feet(stations: [Station], floor: Layout, mix: Mix) -> Int? {
  aisles = model_aisles(floor)
  pickups = Map.of(stations, each => (each.name, model_stop(each.spot, each.spot.pickup)))
  drop_offs = Map.of(stations, each => (each.name, model_stop(each.spot, each.spot.drop_off)))
  if not (pickups.values() + drop_offs.values()).all(stop => aisles.has(stop)) { return none }

  var feet = 0
  for product in mix.products {
    for leg in product.legs {
      steps = try model_steps(aisles, try pickups.get(leg.from), try drop_offs.get(leg.to))
      for _ in 0..product.daily_quantity by product.cart_size { feet += steps * 10 }
    }
  }

  feet
}
