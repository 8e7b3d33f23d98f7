// A slow model of the carts' travel. It's written from the spec alone, and has to stay apart from
// the code that it checks.
import ../grid { Point, Side }
import ../layout { Layout, Station }
import ../mix { Mix }
import ../spot { Spot }

fn model_stop(spot: Spot, side: Side) -> (Int, Int) {
  across = spot.left + (spot.width + 1) / 2 - 1
  down = spot.top + (spot.height + 1) / 2 - 1
  match side {
    :north => (across, spot.top - 1)
    :south => (across, spot.top + spot.height)
    :west => (spot.left - 1, down)
    :east => (spot.left + spot.width, down)
  }
}

// Each square of aisle, and the move that may not enter it. A move is a change in x and y.
type ModelAisles = Map<(Int, Int), (Int, Int)?>

fn model_aisles(layout: Layout) -> ModelAisles {
  var squares = Map<(Int, Int), (Int, Int)?>()
  for x in 0..layout.aisles.columns {
    for y in 0..layout.aisles.rows {
      aisle = layout.aisles.at(Point { x, y }) else continue
      squares[(x, y)] = match aisle {
        :two_way => none
        :one_way(:north) => (0, 1)
        :one_way(:east) => (-1, 0)
        :one_way(:south) => (0, -1)
        :one_way(:west) => (1, 0)
      }
    }
  }

  squares
}

// Floods the aisles a step at a time, until the flood reaches `end`.
fn model_steps(aisles: ModelAisles, start: (Int, Int), end: (Int, Int)) -> Int? {
  var flooded = Set.of([start])
  for steps in 0..aisles.size {
    if flooded.has(end) { return steps }
    for (x, y) in flooded.keys() {
      for (dx, dy) in [(1, 0), (-1, 0), (0, 1), (0, -1)] {
        next = (x + dx, y + dy)
        if aisles.get(next) is some(barred) and barred != (dx, dy) { flooded.add(next) }
      }
    }
  }

  none
}

// The day's travel in feet, or none if the layout is incomplete.
pub fn model_feet(stations: [Station], floor: Layout, mix: Mix) -> Int? {
  aisles = model_aisles(floor)
  pickups = Map.of(stations, each => (each.name, model_stop(each.spot, each.spot.pickup)))
  drop_offs = Map.of(stations, each => (each.name, model_stop(each.spot, each.spot.drop_off)))
  if not (pickups.values() + drop_offs.values()).all(stop => aisles.has(stop)) { return none }

  var feet = 0
  for product in mix.products {
    for leg in product.legs {
      (loads_at, unloads_at) = (try pickups.get(leg.from), try drop_offs.get(leg.to))
      var steps = try model_steps(aisles, loads_at, unloads_at)
      if product.carts_return { steps += try model_steps(aisles, unloads_at, loads_at) }
      for _ in 0..product.daily_quantity by product.cart_size { feet += steps * 10 }
    }
  }

  feet
}

// The squares that carts stand on in a day, over all the trips that can be driven. A trip of n
// steps touches n + 1 squares.
pub fn model_visits(layout: Layout, mix: Mix) -> Int {
  aisles = model_aisles(layout)
  spots = Map.of(layout.stations, each => (each.name, each.spot))
  var visits = 0
  for product in mix.products {
    for leg in product.legs {
      (from, to) = (spots.get(leg.from) else continue, spots.get(leg.to) else continue)
      (loads_at, unloads_at) = (model_stop(from, from.pickup), model_stop(to, to.drop_off))
      if not aisles.has(loads_at) { continue }
      var squares = 1 + (model_steps(aisles, loads_at, unloads_at) else continue)
      if product.carts_return and model_steps(aisles, unloads_at, loads_at) is some(back) {
        squares += 1 + back
      }

      for _ in 0..product.daily_quantity by product.cart_size { visits += squares }
    }
  }

  visits
}
