import ./grid { Point }
import ./layout { Station }
import ./spot { Spot }
import ./helpers/model { model_feet }
import ./helpers/plants { Plant, mix_of, mix_with_returns, ring, street }

fn summary(layout: Layout, rows: Str) -> List<(Size, Size, Int)> {
  suggest(layout, mix_of(rows)).map(swap => (swap.first, swap.second, swap.saved_feet))
}

test "the best swap comes first, and one that saves nothing isn't suggested" {
  expect summary(street(["A", "B", "C", "D"]), "Washer,1,1,A>D")
    == [(0, 2, 40), (1, 3, 40), (0, 1, 20), (2, 3, 20)]
  expect summary(street(["A", "B", "C"]), "Washer,1,1,A>B>C").is_empty()
  expect summary(street(["A", "B", "C"]), "Washer,0,1,A>C").is_empty()
}

test "only the five best swaps are suggested" {
  expect summary(street(["A", "B", "C", "D", "E"]), "Washer,1,1,A>E")
    == [(0, 3, 60), (1, 4, 60), (0, 2, 40), (2, 4, 40), (0, 1, 20)]
}

test "no swap moves a bolted station" {
  var layout = street(["A", "B", "C"])
  layout.toggle_bolts(0)
  expect summary(layout, "Washer,1,1,A>C") == [(1, 2, 20)]
}

test "a swap never saves travel by moving a station to an aisle that's cut off" {
  var layout = street(["A", "B", "C", "D"])
  layout.set_aisle(Point { x: 5, y: 1 }, none)
  expect summary(layout, "Washer,1,1,A>C") == [(0, 1, 20), (1, 2, 20)]
  expect summary(layout, "Washer,1,1,A>D").is_empty()
}

test "a swap can turn a leg the way that the arrows run, which saves nothing if its carts return" {
  expect summary(ring("##<##"), "Washer,25,10,Press>Pack") == [(0, 1, 120)]
  expect suggest(ring("##<##"), mix_with_returns("Washer,25,10,Press>Pack,yes")).is_empty()
}

test "a swap never strands a cart, loaded or empty" {
  expect summary(ring(">>>>#", "##.##"), "Washer,25,10,Press>Pack").is_empty()

  // D's spot is nearer to C than A's is, but no cart that goes there gets back.
  var layout = street(["A", "B", "C", "D"])
  layout.toggle_bolts(1)
  layout.toggle_bolts(2)
  layout.set_aisle(Point { x: 5, y: 1 }, :one_way(:east))
  expect summary(layout, "Washer,1,1,C>A") == [(0, 3, 20)]
  expect suggest(layout, mix_with_returns("Washer,{each(0, 1)},1,C>A,yes\nDryer,9,1,C>A,no"))
    .is_empty()
}

test "a billion trips along an aisle that winds over the largest floor don't overflow" {
  // Every other row is aisle, and they're joined at the east and west ends in turn.
  var layout = Layout.new(250, 250)
  for y in 1..248 by 2 {
    for x in 0..250 { layout.set_aisle(Point { x, y }, :two_way) }
    if y > 1 {
      layout.set_aisle(Point { x: if y % 4 == 3 { 249 } else { 0 }, y: y - 1 }, :two_way)
    }
  }

  spot = Spot { left: 0, top: 0, width: 1, height: 1, pickup: :south, drop_off: :south }
  layout.put(Station { name: "A", spot, is_bolted: true })
  layout.put(Station { name: "B", spot: Spot { ..spot, left: 1 } })
  layout.put(Station {
    name: "C",
    spot: Spot { ..spot, top: 248, pickup: :north, drop_off: :north },
  })

  squares = 124 * 249 + 123 * 2
  expect summary(layout, "Washer,1000000000,1,A>C") == [(1, 2, (squares - 1) * 10_000_000_000)]
  expect suggest(layout, mix_with_returns("Washer,500000000,1,A>C,yes"))
      .map(swap => swap.saved_feet)
    == [(squares - 1) * 10_000_000_000]
}

test "the suggestions are the best that trying every pair in the model finds" (plant: Plant) {
  (layout, mix) = (plant.layout(), plant.mix())
  before = model_feet(layout.stations, layout, mix) else {
    expect suggest(layout, mix).is_empty()
    return
  }

  var savings = List<Int>()
  for i, one in layout.stations {
    for j, other in layout.stations[..i] {
      // In these plants, stations with the same area have the same shape.
      is_equal = one.spot.width * one.spot.height == other.spot.width * other.spot.height
      if one.is_bolted or other.is_bolted or not is_equal { continue }

      var stations = copy layout.stations
      (stations[i].spot, stations[j].spot) = (other.spot, one.spot)
      if model_feet(stations, layout, mix) is some(after) and after < before {
        savings.push(before - after)
      }
    }
  }

  expect suggest(layout, mix).map(swap => swap.saved_feet)
    == savings.sorted().reversed().first_items(5)
}
