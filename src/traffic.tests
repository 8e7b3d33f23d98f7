import ./helpers/model { model_visits }
import ./helpers/plants { Plant, mix_of, mix_with_returns, ring, square, street }
import ./travel { measure }

fn along_street(traffic: Traffic) -> List<Int> {
  List.filled_by(traffic.carts.columns, x => traffic.carts.at(Point { x, y: 1 }))
}

test "carts add up where their routes share an aisle" {
  traffic = count_traffic(street(["A", "B", "C"]), mix_of("Washer,10,1,A>C\nDryer,5,2,C>B"))
  expect along_street(traffic) == [10, 10, 13, 13, 13, 0]
  expect traffic.peak == 13
}

test "a leg counts each time that a product travels it, up to the limit on trips" {
  mix = mix_of("Washer,300000000,1,A>B>A>B\nDryer,100000000,1,A>B")
  expect count_traffic(street(["A", "B"]), mix).peak == 1_000_000_000
}

test "an incomplete layout shows the trips that can be driven" {
  var layout = street(["A", "B", "C"])
  layout.set_aisle(Point { x: 3, y: 1 }, none)
  expect along_street(count_traffic(layout, mix_of("Washer,2,1,A>B>C>D"))) == [2, 2, 2, 0, 0, 0]
}

// The carts on the three rows of a ring's aisles.
fn round_ring(layout: Layout, rows: Str) -> List<List<Int>> {
  carts = count_traffic(layout, mix_with_returns(rows)).carts
  List.filled_by(3, y => List.filled_by(5, x => carts.at(Point { x, y: y + 1 })))
}

const returning_washer = "Washer,25,10,Press>Pack,yes"

test "empty carts are counted on the way that they take back" {
  expect round_ring(ring("#####"), returning_washer)
    == [[6, 6, 6, 6, 6], [0, 0, 0, 0, 0], [0, 0, 0, 0, 0]]
  expect round_ring(ring(">>>>#"), returning_washer)
    == [[6, 3, 3, 3, 6], [3, 0, 0, 0, 3], [3, 3, 3, 3, 3]]
  expect round_ring(ring(">>>>#"), "{returning_washer}\nDryer,1,1,Press>Pack,no")
    == [[7, 4, 4, 4, 7], [3, 0, 0, 0, 3], [3, 3, 3, 3, 3]]
}

test "loaded carts are counted with no way back, but empty ones aren't with no way there" {
  expect round_ring(ring(">>>>#", "##.##"), returning_washer)
    == [[3, 3, 3, 3, 3], [0, 0, 0, 0, 0], [0, 0, 0, 0, 0]]
  expect count_traffic(ring("#<<<<", "##.##"), mix_with_returns(returning_washer)).peak == 0
}

test "heat goes by quarters of the peak" {
  expect [0, 1, 25, 26, 50, 51, 75, 76, 100].map(carts => heat(carts, 100))
    == [:unused, :light, :light, :moderate, :moderate, :heavy, :heavy, :busiest, :busiest]
}

// A trip of n steps touches n + 1 squares.
test "the traffic on the map accounts for the whole mileage" (plant: Plant) {
  (layout, mix) = (plant.layout(), plant.mix())
  :complete(feet) = measure(layout, mix).total else return
  traffic = count_traffic(layout, mix)
  counts = List.filled_by(70, number => traffic.carts.at(square(u8(number))))
  trips = mix.products.sum(
    product => product.carts() * product.legs.size * if product.carts_return { 2 } else { 1 }
  )
  expect counts.sum() == feet / 10 + trips
  expect counts.max() == traffic.peak
}

test "complete or not, the map has just the trips that the model can drive" (plant: Plant) {
  carts = count_traffic(plant.layout(), plant.mix()).carts
  expect List.filled_by(70, number => carts.at(square(u8(number)))).sum()
    == model_visits(plant.layout(), plant.mix())
}
