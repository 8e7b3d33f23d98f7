import ./grid { Point, Side }
import ./layout { Station }
import ./helpers/model { model_feet }
import ./helpers/plants { Plant, mix_of, mix_with_returns, ring, square, street }

fn messages(layout: Layout, mix: Mix) -> List<Text> {
  find_gaps(layout, mix, measure(layout, mix).lengths).map(gap => gap.message())
}

test "products that share a leg don't share a cart" {
  travel = measure(street(["A", "B", "C"]), mix_of("Washer,1,10,A>B\nDryer,11,10,A>B>C>A"))
  expect travel.products == [:complete(20), :complete(160)]
  expect travel.total == :complete(180)
}

test "a long station is measured from the middle of its side, and has no access elsewhere" {
  var layout = street(["A", "B", "C", "D", "E"])
  spot = Spot { left: 0, top: 2, width: 9, height: 1, pickup: :north, drop_off: :north }
  layout.put(Station { name: "Oven", spot })
  expect measure(layout, mix_of("Washer,1,1,A>Oven\nDryer,1,1,Oven>D")).products
    == [:complete(40), :complete(20)]

  layout.remove(2)
  layout.set_aisle(Point { x: 4, y: 1 }, none)
  expect messages(layout, mix_of("Washer,1,1,A>Oven")) == ["Oven has no aisle at its pickup door."]
}

test "a station with no access makes the layout incomplete, even if no product visits it" {
  var layout = street(["A", "B", "C"])
  layout.set_aisle(Point { x: 4, y: 1 }, none)
  mix = mix_of(each("Washer,5,1,A>B", "Washer,5,1,A>C", "Washer,0,1,A>C"))
  expect measure(layout, mix).total is :incomplete
  expect messages(layout, mix) == ["C has no aisle at its pickup door."]
}

test "a broken aisle, or a station that isn't placed, makes the layout incomplete" {
  var layout = street(["A", "B", "C"])
  layout.set_aisle(Point { x: 3, y: 1 }, none)
  mix = mix_of("Washer,1,1,A>B\nDryer,1,1,B>C\nCombo,1,1,B>C>D")
  expect measure(layout, mix).products == [:complete(20), :incomplete, :incomplete]
  expect measure(layout, mix).total is :incomplete
  expect messages(layout, mix) == ["D isn't placed.", "No aisle leads from B to C."]
}

test "any complete layout beats an incomplete one, and a tie beats nothing" {
  expect Score.complete(Int.max_value()).beats(:incomplete)
  expect not Score.incomplete.beats(each(:incomplete, :complete(Int.max_value())))
  expect Score.complete(10).beats(:complete(20)) and not Score.complete(20).beats(:complete(20))
}

test "the total agrees with the model, and an incomplete one is explained" (plant: Plant) {
  (layout, mix) = (plant.layout(), plant.mix())
  total = measure(layout, mix).total
  feet = model_feet(layout.stations, layout, mix)
  expect total == if feet is some(known) { :complete(known) } else { :incomplete }
  expect messages(layout, mix).is_empty() == (feet is not none)
}

test "erasing an aisle never lowers the score" (plant: Plant, erased: u8) {
  var layout = plant.layout()
  before = measure(layout, plant.mix()).total
  layout.set_aisle(square(erased), none)
  expect not measure(layout, plant.mix()).total.beats(before)
}

test "a cart goes round an arrow that's against it, and is cut off if it can't" {
  mix = mix_of("Washer,25,10,Press>Pack")
  expect measure(ring(each("#####", "##v##", ">>>>#", "<####")), mix).total == :complete(120)
  expect measure(ring("##<##"), mix).total == :complete(240)
  expect messages(ring("#<<<<", "##.##"), mix) == ["No aisle leads from Press to Pack."]
}

test "giving a two-way square an arrow never lowers the score" (plant: Plant, at: u8, arrow: Side) {
  var layout = plant.layout()
  if layout.aisles.at(square(at)) is not some(:two_way) { return }
  before = measure(layout, plant.mix()).total
  layout.set_aisle(square(at), :one_way(arrow))
  expect not measure(layout, plant.mix()).total.beats(before)
}

test "empty carts take the shortest way back that the arrows allow" {
  mix = mix_with_returns("Washer,25,10,Press>Pack,yes\nDryer,1,1,Press>Pack,no")
  expect measure(ring(each("#####", "##v##")), mix).products == [:complete(240), :complete(40)]
  expect measure(ring(">>>>#"), mix).products == [:complete(360), :complete(40)]
  expect measure(ring("##<##"), mix).products == [:complete(360), :complete(80)]
}

test "a missing way back makes the layout incomplete, even for a quantity of 0" {
  layout = ring(">>>>#", "##.##")
  mix = mix_with_returns("Washer,{each(25, 0)},10,Press>Pack,yes\nDryer,1,1,Press>Pack,no")
  expect measure(layout, mix).products == [:incomplete, :complete(40)]
  expect measure(layout, mix).total is :incomplete
  expect messages(layout, mix) == ["No way back from Pack to Press for empty carts."]
}

test "a leg that can't be driven has no second reason" {
  layout = ring(each("#<<<<", "##.##"), "##.##")
  mix = mix_with_returns("Washer,25,10,Press>Pack,yes")
  expect messages(layout, mix) == ["No aisle leads from Press to Pack."]
}

test "having a product's carts return never lowers the score" (plant: Plant) {
  var mix = plant.mix()
  before = measure(plant.layout(), mix).total
  mix.products[each(0..3)].carts_return = true
  expect not measure(plant.layout(), mix).total.beats(before)
}
