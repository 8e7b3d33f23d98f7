fn station(name: Str, left: spot.Offset, top: spot.Offset) -> Station {
  Station { name, spot: Spot { left, top, width: 2, height: 2, pickup: :south, drop_off: :north } }
}

// A press in the corner of a 6 by 4 floor, with one square of aisle below it.
fn small_plant() -> Layout {
  var layout = Layout.new(6, 4)
  layout.put(station("Press", 0, 0))
  layout.set_aisle(Point { x: 0, y: 2 }, :two_way)
  layout
}

test "a station can touch others and the walls, and move onto its own squares" {
  var layout = small_plant()
  layout.put(station("Weld", 2, 0))
  layout.put(station("Pack", 4, 2))
  layout.put(station("Weld", 3, 0))
  expect layout.stations == [station("Press", 0, 0), station("Weld", 3, 0), station("Pack", 4, 2)]
}

test "a change that doesn't fit is refused, and changes nothing" {
  var layout = small_plant()
  expect layout.put(station("Weld", 1, 1)) fails :occupied("Press")
  expect layout.put(station("Weld", 0, 2)) fails :on_aisle
  expect layout.put(station("Press", 5, 0)) fails :outside_walls
  expect layout.set_aisle(Point { x: 1, y: 1 }, :two_way) fails :occupied("Press")
  expect layout.set_aisle(Point { x: 6, y: 0 }, :two_way) fails :outside_walls
  expect layout.resize(1, 4) fails :occupied("Press")
  expect layout.resize(6, 2) fails :outside_walls
  expect layout == small_plant()
}

test "a bolted station stays until it's unbolted" {
  var layout = small_plant()
  layout.toggle_bolts(0)
  expect layout.put(station("Press", 3, 0)) fails :bolted("Press")
  expect layout.remove(0) fails :bolted("Press")

  layout.toggle_bolts(0)
  layout.remove(0)
  expect layout.stations.is_empty()
}

test "moving the walls keeps what's on the floor" {
  var layout = small_plant()
  layout.set_aisle(Point { x: 1, y: 2 }, each(none, :one_way(:east)))
  before = copy layout
  layout.resize(2, 3)
  layout.resize(9, 9)
  layout.resize(6, 4)
  expect layout == before
}

test "a one-way aisle and a station keep off each other, like any other" {
  var layout = small_plant()
  layout.set_aisle(Point { x: 0, y: 2 }, :one_way(:west))
  expect layout.put(station("Weld", 0, 2)) fails :on_aisle
  expect layout.set_aisle(Point { x: 1, y: 1 }, :one_way(:west)) fails :occupied("Press")
  expect layout.resize(6, 2) fails :outside_walls
}
