// Floors and mixes for the tests, both fixed and generated.
import ../grid { Grid, Point, Side }
import ../layout { Layout, Station }
import ../mix { Mix }
import ../routes { Aisle, Aisles }
import ../spot { Spot }

// The first line of a mix's file, without and with the optional column.
pub const header = "product,daily_quantity,cart_size,route\n"
pub const returns_header = "product,daily_quantity,cart_size,route,carts_return\n"

pub fn mix_of(rows: Str) -> Mix { mix.parse(header + rows) }

// Each row ends with `carts_return`.
pub fn mix_with_returns(rows: Str) -> Mix { mix.parse(returns_header + rows) }

// A row of one-square stations, two squares apart, whose doors face an aisle to their south.
pub fn street(names: [Str]) -> Layout {
  var layout = Layout.new(2 * names.size, 3)
  for x in 0..2 * names.size { layout.set_aisle(Point { x, y: 1 }, :two_way) }
  for i, name in names {
    spot = Spot { left: 2 * i, top: 0, width: 1, height: 1, pickup: :south, drop_off: :south }
    layout.put(Station { name, spot })
  }

  layout
}

// The aisles in a picture like that of a saved floor.
pub fn aisles_of(picture: [Str]) -> Aisles {
  var aisles = Grid.filled<Aisle?>(picture[0].size, picture.size, none)
  for y, row in picture {
    for x, mark in row.bytes {
      aisles.set(Point { x, y }, match mark {
        '#' => :two_way
        '^' => :one_way(:north)
        '>' => :one_way(:east)
        'v' => :one_way(:south)
        '<' => :one_way(:west)
        else => none
      })
    }
  }

  aisles
}

// Press and Pack are in the top corners of a 5 by 4 floor, and their doors face the upper aisle.
// That's joined to the lower one at both ends.
pub fn ring(upper: Str, lower: Str = "#####") -> Layout {
  aisles = aisles_of([".....", upper, "#...#", lower])
  var layout = Layout.new(5, 4)
  for y in 0..4 {
    for x in 0..5 { layout.set_aisle(Point { x, y }, aisles.at(Point { x, y })) }
  }

  spot = Spot { left: 0, top: 0, width: 1, height: 1, pickup: :south, drop_off: :south }
  layout.put(Station { name: "Press", spot })
  layout.put(Station { name: "Pack", spot: Spot { ..spot, left: 4 } })
  layout
}

pub type Shape = small | wide | tall
pub data Machine { shape: Shape, pickup: Side, drop_off: Side, is_bolted: Bool }

pub data PlantProduct {
  quantity: u8,
  cart_size: u8,
  first: u8,
  second: u8,
  others: List<u8>,
  carts_return: Bool,
}

// A 10 by 7 floor with stations A to F, which is all aisle apart from them and a few `gaps`.
// Some of its squares have `arrows`.
pub data Plant {
  machines: [Machine; 6],
  gaps: List<u8>,
  arrows: List<(u8, Side)>,
  products: [PlantProduct; 3],
}

const station_names: List<Text> = ["A", "B", "C", "D", "E", "F"]

pub fn square(number: u8) -> Point { Point { x: number % 10, y: number / 10 % 7 } }

pub fn Plant.layout(self) -> Layout {
  var layout = Layout.new(10, 7)
  for i, machine in @machines {
    spot = Spot {
      left: 1 + i % 3 * 3,
      top: 1 + i / 3 * 3,
      width: if machine.shape is :wide { 2 } else { 1 },
      height: if machine.shape is :tall { 2 } else { 1 },
      pickup: machine.pickup,
      drop_off: machine.drop_off,
    }

    layout.put(Station { name: station_names[i], spot, is_bolted: machine.is_bolted })
  }

  for number in 0..70 {
    point = square(u8(number))
    if layout.find_at(point) is none { layout.set_aisle(point, :two_way) }
  }

  for (number, arrow) in @arrows {
    if layout.find_at(square(number)) is none { layout.set_aisle(square(number), :one_way(arrow)) }
  }

  for gap in @gaps.first_items(6) { layout.set_aisle(square(gap), none) }
  layout
}

pub fn Plant.mix(self) -> Mix {
  var rows = ""
  for i, product in @products {
    var stops: List<u8> = [product.first, product.second]
    stops.extend(product.others.first_items(5))
    route = stops.map(stop => station_names[stop % 6]).join(">")
    returns = if product.carts_return { "yes" } else { "no" }
    rows.add("Product {i},{product.quantity},{1 + product.cart_size % 12},{route},{returns}\n")
  }

  mix_with_returns(rows)
}
