// The week's product mix: what the plant builds each day, and which stations each product visits.
import csv
import unicode

// No plant comes near this. It keeps a day's travel, in feet, well inside an Int.
pub const max_daily_trips = 1_000_000_000

pub type Quantity = Int where it >= 0, "can't be negative"
pub type CartSize = Int where it >= 1, "must be at least 1"

// One stretch of a product's route, between two stations that it visits in a row.
pub data Leg { from: Text, to: Text }

// If `carts_return`, each cart drives back empty after each leg.
pub data Product {
  name: Text,
  daily_quantity: Quantity,
  cart_size: CartSize,
  legs: List<Leg>,
  carts_return: Bool = false,
}

pub data Mix { products: List<Product> }

pub fn Mix.has_returns(self) -> Bool { @products.any(product => product.carts_return) }

// The number of carts that travel each leg in a day. Products never share a cart.
pub fn Product.carts(self) -> Quantity {
  // The carts hold the whole day's quantity, and one cart fewer wouldn't.
  claim result * @cart_size >= @daily_quantity
  claim (result - 1) * @cart_size < @daily_quantity

  @daily_quantity.ceil_div(@cart_size)
}

pub spec fn Product.visits(self, station: Str) -> Bool {
  @legs.any(leg => leg.from == station or leg.to == station)
}

// The stations that the products visit, each once, in the order of their first mention.
pub fn Mix.station_names(self) -> List<Text> {
  claim every name: Text {
    result.has(name) == @products.any(product => product.visits(name))
  }

  var names = Set<Text>()
  for done, product in @products {
    for legs_done, leg in product.legs {
      invariant every name: Text {
        names.has(name)
          == (@products[..done].any(each => each.visits(name))
            or product.legs[..legs_done].any(each => each.from == name or each.to == name))
      }

      names.add(leg.from)
      names.add(leg.to)
    }
  }

  names.keys()
}

data Row is csv.Csv {
  product: Text,
  daily_quantity: Quantity,
  cart_size: CartSize,
  route: Text,
  carts_return: Text?,
}

pub data InvalidMix { message: Text }

// Reads a CSV file with the columns of `Row`, in which a route is written as "Press > Weld >
// Paint".
pub fn parse(text: Str) -> Mix {
  var products = List<Product>(), names = Set<Text>(), trips: i128 = 0
  for (line, row) in read_rows(text) {
    product = row.to_product() catch e { fail InvalidMix { message: "line {line}: {e.message}" } }
    if names.has(product.name) {
      fail InvalidMix { message: "line {line}: {product.name} is listed twice" }
    }

    trips += i128(product.carts()) * product.legs.size * if product.carts_return { 2 } else { 1 }
    if trips > max_daily_trips {
      fail InvalidMix { message: "line {line}: that makes over a billion cart trips a day" }
    }

    names.add(product.name)
    products.push(product)
  }

  if products.is_empty() { fail InvalidMix { message: "it lists no products" } }
  Mix { products }
}

// Returns each row with its line number. Spreadsheets often export blank rows, which are skipped.
fn read_rows(text: Str) -> List<(Int, Row)> {
  var rows = List<(Int, Row)>()
  {
    var reader = csv.named_reader(text, ',')
    reader.rename_columns(name => name.trim().lower_ascii().replace(" ", "_"))
    while reader.next() {
      if reader.row.all(cell => cell.is_blank()) { continue }
      options = csv.RecordOptions { trim_cells: true, allow_missing: ["carts_return"] }
      rows.push((reader.line, reader.decode<Row>(options)))
    }
  } catch e {
    fail InvalidMix { message: "{e}" }
  }

  rows
}

fn Row.to_product(self) -> Product {
  name = unicode.trim(@product)
  if name.is_empty() { fail InvalidMix { message: "the product has no name" } }

  stops = @route.split('>').map(stop => "{unicode.trim(stop)}")
  if stops.size < 2 or stops.any(stop => stop.is_empty()) {
    fail InvalidMix { message: "a route needs two or more named stations, as in Press > Weld" }
  }

  carts_return = match unicode.trim(@carts_return else "").lower_ascii() {
    "yes" => true
    "no" | "" => false
    else => fail InvalidMix { message: "carts_return must be yes, no or blank" }
  }

  legs = List.filled_by(stops.size - 1, i => Leg { from: stops[i], to: stops[i + 1] })
  Product { name, daily_quantity: @daily_quantity, cart_size: @cart_size, legs, carts_return }
}
