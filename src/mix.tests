import ./helpers/plants { header, returns_header }

fn carts(daily_quantity: Quantity, cart_size: CartSize) -> Int {
  Product { name: "Washer", daily_quantity, cart_size, legs: [] }.carts()
}

fn complaint(text: Str) -> Text {
  _ = parse(text) catch e { return e.message }
  "accepted"
}

test "a part load takes a whole cart" {
  expect [carts(0, 8), carts(1, 8), carts(8, 8), carts(9, 8)] == [0, 1, 1, 2]
  expect carts(Int.max_value(), Int.max_value()) == 1
}

test "a route becomes its legs, and may return to a station" {
  mix = parse("{header}Washer,9,4, Press>Wet test > Press\n")
  legs = [Leg { from: "Press", to: "Wet test" }, Leg { from: "Wet test", to: "Press" }]
  expect mix.products == [Product { name: "Washer", daily_quantity: 9, cart_size: 4, legs }]
  expect mix.station_names() == ["Press", "Wet test"]
}

test "a spreadsheet's export is read" {
  mix = parse(
    "\u{feff}Route,Product,Cart Size,Daily Quantity,Note\r\nA > B,\"Dryer, gas\", 4 ,9,\r\n,,,,\r\n"
  )
  expect mix.products.map(product => (product.name, product.carts())) == [("Dryer, gas", 3)]
}

test "a mistake is refused with its line" {
  expect complaint("{header}W,1,1,A>B\nW,2,1,A>B") == "line 3: W is listed twice"
  expect complaint("{header}W,1,1,{each("A", "A>", "A> >B")}").starts_with("line 2: a route needs")
  expect complaint("{header}W,1,0,A>B").contains("must be at least 1")
  expect complaint("{header}W,-1,1,A>B").contains("can't be negative")
  expect complaint("{header}W,1.5,1,A>B").contains("line 2")
  expect complaint("{header} ,1,1,A>B").contains("line 2")
  expect complaint("product,route\nW,A>B").contains("daily_quantity")
  expect complaint(header) == "it lists no products"
}

test "trips that couldn't be added up are refused" {
  expect complaint("{header}W,500000000,1,A>B>C") == "accepted"
  expect complaint("{header}W,500000001,1,A>B>C").contains("over a billion")
  expect complaint("{header}W,{Int.max_value()},1,A>B>C").contains("over a billion")
}

type Stop = press | weld | paint | pack

data Line { quantity: u16, spare_room: u8, first: Stop, others: List<Stop> }
  where not others.is_empty()

test "every row is read, with its figures and each stop of its route in order" (
  first: Line,
  others: List<Line>,
) {
  lines = [first] + others
  var text = "{header}"
  for i, line in lines {
    route = ([line.first] + line.others).map(stop => stop.name).join(" > ")
    text.add("Model {i},{line.quantity},{Int(line.spare_room) + 1},{route}\n")
  }

  products = parse(text).products
  expect products.size == lines.size
  for i, line in lines {
    product = products[i]
    expect product.name == "Model {i}"
    expect product.daily_quantity == line.quantity and product.cart_size == Int(line.spare_room) + 1

    stops = ([line.first] + line.others).map(stop => "{stop.name}")
    expect product.legs.map(leg => leg.from) == stops[..stops.size - 1]
    expect product.legs.map(leg => leg.to) == stops[1..]
  }
}

test "the limit on trips is for all the products together" {
  expect complaint("{header}W,600000000,1,A>B\nD,400000000,1,A>B") == "accepted"
  expect complaint("{header}W,600000000,1,A>B\nD,400000001,1,A>B").starts_with("line 3")
}

test "no text makes the reader panic" (rows: Text) { _ = complaint(header + rows) }

test "carts return if the mix says yes, in either case" {
  mix = parse(
    "{returns_header}W,1,1,A>B,{each("yes", "YES", " Yes ")}\nD,1,1,A>B,{each("no", "NO", "", " ")}"
  )
  expect mix.products.map(product => product.carts_return) == [true, false]
  expect not parse("{header}W,1,1,A>B").has_returns()
  expect parse("Carts Return,{header}yes,W,1,1,A>B").has_returns()
}

test "a carts_return that isn't yes, no or blank is refused with its line" {
  expect complaint("{returns_header}W,1,1,A>B,{each("maybe", "y", "true", "1", "yes no")}")
    == "line 2: carts_return must be yes, no or blank"
}

test "empty trips count toward the limit on trips" {
  expect complaint("{returns_header}W,250000000,1,A>B>C,yes") == "accepted"
  expect complaint("{returns_header}W,250000001,1,A>B>C,yes").contains("over a billion")
  expect complaint("{returns_header}W,{Int.max_value()},1,A>B>C,yes").contains("over a billion")
  expect complaint("{returns_header}W,400000000,1,A>B,yes\nD,200000000,1,A>B,no") == "accepted"
  expect complaint("{returns_header}W,400000000,1,A>B,yes\nD,200000001,1,A>B,no")
    .starts_with("line 3")
}
