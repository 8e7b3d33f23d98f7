fn aisles_of(picture: [Str]) -> Aisles {
  var aisles = Grid.filled(picture[0].size, picture.size, false)
  for y, row in picture {
    for x, mark in row.bytes { aisles.set(Point { x, y }, mark == '#') }
  }

  aisles
}

const corner = Point { x: 0, y: 0 }

test "a cart takes the shorter way round a loop" {
  distances = distances_from(aisles_of(["####", "#..#", "####"]), corner)
  expect distances.to(corner) == 0
  expect distances.to(Point { x: 1, y: 2 }) == 3
  expect distances.to(Point { x: 3, y: 1 }) == 4
}

test "a cart doesn't cut corners, leave the aisles or wrap around the floor" {
  distances = distances_from(aisles_of(["#..#", "#...", ".#.."]), corner)
  expect distances.to(Point { x: 1, y: 2 }) is none
  expect distances.to(Point { x: 1, y: 0 }) is none
  expect distances.to(Point { x: 3, y: 0 }) is none
  expect distances.to(Point { x: -1, y: 0 }) is none
  expect distances_from(aisles_of([".#"]), corner).to(corner) is none
}

test "a route is an unbroken line of aisle, as long as the distance" (gaps: List<u8>, last: u8) {
  var aisles = Grid.filled(6, 5, true)
  for gap in gaps.first_items(10) { aisles.set(Point { x: gap % 6, y: gap / 6 % 5 }, false) }

  end = Point { x: last % 6, y: last / 6 % 5 }
  distances = distances_from(aisles, corner)
  route = distances.route_to(end) else {
    expect distances.to(end) is none
    return
  }

  expect route.first() == end and route.last() == corner and distances.to(end) == route.size - 1
  expect route.all(point => is_aisle(aisles, point))
  for i in 1..route.size {
    expect (route[i].x - route[i - 1].x).abs() + (route[i].y - route[i - 1].y).abs() == 1
  }
}
