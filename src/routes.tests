import ./helpers/plants { aisles_of }

const corner = Point { x: 0, y: 0 }

test "a cart takes the shorter way round a loop" {
  distances = distances_from(aisles_of(["####", "#..#", "####"]), corner)
  expect distances.to(corner) == 0
  expect distances.to(Point { x: 1, y: 2 }) == 3
  expect distances.to(Point { x: 3, y: 1 }) == 4
}

test "a cart doesn't cut corners, leave the aisles or wrap around the floor" {
  distances = distances_from(aisles_of(["#..#", "#...", ".#.."]), corner)
  expect distances.to(Point { x: 1, y: 2 }) is none
  expect distances.to(Point { x: 1, y: 0 }) is none
  expect distances.to(Point { x: 3, y: 0 }) is none
  expect distances.to(Point { x: -1, y: 0 }) is none
  expect distances_from(aisles_of([".#"]), corner).to(corner) is none
}

test "an arrow only bars the carts that would enter against it" {
  (picture, ahead) = each(
    (".#.,#^#,.#.", Side.north),
    (".#.,#>#,.#.", Side.east),
    (".#.,#v#,.#.", Side.south),
    (".#.,#<#,.#.", Side.west),
  )

  (aisles, middle) = (aisles_of(picture.split(',').list()), Point { x: 1, y: 1 })
  side = each(Side.all)
  expect distances_from(aisles, middle).to(middle.toward(side)) == 1
  expect distances_from(aisles, middle.toward(side)).to(middle)
    == if side == ahead { none } else { 1 }
}

test "of two ways that would be equally short, the route takes the one that's allowed" {
  aisles = aisles_of(["##", "#^"])
  end = Point { x: 1, y: 1 }
  expect distances_from(aisles, corner).route_to(aisles, end) == [end, Point { x: 0, y: 1 }, corner]
}

test "a route is an unbroken line of aisle, as long as the distance, and obeys the arrows" (
  gaps: List<u8>,
  arrows: List<(u8, Side)>,
  last: u8,
) {
  var aisles = Grid.filled<Aisle?>(6, 5, :two_way)
  for (at, arrow) in arrows {
    aisles.set(Point { x: at % 6, y: at / 6 % 5 }, :one_way(arrow))
  }

  for gap in gaps.first_items(10) { aisles.set(Point { x: gap % 6, y: gap / 6 % 5 }, none) }

  end = Point { x: last % 6, y: last / 6 % 5 }
  distances = distances_from(aisles, corner)
  route = distances.route_to(aisles, end) else {
    expect distances.to(end) is none
    return
  }

  expect route.first() == end and route.last() == corner and distances.to(end) == route.size - 1
  expect route.all(point => is_aisle(aisles, point))
  for i in 1..route.size {
    expect (route[i].x - route[i - 1].x).abs() + (route[i].y - route[i - 1].y).abs() == 1
    if aisles.at(route[i - 1]) is some(:one_way(arrow)) {
      expect route[i - 1].toward(arrow) != route[i]
    }
  }
}
