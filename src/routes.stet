// Shortest routes along the aisles. A cart moves a square at a time, north, east, south or west.
import ./grid { Grid, Point, Side }

part routes_proof

pub type Aisle = two_way | one_way(arrow: Side)

// The aisle on each of the floor's squares, if it has one.
pub type Aisles = Grid<Aisle?>

pub fn aisle_at(aisles: Aisles, point: Point) -> Aisle? {
  if aisles.has(point) { aisles.at(point) } else { none }
}

pub fn is_aisle(aisles: Aisles, point: Point) -> Bool { aisle_at(aisles, point) is not none }

// Whether a cart may enter this square from the one on that side of it. An arrow only bars the
// carts that come from where it points.
fn can_enter(aisles: Aisles, point: Point, from: Side) -> Bool {
  claim result == is_open(aisles, point.toward(from), point)

  match aisle_at(aisles, point) else return false {
    :two_way => true
    :one_way(arrow) => arrow != from
  }
}

// A cart that moves between these neighbors enters an aisle, and not in the direction opposite to
// its arrow.
pub spec fn is_open(aisles: Aisles, from: Point, to: Point) -> Bool {
  match aisle_at(aisles, to) {
    none => false
    some(:two_way) => true
    some(:one_way(:north)) => to.y <= from.y
    some(:one_way(:east)) => to.x >= from.x
    some(:one_way(:south)) => to.y >= from.y
    some(:one_way(:west)) => to.x <= from.x
  }
}

// Whether a cart can get from `start` to `end` in at most this many steps, without leaving the
// aisles or driving against an arrow.
pub spec fn can_drive(aisles: Aisles, start: Point, end: Point, steps: Int) -> Bool {
  decreases steps + 1

  if steps < 0 or not is_aisle(aisles, end) { return false }
  (north, south) = (Point { x: end.x, y: end.y - 1 }, Point { x: end.x, y: end.y + 1 })
  (west, east) = (Point { x: end.x - 1, y: end.y }, Point { x: end.x + 1, y: end.y })
  end == start
    or (is_open(aisles, north, end) and can_drive(aisles, start, north, steps - 1))
    or (is_open(aisles, east, end) and can_drive(aisles, start, east, steps - 1))
    or (is_open(aisles, south, end) and can_drive(aisles, start, south, steps - 1))
    or (is_open(aisles, west, end) and can_drive(aisles, start, west, steps - 1))
}

// Whether `length` is that of the shortest route, or is none because there's no route at all.
pub spec fn is_shortest(aisles: Aisles, start: Point, end: Point, length: Size?) -> Bool {
  every steps: Int {
    can_drive(aisles, start, end, steps) == (length is some(needed) and needed <= steps)
  }
}

// The length of the shortest route from one square to each of the others.
pub type Distances { steps: Grid<Size?> }

pub fn Distances.to(self, end: Point) -> Size? {
  if @steps.has(end) { @steps.at(end) } else { none }
}

// A breadth-first search. Each round reaches the squares that are one step further away.
pub fn distances_from(aisles: Aisles, start: Point) -> Distances {
  claim every end: Point { is_shortest(aisles, start, end, result.to(end)) } by {
    settled_is_shortest(aisles, start, result)
  }

  claim every end: Point { result.to(end) is none or is_aisle(aisles, end) }

  var found = Distances { steps: Grid.filled<Size?>(aisles.columns, aisles.rows, none) }
  if not is_aisle(aisles, start) { return found }

  found.steps.set(start, 0)
  var frontier: List<Point> = [start], length: Size = 0
  while not frontier.is_empty() {
    // Every length is counted from the start.
    invariant found.to(start) == 0
    invariant is_sound(aisles, start, found, length)
    invariant every point in frontier { found.to(point) == length }

    // Only the frontier can have neighbors left to reach, so the search is done when it's empty.
    invariant every point: Point { frontier.has(point) or is_settled(aisles, found, point) }

    var next = List<Point>()
    for done, point in frontier {
      invariant found.to(start) == 0
      invariant is_sound(aisles, start, found, length + 1)
      invariant every each in frontier { found.to(each) == length }
      invariant every each in next { found.to(each) == length + 1 }
      invariant every each: Point {
        frontier[done..].has(each) or next.has(each) or is_settled(aisles, found, each)
      }

      found.reach(aisles, point.toward(:north), :south, length + 1, edit next)
      found.reach(aisles, point.toward(:east), :west, length + 1, edit next)
      found.reach(aisles, point.toward(:south), :north, length + 1, edit next)
      found.reach(aisles, point.toward(:west), :east, length + 1, edit next)
    }

    frontier = next
    length += 1
  }

  found
}

// Records a route of this length to `point`, if it has none yet and can be entered from that side.
fn Distances.reach(
  edit self,
  aisles: Aisles,
  point: Point,
  from: Side,
  length: Size,
  edit next: List<Point>,
) {
  proved require @steps.columns == aisles.columns and @steps.rows == aisles.rows
  spec is_new = can_enter(aisles, point, from) and (old self).to(point) is none
  claim @steps.columns == aisles.columns and @steps.rows == aisles.rows
  claim next == if is_new { old next + [point] } else { old next }
  claim every other: Point {
    @to(other) == if is_new and other == point { length } else { (old self).to(other) }
  }

  if can_enter(aisles, point, from) and @to(point) is none {
    @steps.set(point, length)
    next.push(point)
  }
}

// The squares of a shortest route, from `end` back to the start, or none if there's no route.
pub fn Distances.route_to(self, aisles: Aisles, end: Point) -> List<Point>? {
  claim (result is none) == (@to(end) is none)
  claim if result is some(route) {
    route.first() == end and @leads_back(aisles, route) and @to(end) == route.size - 1
  }

  var squares: List<Point> = [end], here = end
  length = try @to(end)
  for remaining in reverse 0..length {
    invariant squares.size == length - remaining + 1
      and squares.last() == here
      and squares.first() == end

    side = Side.all.first_where(
      side => @to(here.toward(side)) == remaining and can_enter(aisles, here, side)
    ) else panic("the search reached each square from one that's a step closer")
    here = here.toward(side)
    squares.push(here)
  }

  squares
}

// Each square is beside the one before it, and a step closer to the start, and no arrow bars the
// move between them.
pub spec fn Distances.leads_back(self, aisles: Aisles, squares: [Point]) -> Bool {
  every i, square in squares {
    @to(square) is some(length)
      and @to(squares[0]) == length + i
      and (i == 0 or (square.x - squares[i - 1].x).abs() + (square.y - squares[i - 1].y).abs() == 1)
      and (i == 0 or is_open(aisles, square, squares[i - 1]))
  }
}
