// The rectangle that a station stands on, and its two doors.
import ./grid { Extent, Point, Side, max_extent }

pub type Offset = Int where 0 <= it < max_extent

pub data Spot {
  left: Offset,
  top: Offset,
  width: Extent,
  height: Extent,
  pickup: Side,
  drop_off: Side,
}

pub fn Spot.corner(self) -> Point { Point { x: @left, y: @top } }

pub fn Spot.covers(self, point: Point) -> Bool {
  @left <= point.x < @left + @width and @top <= point.y < @top + @height
}

pub fn Spot.overlaps(self, other: Spot) -> Bool {
  claim result or every point: Point { not (@covers(point) and other.covers(point)) }

  // Two spots that only touch don't overlap.
  spec shared = Point { x: max(@left, other.left), y: max(@top, other.top) }
  claim if result { @covers(shared) and other.covers(shared) }

  @left < other.left + other.width
    and other.left < @left + @width
    and @top < other.top + other.height
    and other.top < @top + @height
}

// A station can be turned, so 2 by 3 is the same size as 3 by 2.
pub fn Spot.is_same_size(self, other: Spot) -> Bool {
  (@width == other.width and @height == other.height)
    or (@width == other.height and @height == other.width)
}

// The station's own square in the middle of this side.
pub fn Spot.door(self, side: Side) -> Point {
  claim @covers(result) and not @covers(result.toward(side))
  claim is_stop(self, side, result.toward(side))

  middle = Point { x: @left + (@width - 1) / 2, y: @top + (@height - 1) / 2 }
  match side {
    :north => Point { ..middle, y: @top }
    :east => Point { ..middle, x: @left + @width - 1 }
    :south => Point { ..middle, y: @top + @height - 1 }
    :west => Point { ..middle, x: @left }
  }
}

// The squares outside the doors, where carts start and stop.
pub fn Spot.pickup_stop(self) -> Point {
  claim is_stop(self, @pickup, result)

  @door(@pickup).toward(@pickup)
}

pub fn Spot.drop_off_stop(self) -> Point {
  claim is_stop(self, @drop_off, result)

  @door(@drop_off).toward(@drop_off)
}

// The square touches this side from outside, and has as much of the side before it as after it. On
// a side of even length, the spare square is to its east or south.
spec fn is_stop(spot: Spot, side: Side, square: Point) -> Bool {
  (west, east) = (square.x - spot.left, spot.left + spot.width - 1 - square.x)
  (north, south) = (square.y - spot.top, spot.top + spot.height - 1 - square.y)
  match side {
    :north => north == -1 and west <= east <= west + 1
    :south => south == -1 and west <= east <= west + 1
    :west => west == -1 and north <= south <= north + 1
    :east => east == -1 and north <= south <= north + 1
  }
}

// The spot after a quarter turn clockwise. Its north-west corner stays where it is.
pub fn Spot.turned(self) -> Spot {
  Spot {
    ..self,
    width: @height,
    height: @width,
    pickup: @pickup.clockwise,
    drop_off: @drop_off.clockwise,
  }
}

pub type Adjustment =
  | slide(Side)
  | grow(columns: Int, rows: Int)
  | turn
  | next_pickup
  | next_drop_off

// Returns none if no floor could hold the result.
pub fn Spot.adjusted(self, adjustment: Adjustment) -> Spot? {
  match adjustment {
    :slide(side) => Spot {
      ..self,
      left: try Offset.of(@left + side.dx),
      top: try Offset.of(@top + side.dy),
    }
    :grow(columns, rows) => Spot {
      ..self,
      width: try Extent.of(@width + columns),
      height: try Extent.of(@height + rows),
    }
    :turn => @turned()
    :next_pickup => Spot { ..self, pickup: @pickup.clockwise }
    :next_drop_off => Spot { ..self, drop_off: @drop_off.clockwise }
  }
}

test "carts stop outside the middle of a side" {
  spot = Spot { left: 2, top: 5, width: 3, height: 2, pickup: :south, drop_off: :west }
  expect spot.pickup_stop() == Point { x: 3, y: 7 }
  expect spot.drop_off_stop() == Point { x: 1, y: 5 }
  expect spot.turned().pickup_stop() == Point { x: 1, y: 6 }
  expect spot.turned().drop_off_stop() == Point { x: 2, y: 4 }
}

test "a long side has its door in the middle too" {
  (length, middle) = each((4, 1), (5, 2), (6, 2), (7, 3), (249, 124), (250, 124))
  wide = Spot { left: 10, top: 20, width: length, height: 1, pickup: :north, drop_off: :south }
  expect wide.pickup_stop() == Point { x: 10 + middle, y: 19 }
  expect wide.drop_off_stop() == Point { x: 10 + middle, y: 21 }

  deep = Spot { left: 10, top: 20, width: 1, height: length, pickup: :west, drop_off: :east }
  expect deep.pickup_stop() == Point { x: 9, y: 20 + middle }
  expect deep.drop_off_stop() == Point { x: 11, y: 20 + middle }
}

test "a turn keeps the size, and four of them change nothing" (spot: Spot) {
  expect spot.turned().is_same_size(spot)
  expect spot.turned().turned().turned().turned() == spot
}
