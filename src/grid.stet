// The squares that a floor is divided into, and a value for each of them.

// A floor of the largest size is 2,500 feet each way, which is more than any appliance plant.
pub const max_extent = 250

// A length, in squares.
pub type Extent = Int where 1 <= it <= max_extent

pub table Side | dx: Int | dy: Int | clockwise: Side {
  north        | 0       | -1      | :east
  east         | 1       | 0       | :south
  south        | 0       | 1       | :west
  west         | -1      | 0       | :north
}

// A square, counted from 0 at the north-west corner. It may be outside the floor.
pub data Point { x: Int, y: Int }

pub fn Point.toward(self, side: Side) -> Point { Point { x: @x + side.dx, y: @y + side.dy } }

pub type Grid<T> { pub readonly columns: Extent, pub readonly rows: Extent, cells: List<T> }
  where cells.size == columns * rows

pub fn Grid.filled<T: Plain>(columns: Extent, rows: Extent, value: T) -> Grid<T> {
  claim result.columns == columns and result.rows == rows
  claim every point: Point {
    if result.has(point) { identical(result.at(point), value) }
  }

  Grid { columns, rows, cells: List.filled(columns * rows, value) }
}

pub fn Grid.has<T>(self, point: Point) -> Bool { 0 <= point.x < @columns and 0 <= point.y < @rows }

pub fn Grid.at<T: Plain>(self, point: Point) -> T {
  require @has(point)

  @cells[point.y * @columns + point.x]
}

pub fn Grid.set<T: Plain>(edit self, point: Point, value: T) {
  require @has(point)
  claim @columns == old @columns and @rows == old @rows
  claim every other: Point {
    if @has(other) {
      identical(@at(other), if other == point { value } else { (old self).at(other) })
    }
  }

  @cells[point.y * @columns + point.x] = value
}
