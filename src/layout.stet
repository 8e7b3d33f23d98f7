// A layout: the floor, its aisles and its stations. A change that's refused changes nothing.
import ./grid { Extent, Grid, Point }
import ./routes { Aisle, Aisles, aisle_at, is_aisle }
import ./spot { Spot }

pub data Station { name: Text, spot: Spot, is_bolted: Bool = false }

pub type Layout { pub readonly aisles: Aisles, pub readonly stations: List<Station> }
  // Every station is inside the walls, and off the aisles.
  claim every station in @stations { stands_clear(@aisles, station.spot) }
  // No two stations share a name or a square.
  claim every i in 0..@stations.size, j in 0..@stations.size {
    if i != j {
      @stations[i].name != @stations[j].name and not @stations[i].spot.overlaps(@stations[j].spot)
    }
  }
  // A bolted station stays as it is until it's unbolted.
  claim every method except [toggle_bolts] {
    every station in old @stations {
      if station.is_bolted { @stations.has(station) }
    }
  }

spec fn stands_clear(aisles: Aisles, spot: Spot) -> Bool {
  every point: Point {
    if spot.covers(point) { aisles.has(point) and aisles.at(point) is none }
  }
}

pub type Refusal = outside_walls | on_aisle | occupied(Text) | bolted(Text)

pub table Refusal.message(self) -> Text {
  :outside_walls  => "Everything has to stay inside the walls."
  :on_aisle       => "A station can't stand on an aisle."
  :occupied(name) => "{name} is in the way."
  :bolted(name)   => "{name} is bolted down."
}

// An empty floor.
pub fn Layout.new(columns: Extent, rows: Extent) -> Layout {
  claim result.aisles.columns == columns and result.aisles.rows == rows
  claim result.stations.is_empty() and every point: Point { not is_aisle(result.aisles, point) }

  Layout { aisles: Grid.filled<Aisle?>(columns, rows, none), stations: [] }
}

pub fn Layout.find(self, name: Str) -> Size? {
  @stations.find_where(station => station.name == name)
}

pub fn Layout.find_at(self, point: Point) -> Size? {
  @stations.find_where(station => station.spot.covers(point))
}

// Paints an aisle on a square, in place of any that's there, or erases it.
pub fn Layout.set_aisle(edit self, point: Point, aisle: Aisle?) {
  claim fails
    == (not (old @aisles).has(point)
      or (aisle is not none and (old @stations).any(station => station.spot.covers(point))))
  claim if fails { identical(self, old self) }

  // Only that square changes.
  claim @stations == old @stations
  claim @aisles.columns == old @aisles.columns and @aisles.rows == old @aisles.rows
  claim if succeeds {
    every square: Point {
      aisle_at(@aisles, square)
        == if square == point { aisle } else { aisle_at(old @aisles, square) }
    }
  }

  if not @aisles.has(point) { fail Refusal.outside_walls }
  if aisle is not none and @find_at(point) is some(index) {
    fail Refusal.occupied(@stations[index].name)
  }

  @aisles.set(point, aisle)
}

// Adds a station, or moves the one that has its name.
pub fn Layout.put(edit self, station: Station) {
  claim succeeds == has_room_for(old self, station)
  claim if fails { identical(self, old self) }
  claim if succeeds { is_put(old self, self, station) }
  claim if succeeds { @stations.has(station) }
  claim every other in old @stations {
    if other.is_bolted { @stations.has(other) }
  }

  if @stations.first_where(
    other => other.name != station.name and other.spot.overlaps(station.spot)
  ) is some(other) {
    fail Refusal.occupied(other.name)
  }

  check_clear(@aisles, station.spot)
  index = @find(station.name) else return @stations.push(station)
  if @stations[index].is_bolted { fail Refusal.bolted(station.name) }
  @stations[index] = station
}

// The station's squares are free, and it isn't bolted down somewhere already.
pub spec fn has_room_for(layout: Layout, station: Station) -> Bool {
  stands_clear(layout.aisles, station.spot) and every other in layout.stations {
    if other.name == station.name {
      not other.is_bolted
    } else {
      not other.spot.overlaps(station.spot)
    }
  }
}

// The station has been added, or has replaced the one with its name, and nothing else has changed.
pub spec fn is_put(before: Layout, after: Layout, station: Station) -> Bool {
  identical(after.aisles, before.aisles)
    and after.stations
      == if before.stations.find_where(other => other.name == station.name) is some(index) {
        before.stations.with_item_at(index, station)
      } else {
        before.stations + [station]
      }
}

fn check_clear(aisles: Aisles, spot: Spot) {
  claim succeeds == stands_clear(aisles, spot)

  prove spot.covers(far_corner(spot))
  if not fits(spot, aisles.columns, aisles.rows) { fail Refusal.outside_walls }
  for y in spot.top..spot.top + spot.height {
    for x in spot.left..spot.left + spot.width {
      if aisles.at(Point { x, y }) is not none { fail Refusal.on_aisle }
    }
  }
}

spec fn far_corner(spot: Spot) -> Point {
  Point { x: spot.left + spot.width - 1, y: spot.top + spot.height - 1 }
}

fn fits(spot: Spot, columns: Extent, rows: Extent) -> Bool {
  spot.left + spot.width <= columns and spot.top + spot.height <= rows
}

pub fn Layout.remove(edit self, index: Size) {
  require index < @stations.size
  claim fails == (old @stations)[index].is_bolted
  claim identical(@aisles, old @aisles)
  claim @stations == if succeeds { (old @stations).without(index) } else { old @stations }

  if @stations[index].is_bolted { fail Refusal.bolted(@stations[index].name) }
  _ = @stations.remove(index)
}

pub fn Layout.toggle_bolts(edit self, index: Size) {
  require index < @stations.size
  spec before = (old @stations)[index]
  claim identical(@aisles, old @aisles)
  claim @stations
    == (old @stations).with_item_at(index, Station { ..before, is_bolted: not before.is_bolted })

  @stations[index].is_bolted = not @stations[index].is_bolted
}

// Whether these two stations are free to trade places.
pub fn Layout.can_swap(self, first: Size, second: Size) -> Bool {
  first < second < @stations.size
    and not @stations[first].is_bolted
    and not @stations[second].is_bolted
    and @stations[first].spot.is_same_size(@stations[second].spot)
}

// The layout after two stations have traded spots. The doors stay with the spots, so the aisles
// that served one station serve the other.
pub fn Layout.swapped(self, first: Size, second: Size) -> Layout {
  require @can_swap(first, second)
  claim is_swap_of(self, result, first, second)

  var stations = copy @stations
  stations[first].spot = @stations[second].spot
  stations[second].spot = @stations[first].spot
  Layout { aisles: @aisles, stations }
}

// Two loose stations of equal size have traded spots, and nothing else has changed.
pub spec fn is_swap_of(before: Layout, after: Layout, first: Size, second: Size) -> Bool {
  if not (first < second < before.stations.size) { return false }
  (one, other) = (before.stations[first], before.stations[second])
  not one.is_bolted
    and not other.is_bolted
    and min(one.spot.width, one.spot.height) == min(other.spot.width, other.spot.height)
    and max(one.spot.width, one.spot.height) == max(other.spot.width, other.spot.height)
    and identical(after.aisles, before.aisles)
    and after.stations
      == before.stations
        .with_item_at(first, Station { ..one, spot: other.spot })
        .with_item_at(second, Station { ..other, spot: one.spot })
}

// Moves the east and south walls. Nothing may be left outside them.
pub fn Layout.resize(edit self, columns: Extent, rows: Extent) {
  claim succeeds == every point: Point {
    if is_aisle(old @aisles, point) or (old @stations).any(station => station.spot.covers(point)) {
      point.x < columns and point.y < rows
    }
  }

  claim if fails { identical(self, old self) }
  claim if succeeds { @aisles.columns == columns and @aisles.rows == rows }

  // Every station, aisle and arrow stays where it is, and the new squares are open floor.
  claim @stations == old @stations
  claim every point: Point { aisle_at(@aisles, point) == aisle_at(old @aisles, point) }

  if @stations.first_where(station => not fits(station.spot, columns, rows)) is some(station) {
    prove station.spot.covers(far_corner(station.spot))
    fail Refusal.occupied(station.name)
  }

  var resized = Grid.filled<Aisle?>(columns, rows, none)
  for y in 0..@aisles.rows {
    for x in 0..@aisles.columns {
      invariant every square: Point {
        aisle_at(resized, square)
          == if square.y < y or (square.y == y and square.x < x) {
            aisle_at(@aisles, square)
          } else {
            none
          }
      }

      point = Point { x, y }
      aisle = @aisles.at(point) else continue
      if not resized.has(point) { fail Refusal.outside_walls }
      resized.set(point, aisle)
    }
  }

  @aisles = resized
}
