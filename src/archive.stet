// The saved layouts, and the JSON that holds them.
import json { Json }
import ./grid { Extent, Point, max_extent }
import ./layout { Layout, Station, has_room_for }
import ./routes { Aisle, Aisles, aisle_at, is_aisle }

pub data Saved { name: Text, layout: Frozen<Layout> }

// The layouts are in the order in which they were saved, so the latest is last.
pub type Archive { pub readonly layouts: List<Saved> = [] }
  // No two have the same name.
  claim every i in 0..@layouts.size, j in 0..i { @layouts[i].name != @layouts[j].name }

pub fn Archive.new() -> Archive { Archive {} }

pub fn Archive.has(self, name: Str) -> Bool { @layouts.any(saved => saved.name == name) }

// Adds a layout, in place of any that has its name.
pub fn Archive.put(edit self, saved: Saved) {
  claim identical(@layouts, (old @layouts).filter(other => other.name != saved.name) + [saved])

  @layouts.retain(other => other.name != saved.name)
  @layouts.push(saved)
}

pub fn Archive.without(self, name: Str) -> Archive {
  claim identical(result.layouts, @layouts.filter(other => other.name != name))

  Archive { layouts: @layouts.filter(other => other.name != name) }
}

data ArchiveFile { layouts: List<LayoutRecord> }

// `floor` has a line for each row, with a mark for each square.
data LayoutRecord { name: Text, floor: List<Text>, stations: List<Station> }

table mark_of(aisle: Aisle?) -> u8 {
  none                   => '.'
  some(:two_way)         => '#'
  some(:one_way(:north)) => '^'
  some(:one_way(:east))  => '>'
  some(:one_way(:south)) => 'v'
  some(:one_way(:west))  => '<'
}

// Any other mark is read as open floor, so check that `mark_of` gives it back.
table aisle_of(mark: u8) -> Aisle? {
  '#'  => :two_way
  '^'  => :one_way(:north)
  '>'  => :one_way(:east)
  'v'  => :one_way(:south)
  '<'  => :one_way(:west)
  else => none
}

// No two kinds of square share a mark.
claim every aisle: Aisle? { aisle_of(mark_of(aisle)) == aisle }

ArchiveFile is Json { is_saved = true }

pub fn Archive.to_json(self) -> Text { json.pretty(json.encode(@to_file())) + "\n" }

fn Archive.to_file(self) -> ArchiveFile {
  claim lists(result, self)

  ArchiveFile { layouts: @layouts.map(saved => saved.to_record()) }
}

fn Saved.to_record(self) -> LayoutRecord {
  claim result.name == @name and describes(result, @layout.value)

  floor = List.filled_by(@layout.aisles.rows, y => floor_line(@layout.aisles, y))
  LayoutRecord { name: @name, floor, stations: @layout.stations }
}

fn floor_line(aisles: Aisles, y: Size) -> Text {
  require y < aisles.rows
  claim is_row(result, aisles, y)

  var line = ""
  for x in 0..aisles.columns { line.push(mark_of(aisles.at(Point { x, y }))) }

  line
}

spec fn lists(file: ArchiveFile, archive: Archive) -> Bool {
  file.layouts.size == archive.layouts.size and every i, saved in archive.layouts {
    file.layouts[i].name == saved.name and describes(file.layouts[i], saved.layout.value)
  }
}

// The record has all that there is to the layout: its size, every square and every station.
spec fn describes(record: LayoutRecord, layout: Layout) -> Bool {
  record.stations == layout.stations and is_floor(record.floor, layout.aisles)
}

spec fn is_floor(lines: [Text], aisles: Aisles) -> Bool {
  lines.size == aisles.rows and every y, line in lines { is_row(line, aisles, y) }
}

spec fn is_row(line: [u8], aisles: Aisles, y: Size) -> Bool {
  line.size == aisles.columns
    and every x, mark in line { mark == mark_of(aisle_at(aisles, Point { x, y })) }
}

pub data Damaged { message: Text }

// The file may have been edited by hand, so each layout is built again under the usual rules.
pub fn from_json(bytes: [u8]) -> Archive {
  file = json.decode_saved<ArchiveFile>(bytes) catch e { fail Damaged { message: "{e}" } }
  file.to_archive()
}

fn ArchiveFile.to_archive(self) -> Archive {
  claim if succeeds { lists(self, result) }
  claim every original: Archive {
    if lists(self, original) { succeeds }
  }

  var archive = Archive.new()
  for done, record in @layouts {
    invariant archive.layouts.size == done and every i, saved in archive.layouts {
      @layouts[i].name == saved.name and describes(@layouts[i], saved.layout.value)
    }

    if archive.has(record.name) {
      fail Damaged { message: "two layouts are named {record.name}" }
    }

    layout = record.to_layout() catch e {
      fail Damaged { message: "in {record.name}, {e.message}" }
    }

    archive.put(Saved { name: record.name, layout: Frozen.of(layout) })
  }

  archive
}

fn LayoutRecord.to_layout(self) -> Layout {
  claim if succeeds { describes(self, result) }

  // A record that was written from a layout is never refused.
  claim every original: Layout {
    if describes(self, original) { succeeds }
  }

  var layout = read_floor(@floor) else fail Damaged {
    message: "the floor isn't a rectangle of . # ^ > v and < up to {max_extent} each way",
  }

  for done, station in @stations {
    invariant layout.stations == @stations[..done] and is_floor(@floor, layout.aisles)

    if layout.find(station.name) is not none {
      fail Damaged { message: "two stations are named {station.name}" }
    }

    prove every original: Layout {
      if describes(self, original) { has_room_for(layout, station) }
    } by {
      if describes(self, original) {
        prove every point: Point {
          if station.spot.covers(point) {
            original.aisles.has(point)
              and not is_aisle(original.aisles, point)
              and @floor[point.y][point.x] == '.'
              and not is_aisle(layout.aisles, point)
          }
        }
      }
    }

    layout.put(station) catch refusal {
      fail Damaged { message: "{station.name} doesn't fit. {refusal.message()}" }
    }
  }

  layout
}

fn read_floor(lines: [Text]) -> Layout? {
  claim if result is some(layout) {
    is_floor(lines, layout.aisles) and layout.stations.is_empty()
  }

  claim every aisles: Aisles {
    if is_floor(lines, aisles) { result is not none }
  }

  columns = try Extent.of((try lines.first()).size)
  var layout = Layout.new(columns, try Extent.of(lines.size))
  for y, line in lines {
    invariant every above in 0..y { is_row(lines[above], layout.aisles, above) }

    if line.size != columns or not line.bytes.all(mark => mark_of(aisle_of(mark)) == mark) {
      return none
    }

    for x, mark in line.bytes {
      invariant every above in 0..y { is_row(lines[above], layout.aisles, above) }
      invariant every left in 0..x {
        aisle_at(layout.aisles, Point { x: left, y }) == aisle_of(line[left])
      }

      layout.set_aisle(Point { x, y }, aisle_of(mark)) catch _ { panic("an empty floor has room") }
    }
  }

  layout
}
