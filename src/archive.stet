// The saved layouts, and the JSON that holds them.
import json { Json }
import ./grid { Extent, Point, max_extent }
import ./layout { Layout, Station }

pub data Saved { name: Text, layout: Frozen<Layout> }

// The layouts are in the order in which they were saved, so the latest is last.
pub type Archive { pub readonly layouts: List<Saved> = [] }
  // No two have the same name.
  claim every i in 0..@layouts.size, j in 0..i { @layouts[i].name != @layouts[j].name }

pub fn Archive.new() -> Archive { Archive {} }

pub fn Archive.has(self, name: Str) -> Bool { @layouts.any(saved => saved.name == name) }

// Adds a layout, in place of any that has its name.
pub fn Archive.put(edit self, saved: Saved) {
  claim identical(@layouts, (old @layouts).filter(other => other.name != saved.name) + [saved])

  @layouts.retain(other => other.name != saved.name)
  @layouts.push(saved)
}

data ArchiveFile { layouts: List<LayoutRecord> }

// `floor` has a line for each row, with # for a square of aisle and . for any other.
data LayoutRecord { name: Text, floor: List<Text>, stations: List<Station> }

ArchiveFile is Json { is_saved = true }

pub fn Archive.to_json(self) -> Text {
  layouts = @layouts.map(saved => LayoutRecord {
    name: saved.name,
    floor: floor_lines(saved.layout.value),
    stations: saved.layout.stations,
  })

  json.pretty(json.encode(ArchiveFile { layouts })) + "\n"
}

fn floor_lines(layout: Layout) -> List<Text> {
  List.filled_by(layout.aisles.rows, y => {
    var line = ""
    for x in 0..layout.aisles.columns {
      line.push(if layout.aisles.at(Point { x, y }) { '#' } else { '.' })
    }

    line
  })
}

pub data Damaged { message: Text }

// The file may have been edited by hand, so each layout is built again under the usual rules.
pub fn from_json(bytes: [u8]) -> Archive {
  file = json.decode_saved<ArchiveFile>(bytes) catch e { fail Damaged { message: "{e}" } }
  var archive = Archive.new()
  for record in file.layouts {
    if archive.has(record.name) {
      fail Damaged { message: "two layouts are named {record.name}" }
    }

    layout = record.to_layout() catch e {
      fail Damaged { message: "in {record.name}, {e.message}" }
    }

    archive.put(Saved { name: record.name, layout: Frozen.of(layout) })
  }

  archive
}

fn LayoutRecord.to_layout(self) -> Layout {
  var layout = read_floor(@floor) else fail Damaged {
    message: "the floor isn't a rectangle of # and . up to {max_extent} each way",
  }

  for station in @stations {
    if layout.find(station.name) is not none {
      fail Damaged { message: "two stations are named {station.name}" }
    }

    layout.put(station) catch refusal {
      fail Damaged { message: "{station.name} doesn't fit. {refusal.message()}" }
    }
  }

  layout
}

fn read_floor(lines: [Text]) -> Layout? {
  columns = try Extent.of((try lines.first()).size)
  var layout = Layout.new(columns, try Extent.of(lines.size))
  for y, line in lines {
    if line.size != columns or not line.bytes.all(mark => mark is '#' | '.') { return none }
    for x, mark in line.bytes {
      layout.set_aisle(Point { x, y }, mark == '#') catch _ { panic("an empty floor has room") }
    }
  }

  layout
}
