import file_details
import sim
import system { FakeDisk }
import tasks
import ./helpers/folder { named, plant_files, saved_layouts, saved_names }
import ./helpers/plants { mix_of, street }

with Fs, Disk, FileInfo, FileControl = FakeDisk.new()

fn week() -> Mix { mix_of("Washer,95,10,A>C\n=Dryer,3,2,A>B") }

fn street_named(name: Str, stations: [Str] = ["A", "B", "C"]) -> Saved {
  named(name, street(stations))
}

fn save(saved: Saved, may_replace: Bool = false) -> SaveResult {
  plant_files().save(saved, week(), may_replace)
}

test "each save writes the comparison of all the layouts, by product" {
  expect save(street_named("Now", ["A", "B", "C"])) == :saved(:written)
  expect save(street_named("Small, early", ["A", "C"])) == :saved(:written)
  expect io.read("plant/comparison.csv").utf8_lossy().split_text("\r\n").list() == [
    "\u{feff}Product,Carts a day,Now (feet a day),\"Small, early (feet a day)\"",
    "Washer,10,400,200",
    `"'=Dryer","2","40","incomplete"`,  // A spreadsheet mustn't run the name as a formula.
    "All products,12,440,incomplete",
    "",
  ]
}

test "a layout is only replaced with permission" {
  _ = save(street_named("Now", ["A"]))
  expect save(street_named("Now", ["B"])) == :name_taken
  expect saved_layouts() == [street_named("Now", ["A"])]
  expect save(street_named("Now", ["B"]), may_replace: true) == :saved(:written)
  expect saved_layouts() == [street_named("Now", ["B"])]
}

test "a damaged archive is left as it is" {
  io.make_folders("plant")
  io.save("plant/layouts.json", "shopping list")
  expect save(street_named("Now", ["A"]), may_replace: true) fails FileProblem { .. }
  expect io.read_text("plant/layouts.json") == "shopping list"
}

test "the comparison never overwrites the mix" {
  io.make_folders("plant")
  io.save("plant/comparison.csv", "the mix")
  files = Files { mix: "plant/comparison.csv", folder: "plant" }
  expect files.save(street_named("Now", ["A"]), week(), false) is :saved(:not_written(_))
  expect io.read_text("plant/comparison.csv") == "the mix" and saved_names() == ["Now"]
}

test "planners who save at the same time lose nothing, and only one gets a name" {
  results = tasks.map(["Ann", "Bob", "Ann"], name => save(street_named(name, ["A"])))
  expect results.count(each => each is :saved(:written)) == 2 and results.has(:name_taken)
  expect saved_names().sorted() == ["Ann", "Bob"]

  header = io.read_text("plant/comparison.csv").lines()[0]
  expect header.contains("Ann") and header.contains("Bob")
}

test "in whatever order saves take the lock, none is lost, and only one gets a name" {
  names = ["Ann", "Bob", "Ann"]
  simulate(only: [], () => {
    results = tasks.map([0, 1, 2], i => save(street_named(names[i], ["S{i}"])))
    expect results[1] is :saved(:written)
      and (results[0] is :saved(:written)) != (results[2] is :saved(:written))

    winner = if results[0] is :saved(:written) { "S0" } else { "S2" }
    expect saved_layouts().sorted_by(saved => saved.name[..])
      == [street_named("Ann", [winner]), street_named("Bob", ["S1"])]
  })
}

test "an archive that can't be read isn't taken for an empty one" {
  io.make_folders("plant/layouts.json")
  expect plant_files().read_archive() fails FileProblem { .. }
  expect save(street_named("Now", ["A"]), may_replace: true) fails FileProblem { .. }
  expect not io.exists("plant/comparison.csv")
}

test "a disk that fails at any point of a save loses no layout" {
  _ = save(street_named("Old", ["A"]))
  var is_saved = false
  simulate(() => {
    is_saved = (save(street_named("New", ["B"])) is not :name_taken) catch _ { false }
  })

  layouts = saved_layouts()
  expect layouts == [street_named("Old", ["A"]), street_named("New", ["B"])]
    or (not is_saved and layouts == [street_named("Old", ["A"])])
}

test "a power cut during a save loses no layout that was reported as saved" {
  _ = save(street_named("Old", ["A"]))
  Disk.power_loss_after = each(0..24)
  is_saved = (save(street_named("New", ["B"])) is not :name_taken) catch _ { false }
  Disk.restart(each(0..10))
  expect saved_names() == ["Old", "New"] or (not is_saved and saved_names() == ["Old"])
}

// A deletion makes fewer changes to the disk than this.
const delete_changes = 24

fn save_all(names: [Str]) {
  for name in names { expect save(street_named(name)) == :saved(:written) }
}

// Whether the layout is reported as deleted.
fn deletes(name: Str) -> Bool {
  (result, _) = plant_files().delete(street_named(name), week()) catch _ { return false }
  result is :deleted(_)
}

fn comparison_header() -> Text { "{io.read_text("plant/comparison.csv").lines()[0]}" }

test "a deletion keeps the others in order, drops its column and frees its name" {
  save_all(["Now", "Idea", "Idea 2"])
  changes_before = Fs.changes_tried
  (result, left) = plant_files().delete(street_named("Idea"), week())
  expect Fs.changes_tried - changes_before < delete_changes
  expect result == :deleted(:written) and left.map(scored => scored.saved.name) == ["Now", "Idea 2"]
  expect saved_layouts() == [street_named("Now"), street_named("Idea 2")]
  expect comparison_header().ends_with("Carts a day,Now (feet a day),Idea 2 (feet a day)")
  save_all(["Idea"])
}

test "deleting the last layout leaves a comparison with no column of feet" {
  save_all(["Now"])
  expect deletes("Now") and saved_names().is_empty()
  expect io.read_text("plant/comparison.csv").ends_with("\r\nAll products,12\r\n")
}

test "nothing is written if the chosen layout has been replaced or deleted meanwhile" {
  save_all(["Now"])
  before = copy Fs.files
  expect plant_files().delete(street_named("Now", ["A"]), week()).0 == :replaced
  expect plant_files().delete(street_named("Idea"), week()).0 == :already_gone
  expect Fs.files == before
}

test "a deletion overwrites neither a damaged archive nor the mix" {
  save_all(["Now", "Idea"])
  io.save("plant/comparison.csv", "the mix")
  files = Files { mix: "plant/comparison.csv", folder: "plant" }
  expect files.delete(street_named("Now"), week()).0 is :deleted(:not_written(_))
  expect io.read_text("plant/comparison.csv") == "the mix" and saved_names() == ["Idea"]

  io.save("plant/layouts.json", "shopping list")
  expect plant_files().delete(street_named("Idea"), week()) fails FileProblem { .. }
  expect io.read_text("plant/layouts.json") == "shopping list"
}

test "planners who delete and save at the same time undo none of each other's work" {
  save_all(["Now", "Ann", "Bob"])
  simulate(only: [], () => {
    done = tasks.map(["Ann", "Ann", "Bob", "New"], name => {
      if name == "New" { save(street_named(name)) is :saved(:written) } else { deletes(name) }
    })

    expect done[0] != done[1] and done[2] and done[3]
    expect saved_names() == ["Now", "New"]
    expect comparison_header().ends_with("Carts a day,Now (feet a day),New (feet a day)")
  })
}

test "a layout that's saved over during its deletion survives" {
  save_all(["Now"])
  simulate(only: [], () => {
    _ = tasks.all(() => deletes("Now"), () => save(street_named("Now", ["B"]), may_replace: true))
    expect saved_layouts() == [street_named("Now", ["B"])]
  })
}

test "whichever one change to the disk fails, a layout that isn't reported as deleted stays" {
  save_all(["Old", "New"])
  before = copy Fs.files
  Fs.failing_changes = [each(0..delete_changes)]
  if deletes("Old") {
    expect saved_names() == ["New"]
  } else {
    for path, bytes in before { expect Fs.files.get(path) == bytes }
  }
}

test "a disk that keeps failing during a deletion loses no other layout" {
  save_all(["Old", "New"])
  var is_deleted = false
  simulate(() => { is_deleted = deletes("Old") })

  layouts = saved_layouts()
  expect layouts == [street_named("New")]
    or (not is_deleted and layouts == [street_named("Old"), street_named("New")])
}

test "a power cut brings back no layout that was reported as deleted, and loses no other" {
  save_all(["Old", "New"])
  Disk.power_loss_after = each(0..delete_changes)
  is_deleted = deletes("Old")
  Disk.restart(each(0..10))
  expect saved_names() == ["New"] or (not is_deleted and saved_names() == ["Old", "New"])
}

// The ways in which one name can lead to the file that has another.
type Link = direct | through_another | hard

// Both names are in the plant's folder.
fn link(kind: Link, at: Str, target: Str) {
  match kind {
    :direct => file_details.make_symlink_below(io.Folder.open_to_edit("plant"), at, target)
    :through_another => {
      link(:direct, "between", target)
      link(:direct, at, "between")
    }
    :hard => file_details.make_hard_link("plant/{target}", "plant/{at}")
  }
}

test "however the files are linked, the comparison changes neither the layouts nor the mix" {
  files = Files { mix: "plant/week.csv", folder: "plant" }
  save_all(["Now", "Idea"])
  io.save("plant/week.csv", "the mix")
  io.remove("plant/comparison.csv")
  (kind, other) = (each(Link.all), each("layouts.json", "week.csv"))
  if each(true, false) {
    link(kind, "comparison.csv", other)
  } else {
    io.rename("plant/{other}", "plant/comparison.csv")
    link(kind, other, "comparison.csv")
  }

  var says_written = false
  if each(true, false) {
    says_written = files.save(street_named("New"), week(), false) is :saved(:written)
    expect saved_names() == ["Now", "Idea", "New"]
  } else {
    says_written = files.delete(street_named("Idea"), week()).0 is :deleted(:written)
    expect saved_names() == ["Now"]
  }

  expect io.read_text("plant/week.csv") == "the mix"
  expect says_written == io.read_text("plant/comparison.csv").contains("All products")
}

test "the comparison doesn't take the first layout's place through a link that led nowhere" {
  io.make_folders("plant")
  (at, target) = each(("comparison.csv", "layouts.json"), ("layouts.json", "comparison.csv"))
  link(each(Link.direct, Link.through_another), at, target)
  expect save(street_named("Now")) is :saved(:not_written(_))
  expect saved_names() == ["Now"]
}
