import sim
import system { FakeDisk }
import tasks
import ./plants { mix_of, street }

with Fs, Disk, FileInfo, FileControl = FakeDisk.new()

fn plant() -> Files { Files { mix: "week.csv", folder: "plant" } }
fn week() -> Mix { mix_of("Washer,95,10,A>C\n=Dryer,3,2,A>B") }

fn named(name: Str, stations: [Str]) -> Saved {
  Saved { name, layout: Frozen.of(street(stations)) }
}

fn saved_names() -> List<Text> { plant().read_archive().layouts.map(saved => saved.name) }

test "each save writes the comparison of all the layouts, by product" {
  expect plant().save(named("Now", ["A", "B", "C"]), week(), false) == :saved
  expect plant().save(named("Small, early", ["A", "C"]), week(), false) == :saved
  expect io.read("plant/comparison.csv").utf8_lossy().split_text("\r\n").list() == [
    "\u{feff}Product,Carts a day,Now (feet a day),\"Small, early (feet a day)\"",
    "Washer,10,400,200",
    `"'=Dryer","2","40","incomplete"`,  // A spreadsheet mustn't run the name as a formula.
    "All products,12,440,incomplete",
    "",
  ]
}

test "a layout is only replaced with permission" {
  _ = plant().save(named("Now", ["A"]), week(), false)
  expect plant().save(named("Now", ["B"]), week(), false) == :name_taken
  expect plant().read_archive().layouts == [named("Now", ["A"])]
  expect plant().save(named("Now", ["B"]), week(), true) == :saved
  expect plant().read_archive().layouts == [named("Now", ["B"])]
}

test "a damaged archive is left as it is" {
  io.make_folders("plant")
  io.save("plant/layouts.json", "shopping list")
  expect plant().save(named("Now", ["A"]), week(), true) fails FileProblem { .. }
  expect io.read_text("plant/layouts.json") == "shopping list"
}

test "the comparison never overwrites the mix" {
  io.make_folders("plant")
  io.save("plant/comparison.csv", "the mix")
  files = Files { mix: "plant/comparison.csv", folder: "plant" }
  expect files.save(named("Now", ["A"]), week(), false) is :without_comparison(_)
  expect io.read_text("plant/comparison.csv") == "the mix" and saved_names() == ["Now"]
}

test "planners who save at the same time lose nothing, and only one gets a name" {
  results =
    tasks.map(["Ann", "Bob", "Ann"], name => plant().save(named(name, ["A"]), week(), false))
  expect results.count(each => each is :saved) == 2 and results.has(:name_taken)
  expect saved_names().sorted() == ["Ann", "Bob"]

  header = io.read_text("plant/comparison.csv").lines()[0]
  expect header.contains("Ann") and header.contains("Bob")
}

test "that holds in whatever order they run" {
  names = ["Ann", "Bob", "Ann"]
  simulate(only: [], () => {
    results = tasks.map([0, 1, 2], i => plant().save(named(names[i], ["S{i}"]), week(), false))
    expect results[1] is :saved and (results[0] is :saved) != (results[2] is :saved)

    winner = if results[0] is :saved { "S0" } else { "S2" }
    expect plant().read_archive().layouts.sorted_by(saved => saved.name[..])
      == [named("Ann", [winner]), named("Bob", ["S1"])]
  })
}

test "an archive that can't be read isn't taken for an empty one" {
  io.make_folders("plant/layouts.json")
  expect plant().read_archive() fails FileProblem { .. }
  expect plant().save(named("Now", ["A"]), week(), true) fails FileProblem { .. }
  expect not io.exists("plant/comparison.csv")
}

test "a disk that fails at any point of a save loses no layout" {
  _ = plant().save(named("Old", ["A"]), week(), false)
  var is_saved = false
  simulate(() => {
    is_saved = (plant().save(named("New", ["B"]), week(), false) is not :name_taken) catch _ {
      false
    }
  })

  layouts = plant().read_archive().layouts
  expect layouts == [named("Old", ["A"]), named("New", ["B"])]
    or (not is_saved and layouts == [named("Old", ["A"])])
}

test "a power cut during a save loses no layout that was reported as saved" {
  _ = plant().save(named("Old", ["A"]), week(), false)
  Disk.power_loss_after = each(0..24)
  is_saved = (plant().save(named("New", ["B"]), week(), false) is not :name_taken) catch _ { false }
  Disk.restart(each(0..10))
  expect saved_names() == ["Old", "New"] or (not is_saved and saved_names() == ["Old"])
}
