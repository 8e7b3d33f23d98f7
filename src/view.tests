// A Session runs the view with no terminal.
import io
import system { FakeDisk }
import tasks
import extra/term_ui as ui
import ./archive { Archive, Saved }
import ./layout { Layout }
import ./helpers/desk { Desk, comparing, desk }
import ./helpers/folder { plant_files, saved_names }
import ./helpers/keys { down, escape, up }
import ./helpers/plants { header, mix_of, street }
import ./helpers/screens { dialog_text, unspaced, words_beside }

with Fs, Disk, FileInfo, FileControl = FakeDisk.new()

test "a rescue outwaits another planner's slow save" {
  app = desk().app
  io.make_folders("plant")
  (_, (name, _)) = tasks.all(
    () => {
      _lock = io.lock("plant/")
      _ = tasks.sleep(each(2s, 12s, 4m))
    },
    () => {
      _ = tasks.sleep(1s)
      saving.rescue(app, plant_files())
    },
  )

  expect name == "Recovered"
}

test "another planner's changes don't alter which layout is deleted, or chosen next" {
  var first = comparing(["One", "Two", "Three", "Four"])
  _ = first.press("{up}{up}x")
  var second = desk()
  _ = second.press("cxy{escape}wNew\rw\x15Three\ry")
  expect first.press("y").contains("Deleted Two.")
  expect first.listed() == (["Four", "New", "Three"], "Three")
}

test "a layout that another planner has saved over has to be asked about again" {
  var first = comparing(["One", "Two"])
  _ = first.press("{up}x")
  var second = desk()
  _ = second.press("s\rwOne\ry")
  refused = first.press("y")
  expect refused.contains("Not deleted: another planner has just saved over One.")
  expect words_beside(refused, "│ One") == "200 ft 400 ft +200 ft"
  expect first.press("xy").contains("Deleted One.") and saved_names() == ["Two"]
}

test "a layout that another planner has deleted leaves the list, and no longer counts as saved" {
  var first = comparing(["One", "Two"])
  var second = desk()
  _ = second.press("c{down}xy")
  if each(true, false) {
    expect first.press("xy").contains("Not deleted: Two is already gone.")
  } else {
    _ = first.press("{escape}c")
  }

  expect first.listed() == (["One"], "One") and first.app.is_unsaved()
}

// What other planners can do to the folder. The street is told apart by the bolts of its station A.
type Title = one | two
type Floor = loose | bolted | other
type Meddling = saves(Title, Floor) | deletes(Title) | damages | repairs | removes
type Move = change | save(Title) | compare | open(rows_down: u8, meanwhile: Meddling?) | quit
type Turns = List<(Meddling?, Move)> where it.size <= 20

// `archive` is what the folder holds whenever it isn't damaged.
type SharedFolder { archive: Archive = Archive.new(), is_damaged: Bool = false }

fn SharedFolder.meddle(edit self, meddling: Meddling?) {
  if not @is_damaged { @archive = plant_files().read_archive() }
  match meddling else return {
    :saves(title, floor) => {
      var layout = street(if floor is :other { ["C", "B", "A"] } else { ["A", "B", "C"] })
      if floor is :bolted { layout.toggle_bolts(0) }
      @archive.put(Saved { name: title.name, layout: Frozen.of(layout) })
    }
    :deletes(title) => @archive = @archive.without(title.name)
    :damages => @is_damaged = true
    :repairs => @is_damaged = false
    :removes => {
      self = SharedFolder {}
      return io.remove_tree("plant")
    }
  }

  io.make_folders("plant")
  io.save("plant/layouts.json", if @is_damaged { "shopping list" } else { @archive.to_json() })
}

// Whether the folder holds this floor under the name of the layout that was last saved or opened.
// A layout that's found to be deleted or replaced stays forgotten.
fn is_held(floor: Frozen<Layout>, edit last: Saved?) -> Bool {
  archive = plant_files().read_archive() catch _ { return false }
  held = archive.layouts.first_where(saved => saved.name == last?.name)
  is_there = held?.layout == floor
  if is_there { last = held } else if held != last { last = none }
  is_there
}

test "whatever others do to the folder, a floor counts as saved just while it's there by its name" (
  turns: Turns,
) {
  var desk = desk(), folder = SharedFolder {}
  var last: Saved? = Saved { name: "one", layout: desk.app.plan.layout }
  _ = desk.press("wone\r")
  for (meddling, move) in turns {
    folder.meddle(meddling)
    floor = copy desk.app.plan.layout
    match move {
      :change => _ = desk.press("b")
      :save(title) => {
        _ = desk.press("w\x15{title.name}\ry")
        if not folder.is_damaged { last = Saved { name: title.name, layout: floor } }
      }
      :compare => expect desk.press("c").contains("(unsaved)") == not is_held(floor, edit last)
      :open(rows_down, meanwhile) => {
        _ = desk.press("c{down.repeat(rows_down % 2)}")
        _ = is_held(floor, edit last)
        some(:compare(listed)) = copy desk.app.dialog else continue
        chosen = listed[desk.app.selected].saved
        folder.meddle(meanwhile)
        is_kept = is_held(floor, edit last) or chosen.layout == floor
        expect desk.press("\r").contains("changes that aren't saved") == not is_kept

        opened = desk.press("y")
        last = copy chosen
        expect desk.app.plan.layout == chosen.layout
        expect opened.contains("(unsaved)") == not is_held(chosen.layout, edit last)
      }
      :quit => {
        _ = desk.press("q")
        expect desk.session.has_quit() == is_held(floor, edit last)

        // The turns go on as if q hadn't been pressed.
        desk.session = ui.Session.new((80, 24))
      }
    }

    _ = desk.press(escape)
  }
}

// A long name or path is made of one of these, over and over.
table Filler | piece: Str {
  letters    | "z"
  words      | "zig zag "
  wide       | "機"
  phrases    | "Zig, zag. Zog: "
}

type Failure =
  | missing_mix
  | bad_cell
  | repeated_product
  | damaged_at_compare
  | damaged_at_save
  | damaged_at_delete
  | no_comparison_at_save
  | no_comparison_at_delete
  | no_comparison_at_last_delete
  | bolted
  | in_the_way
  | already_placed

// Brings about the failure. Returns the screen, and the words that the planner needs from it.
fn Desk.provoke(edit self, failure: Failure, name: Str) -> (Text, List<Text>) {
  // This fills both lists of the comparison, which leaves the least room for a message.
  @app = App.new(mix_of(List.filled_by(12, i => "M{i},1,1,A>B").join("\n")), street([name, "B"]))
  others = if failure is :no_comparison_at_last_delete { 0 } else { 6 }
  for title in List.filled_by(others, i => "L{i}") + ["{name}"] {
    _ = @files.save(Saved { name: title, layout: @app.plan.layout }, @app.plan.mix.value, false)
  }

  (archive, comparison): (Path, Path) =
    ("{@files.folder}/layouts.json", "{@files.folder}/comparison.csv")
  damaged =
    io.read_text(archive).replace(`"left": 2`, `"left": 0`).replace(`"L0"`, `"` + name + `!"`)
  io.remove(comparison)
  io.make_folders(comparison)
  paste = "\x1b[200~{name}\x1b[201~"
  (keys, needed): (Text, List<Text>) = match failure {
    :missing_mix => ("m", ["Mix not changed:", "no such file or folder"])
    :bad_cell => {
      io.save(@files.mix, "{header}X,1.5,3,A>B")
      ("m", ["Mix not changed:", "daily_quantity", "must be a whole number", "line 2"])
    }
    :repeated_product => {
      io.save(@files.mix, header + List.filled(2, "\"{name}\",1,1,A>B").join("\n"))
      ("m", ["Mix not changed:", "line 3", "is listed twice"])
    }
    :damaged_at_compare => {
      io.save(archive, damaged)
      ("c", ["layouts.json", "is in the way."])
    }
    :damaged_at_save => {
      io.save(archive, damaged)
      ("wNew\r", ["Not saved:", "is in the way."])
    }
    :damaged_at_delete => {
      _ = @press("c")
      io.save(archive, damaged)
      ("xy", ["Not deleted:", "is in the way."])
    }
    :no_comparison_at_save => ("w{paste}\ry", ["Saved", "but not the comparison:", "it's a folder"])
    :no_comparison_at_delete | :no_comparison_at_last_delete =>
      ("c\x1b[Fxy", ["Deleted", "but the comparison wasn't written:", "it's a folder"])
    :bolted => ("bx", ["is bolted down."])
    :in_the_way => ("ll\rhh", ["is in the way."])
    :already_placed => ("n\x15{paste}\r", ["is already placed."])
  }

  (@press(keys), needed)
}

test "whatever fails, the screen has what, why and any line, however long the path and the name" (
  filler: Filler,
  name_repeats: u8,
  folder_repeats: u8,
  folders: u8,
) {
  folder = (if filler is :phrases { "z" } else { filler.piece }).repeat(folder_repeats % 30) + "z"
  root: Path = "plants"
  inside = root.inside(List.filled(folders % 12 + 1, folder).join("/")) else panic("it's inside")
  var desk = desk()
  desk.files = Files { mix: "{inside}/week.csv", folder: "{inside}/plant" }
  (screen, needed) = desk.provoke(each(Failure.all), filler.piece.repeat(name_repeats) + "z")
  shown = if desk.app.dialog is none {
    unspaced(screen.lines().join(""))
  } else {
    dialog_text(screen)
  }

  for words in needed { expect shown.contains(unspaced(words)) }
}
