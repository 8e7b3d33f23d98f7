// A Session runs the view with no terminal.
import io
import system { FakeDisk }
import ./archive { Saved }
import ./helpers/desk { Desk, desk }
import ./helpers/plants { header, mix_of, street }
import ./helpers/screens { dialog_text, unspaced }

with Fs, Disk, FileInfo, FileControl = FakeDisk.new()

// A long name or path is made of one of these, over and over.
table Filler | piece: Str {
  letters    | "z"
  words      | "zig zag "
  wide       | "機"
  phrases    | "Zig, zag. Zog: "
}

type Failure =
  | missing_mix
  | bad_cell
  | repeated_product
  | damaged_at_compare
  | damaged_at_save
  | damaged_at_delete
  | no_comparison_at_save
  | no_comparison_at_delete
  | no_comparison_at_last_delete
  | bolted
  | in_the_way
  | already_placed

// Brings about the failure. Returns the screen, and the words that the planner needs from it.
fn Desk.provoke(edit self, failure: Failure, name: Str) -> (Text, List<Text>) {
  // This fills both lists of the comparison, which leaves the least room for a message.
  @app = App.new(mix_of(List.filled_by(12, i => "M{i},1,1,A>B").join("\n")), street([name, "B"]))
  others = if failure is :no_comparison_at_last_delete { 0 } else { 6 }
  for title in List.filled_by(others, i => "L{i}") + ["{name}"] {
    _ = @files.save(Saved { name: title, layout: @app.plan.layout }, @app.plan.mix.value, false)
  }

  (archive, comparison): (Path, Path) =
    ("{@files.folder}/layouts.json", "{@files.folder}/comparison.csv")
  damaged =
    io.read_text(archive).replace(`"left": 2`, `"left": 0`).replace(`"L0"`, `"` + name + `!"`)
  io.remove(comparison)
  io.make_folders(comparison)
  paste = "\x1b[200~{name}\x1b[201~"
  (keys, needed): (Text, List<Text>) = match failure {
    :missing_mix => ("m", ["Mix not changed:", "no such file or folder"])
    :bad_cell => {
      io.save(@files.mix, "{header}X,1.5,3,A>B")
      ("m", ["Mix not changed:", "daily_quantity", "must be a whole number", "line 2"])
    }
    :repeated_product => {
      io.save(@files.mix, header + List.filled(2, "\"{name}\",1,1,A>B").join("\n"))
      ("m", ["Mix not changed:", "line 3", "is listed twice"])
    }
    :damaged_at_compare => {
      io.save(archive, damaged)
      ("c", ["layouts.json", "is in the way."])
    }
    :damaged_at_save => {
      io.save(archive, damaged)
      ("wNew\r", ["Not saved:", "is in the way."])
    }
    :damaged_at_delete => {
      _ = @press("c")
      io.save(archive, damaged)
      ("xy", ["Not deleted:", "is in the way."])
    }
    :no_comparison_at_save => ("w{paste}\ry", ["Saved", "but not the comparison:", "it's a folder"])
    :no_comparison_at_delete | :no_comparison_at_last_delete =>
      ("c\x1b[Fxy", ["Deleted", "but the comparison wasn't written:", "it's a folder"])
    :bolted => ("bx", ["is bolted down."])
    :in_the_way => ("ll\rhh", ["is in the way."])
    :already_placed => ("n\x15{paste}\r", ["is already placed."])
  }

  (@press(keys), needed)
}

test "whatever fails, the screen has what, why and any line, however long the path and the name" (
  filler: Filler,
  name_repeats: u8,
  folder_repeats: u8,
  folders: u8,
) {
  folder = (if filler is :phrases { "z" } else { filler.piece }).repeat(folder_repeats % 30) + "z"
  root: Path = "plants"
  inside = root.inside(List.filled(folders % 12 + 1, folder).join("/")) else panic("it's inside")
  var desk = desk()
  desk.files = Files { mix: "{inside}/week.csv", folder: "{inside}/plant" }
  (screen, needed) = desk.provoke(each(Failure.all), filler.piece.repeat(name_repeats) + "z")
  shown = if desk.app.dialog is none {
    unspaced(screen.lines().join(""))
  } else {
    dialog_text(screen)
  }

  for words in needed { expect shown.contains(unspaced(words)) }
}
