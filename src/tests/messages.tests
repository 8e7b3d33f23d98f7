// Fitting the message about a failure on the screen.
import io
import server/scenarios { run_command, start_command, write_file }
import ../app { App }
import ../archive { Saved }
import ../files { Files }
import ../main { on_machine }
import ../helpers/desk { Desk, desk }
import ../helpers/machine { press, sample_week, screen, screen_after, write_sample }
import ../helpers/plants { header, mix_of, street }
import ../helpers/screens { dialog_text, unspaced }

test "the status line gives what failed, the reason and the line" with scenarios {
  on_machine(() => {
    write_sample("examples/week.csv", "examples/plant/layouts.json")
    write_file("examples/plant/comparison.csv/inside", "")
    program = start_command("examples/week.csv examples/plant", has_terminal: true)
    press(program, "", "26.32 mi")
    write_file("examples/week.csv", concat([sample_week, "X,1.5,3,Press > Pack\n"]))
    press(program, "m", "Mix not changed:")
    for part in ["daily_quantity", "must be a whole number", "line 6"] {
      expect screen(program).contains(part)
    }

    press(program, "cxy", "Deleted Today, but the comparison wasn't written:")
    expect screen(program).contains("it's a folder")
    press(program, "wOption A\r", "Saved Option A, but not the comparison:")
    expect screen(program).contains("it's a folder")
  })
}

test "a long path loses its middle on the screen, and is whole at a start that fails"
    with scenarios {
  on_machine(() => {
    path = "weekly-mixes-for-the-north-plant/".repeat(6) + "week.csv"
    reason = "cart_size: must be at least 1, on line 6"
    write_sample(mix: path)
    program = start_command("{path} plant", has_terminal: true)
    press(program, "", "26.32 mi")
    write_file(path, concat([sample_week, "X,5,0,Press > Pack\n"]))

    rows = screen_after(program, "m").lines().map(row => "{row.trim()}")
    expect rows[19].starts_with("Carts a day") and rows[20] == "Mix not changed:"
    expect rows[21].starts_with("weekly-mixes") and rows[21].contains("…")
    expect rows[21].ends_with("week.csv:") and rows[22] == reason
    expect screen_after(program, "l").lines()[21].starts_with("Carts a day")

    again = run_command("{path} plant")
    expect again.exit_code == 1 and again.stderr.contains("{path}: {reason}")
  })
}

// A long name or path is made of one of these, over and over.
table Filler | piece: Str {
  letters    | "z"
  words      | "zig zag "
  wide       | "機"
  phrases    | "Zig, zag. Zog: "
}

type Failure =
  | missing_mix
  | bad_cell
  | repeated_product
  | damaged_at_compare
  | damaged_at_save
  | damaged_at_delete
  | no_comparison_at_save
  | no_comparison_at_delete
  | no_comparison_at_last_delete
  | bolted
  | in_the_way
  | already_placed

// Brings about the failure. Returns the screen, and the words that the planner needs from it.
fn Desk.provoke(edit self, failure: Failure, name: Str) -> (Text, List<Text>) {
  // This fills both lists of the comparison, which leaves the least room for a message.
  @app = App.new(mix_of(List.filled_by(12, i => "M{i},1,1,A>B").join("\n")), street([name, "B"]))
  others = if failure is :no_comparison_at_last_delete { 0 } else { 6 }
  for title in List.filled_by(others, i => "L{i}") + ["{name}"] {
    _ = @files.save(Saved { name: title, layout: @app.plan.layout }, @app.plan.mix.value, false)
  }

  (archive, comparison): (Path, Path) =
    ("{@files.folder}/layouts.json", "{@files.folder}/comparison.csv")
  damaged =
    io.read_text(archive).replace(`"left": 2`, `"left": 0`).replace(`"L0"`, `"` + name + `!"`)
  io.remove(comparison)
  io.make_folders(comparison)
  paste = "\x1b[200~{name}\x1b[201~"
  (keys, needed): (Text, List<Text>) = match failure {
    :missing_mix => ("m", ["Mix not changed:", "no such file or folder"])
    :bad_cell => {
      io.save(@files.mix, "{header}X,1.5,3,A>B")
      ("m", ["Mix not changed:", "daily_quantity", "must be a whole number", "line 2"])
    }
    :repeated_product => {
      io.save(@files.mix, header + List.filled(2, "\"{name}\",1,1,A>B").join("\n"))
      ("m", ["Mix not changed:", "line 3", "is listed twice"])
    }
    :damaged_at_compare => {
      io.save(archive, damaged)
      ("c", ["layouts.json", "is in the way."])
    }
    :damaged_at_save => {
      io.save(archive, damaged)
      ("wNew\r", ["Not saved:", "is in the way."])
    }
    :damaged_at_delete => {
      _ = @press("c")
      io.save(archive, damaged)
      ("xy", ["Not deleted:", "is in the way."])
    }
    :no_comparison_at_save => ("w{paste}\ry", ["Saved", "but not the comparison:", "it's a folder"])
    :no_comparison_at_delete | :no_comparison_at_last_delete =>
      ("c\x1b[Fxy", ["Deleted", "but the comparison wasn't written:", "it's a folder"])
    :bolted => ("bx", ["is bolted down."])
    :in_the_way => ("ll\rhh", ["is in the way."])
    :already_placed => ("n\x15{paste}\r", ["is already placed."])
  }

  (@press(keys), needed)
}

test "whatever fails, the screen has what, why and any line, however long the path and the name" (
  filler: Filler,
  name_repeats: u8,
  folder_repeats: u8,
  folders: u8,
) with files {
  folder = (if filler is :phrases { "z" } else { filler.piece }).repeat(folder_repeats % 30) + "z"
  root: Path = "plants"
  inside = root.inside(List.filled(folders % 12 + 1, folder).join("/")) else panic("it's inside")
  var desk = desk()
  desk.files = Files { mix: "{inside}/week.csv", folder: "{inside}/plant" }
  (screen, needed) = desk.provoke(each(Failure.all), filler.piece.repeat(name_repeats) + "z")
  shown = if desk.app.dialog is none {
    unspaced(screen.lines().join(""))
  } else {
    dialog_text(screen)
  }

  for words in needed { expect shown.contains(unspaced(words)) }
}
