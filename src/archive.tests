import ./helpers/folder { named }
import ./helpers/plants { Plant, aisles_of, street }

fn complaint(text: Str) -> Text {
  _ = from_json(text) catch e { return e.message }
  "accepted"
}

const press = `{"name":"Press","spot":{"left":0,"top":0,"width":2,"height":1,"pickup":"south","drop_off":"east"}}`

fn file_with(floor: Str, stations: Str) -> Text {
  `{"layouts":[{"name":"Now","floor":[` + floor + `],"stations":[` + stations + "]}]}"
}

test "layouts come back as they were saved" (first: Plant, second: Plant, name: Text) {
  var archive = Archive.new()
  archive.put(named(name, first.layout()))
  archive.put(named("{name} 2", second.layout()))
  expect from_json(archive.to_json()) == archive
}

test "saving a name again replaces just that layout, and makes it the latest" {
  var archive = Archive.new()
  archive.put(named("Now", street(["A"])))
  archive.put(named("Idea", street(["B"])))
  archive.put(named("Now", street(["C"])))
  expect archive.layouts == [named("Idea", street(["B"])), named("Now", street(["C"]))]
}

test "a file that breaks a layout's rules is refused" {
  expect complaint(file_with(`"..#","###"`, press)) == "accepted"
  expect complaint(file_with(`".##"`, press)).contains("Press doesn't fit")
  expect complaint(file_with(`"."`, press)).contains("inside the walls")
  expect complaint(file_with(`".."`, "{press},{press}")) == "in Now, two stations are named Press"
  expect complaint(file_with(`".."`, "{press},{press.replace("Press", "Weld")}"))
    .contains("in the way")
  expect complaint(file_with(each("", `""`, `"..","."`, `"x"`, `"V"`), ""))
    .contains("isn't a rectangle")
  expect complaint(file_with(`".."`, press.replace("2", "0"))).contains("width")
  expect complaint("shopping list") != "accepted"

  empty = `{"name":"Now","floor":["."],"stations":[]}`
  expect complaint("\{\"layouts\":[{empty},{empty}]}") == "two layouts are named Now"
}

test "arrows are saved as ^ > v and <, and # is still two-way" {
  archive = from_json(file_with(`".#^",">v<"`, ""))
  expect archive.layouts[0].layout.aisles == aisles_of([".#^", ">v<"])
  expect archive.to_json().contains(`".#^"`) and archive.to_json().contains(`">v<"`)
  expect complaint(file_with(`".>"`, press)).contains("Press doesn't fit")
}
