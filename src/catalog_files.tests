import system { FakeDisk }
import ./kitchen { Menu }
import ./model { meal }
import ./services { Limits }

fn lunch_on(service: Slug) -> ServiceMenu {
  limits = Limits { max_depth: 1, max_options: 9, max_items_per_dish: 1 }
  listings.fit_menu("lunch", Menu { name: "Lunch", dishes: [meal()] }, service, limits)
}

fn disk_with_export() -> FakeDisk {
  menus = [lunch_on("dashly"), lunch_on("eatnow")]
  var disk = FakeDisk.new()
  files = menus.map(menu => catalog_file(menu, catalogs.of_menu(menu, blank_rows())))
  for file in files + [index_file(menus)] {
    disk.files["out/{file.name}"] = copy file.contents.bytes
  }

  disk
}

fn blank_rows() -> List<List<Text>> { List.filled(9, ["id", "", "Side"]) }

with Fs, Disk, FileInfo, FileControl = disk_with_export()

fn lunch(service: Str) -> MenuKey { MenuKey { service, menu: "lunch" } }

fn problem(wanted: MenuKey) -> Text {
  _ = load("out", [wanted]) catch e { return e.message }
  "no problem"
}

test "a catalog reads back as it was saved" {
  expect load("out", [lunch("dashly")]).values()
    == [catalogs.of_menu(lunch_on("dashly"), blank_rows())]
}

test "a menu that the export never had isn't found" {
  other = MenuKey { service: "dashly", menu: each("dinner", "Lunch", "./lunch") }
  expect load("out", [other, lunch("grubgo"), lunch("../out/dashly"), lunch("menus.dat")])
    .is_empty()
}

test "a lost catalog makes the export unreadable, but only if it's wanted" {
  io.remove_tree("out/eatnow")
  expect problem(lunch("eatnow")).ends_with("no such file or folder")
  expect problem(lunch("eatnow")).starts_with("out/eatnow")
  expect problem(lunch("dashly")) == "no problem"
}

test "one menu's catalog can't pass for another's" {
  io.rename("out/eatnow/lunch.dat", "out/dashly/lunch.dat")
  expect problem(lunch("dashly")) == "out/dashly/lunch.dat: it has changed since it was exported"
}

test "any damage to a file is noticed" (position: u16, new_byte: u8?, is_index: Bool) {
  path: Path = if is_index { "out/menus.dat" } else { "out/dashly/lunch.dat" }
  var contents = io.read(path)
  at = Int(position) % contents.size
  if new_byte == contents[at] { return }
  if new_byte is some(byte) { contents[at] = byte } else { contents.truncate(at) }
  io.save(path, contents)
  expect problem(lunch("dashly")).starts_with("{path}: ")
}

test "a catalog that points outside itself is refused, even with the right checksum" {
  saved = io.read_text("out/dashly/lunch.dat")
  (right, wrong) = each(
    (`"picks":[0]`, `"picks":[9]`),
    (`"picks":[2]`, `"picks":[9]`),
    (`"dish":0`, `"dish":1`),
    (`"group":0`, `"group":1`),
    (`"max":1`, `"max":1,"owner":7`),
  )
  forged = sealed("dashly/lunch.dat", saved[65..].replace(right, wrong))
  io.save("out/dashly/lunch.dat", forged.contents)
  expect problem(lunch("dashly")) == "out/dashly/lunch.dat: it's from another version"
}
