import system { FakeDisk }
import ./documents
import ./helpers { fit_lunch }
import ./kitchen { Money }
import ./model { meal }
import ./service_menus { ServiceMenu }
import ./services { Limits }

fn menu_on(service: Slug, key: Slug, price: Money = 9) -> ServiceMenu {
  var dish = meal()
  model.change_part(edit dish, 0, part => part.price = price)
  limits = Limits { max_depth: 1, max_options: 9, max_items_per_dish: 1 }
  fit_lunch([dish], limits, service, key)
}

fn catalog_of(menu: ServiceMenu) -> Catalog { documents.write(menu).catalog }

fn files_of(menus: [ServiceMenu]) -> List<File> {
  var index = Index(), files = List<File>()
  for menu in menus {
    files.push(index.add(menu.service, menu.key, catalog_of(menu)))
  }

  files + [index.to_file()]
}

fn disk_with_export() -> FakeDisk {
  var disk = FakeDisk.new()
  for file in files_of([menu_on("dashly", "lunch"), menu_on("eatnow", "lunch")]) {
    disk.files["out/{file.name}"] = copy file.contents.bytes
  }

  disk
}

with Fs, Disk, FileInfo, FileControl = disk_with_export()

fn lunch(service: Str) -> MenuKey { MenuKey { service, menu: "lunch" } }

fn problem(wanted: MenuKey) -> Text {
  _ = load("out", [wanted]) catch e { return e.message }
  "no problem"
}

test "a catalog reads back as it was saved" {
  expect load("out", [lunch("dashly")]).values() == [catalog_of(menu_on("dashly", "lunch"))]
}

test "a menu that the export never had isn't found" {
  other = MenuKey { service: "dashly", menu: each("dinner", "Lunch", "./lunch") }
  expect load("out", [other, lunch("grubgo"), lunch("../out/dashly"), lunch("menus.dat")])
    .is_empty()
}

test "a name that can't be a catalog's is just a menu that the export never had" {
  io.save("out/notes", "")
  long = "a".repeat(5000)
  expect load("out", [lunch("notes"), lunch(long), MenuKey { service: "dashly", menu: long }])
    .is_empty()
}

test "an export from before there were seals is refused, with advice" {
  io.save(
    "out/menus.dat",
    sealed("menus.dat", `{"services":["dashly"],"menus":["lunch"]}`).contents,
  )
  expect problem(lunch("dashly"))
    == "out/dashly/lunch.dat: menus.dat is from an earlier version, so export again"
}

test "a lost catalog makes the export unreadable, but only if it's wanted" {
  io.remove_tree("out/eatnow")
  expect problem(lunch("eatnow")) == "out/eatnow/lunch.dat: no such file or folder"
  expect problem(lunch("dashly")) == "no problem"
}

test "one menu's catalog can't pass for another's" {
  io.rename("out/eatnow/lunch.dat", "out/dashly/lunch.dat")
  expect problem(lunch("dashly")) == "out/dashly/lunch.dat: it has changed since it was exported"
}

test "any damage to a file is noticed" (position: u16, new_byte: u8?, is_index: Bool) {
  path: Path = if is_index { "out/menus.dat" } else { "out/dashly/lunch.dat" }
  var contents = io.read(path)
  at = Int(position) % contents.size
  if new_byte == contents[at] { return }
  if new_byte is some(byte) { contents[at] = byte } else { contents.truncate(at) }
  io.save(path, contents)
  expect problem(lunch("dashly")).starts_with("{path}: ")
}

test "a catalog that points outside itself is refused, even with the right checksum" {
  saved = io.read_text("out/dashly/lunch.dat")
  (right, wrong) = each(
    (`"picks":[0]`, `"picks":[9]`),
    (`"picks":[2]`, `"picks":[9]`),
    (`"dish":0`, `"dish":1`),
    (`"group":0`, `"group":1`),
    (`"max":1`, `"max":1,"owner":7`),
  )
  forged = sealed("dashly/lunch.dat", saved[65..].replace(right, wrong))
  io.save("out/dashly/lunch.dat", forged.contents)
  expect problem(lunch("dashly")) == "out/dashly/lunch.dat: it's from another version"
}

// Tea is served at its own price, or not at all.
data Day { has_eatnow: Bool, is_lunch_dearer: Bool, is_tea_dearer: Bool? }

fn Day.menus(self) -> List<ServiceMenu> {
  var menus = List<ServiceMenu>()
  services: List<Slug> = if @has_eatnow { ["dashly", "eatnow"] } else { ["dashly"] }
  for service in services {
    menus.push(menu_on(service, "lunch", if @is_lunch_dearer { 10 } else { 9 }))
    if @is_tea_dearer is some(is_dearer) {
      menus.push(menu_on(service, "tea", if is_dearer { 10 } else { 9 }))
    }
  }

  menus
}

type Source = today | yesterday | lost

test "however two exports are mixed, a menu reads as its index's export had it, or not at all" (
  today: Day,
  yesterday: Day,
  sources: [Source; 4],
) {
  keys = ["dashly", "eatnow"].flat_map(service => {
    ["lunch", "tea"].map(menu => MenuKey { service, menu })
  })

  (own, other) = (files_of(today.menus()), files_of(yesterday.menus()))
  io.remove_tree("out")
  io.make_folders("out")
  io.save("out/menus.dat", own[own.size - 1].contents)
  for at, key in keys {
    name = "{key.service}/{key.menu}.dat"
    right = own.first_where(file => file.name == name)?.contents
    found = match sources[at] {
      :today => right
      :yesterday => other.first_where(file => file.name == name)?.contents
      :lost => none
    }

    if found is some(contents) {
      io.make_folders("out/{key.service}")
      io.save("out/{key.service}/{key.menu}.dat", contents)
    }

    if found == right {
      exported = today.menus().filter(menu => menu.service == key.service and menu.key == key.menu)
      expect load("out", [key]).values() == exported.map(menu => catalog_of(menu))
    } else {
      expect problem(key).starts_with("out/{name}: ")
    }
  }
}
