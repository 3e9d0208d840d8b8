// Keeps the catalogs in an export's folder. Each has its own file, so only those that are ordered
// from are read. An index says which the export had, with each one's seal, so a lost file isn't
// taken for "no menu", nor another export's for this one's.
import codec
import io
import json { Json }
import sha256
import ./catalogs { Catalog }
import ./names { Slug }

// Each catalog's checksum, by its file's name.
type Seals = Map<Text, Text>

// Every menu is exported for every service. An earlier version saved no seals.
pub type Index { services: Set<Slug>, menus: Set<Slug>, seals: Seals = Map() }
Index is Json { is_saved = true }

const index_name = "menus.dat"

// The name is a path inside the export.
pub type File { pub readonly name: Text, pub readonly contents: Text, seal: Text }

pub fn Index.new() -> Index { Index { services: Set(), menus: Set() } }

// Lists the catalog in the index, and returns its file.
pub fn Index.add(edit self, service: Slug, menu: Slug, catalog: Catalog) -> File {
  file = sealed(catalog_name(service, menu), json.encode(catalog))
  @services.add(service)
  @menus.add(menu)
  @seals[file.name] = file.seal
  file
}

pub fn Index.to_file(self) -> File { sealed(index_name, json.encode(self)) }

fn catalog_name(service: Str, menu: Str) -> Text { "{service}/{menu}.dat" }

// A file starts with a checksum, since a damaged price or pick could still be valid JSON.
fn sealed(name: Str, body: Str) -> File {
  seal = checksum(name, body)
  File { name, seal, contents: "{seal} {body}" }
}

// It covers the name too, so one menu's file can't pass for another's.
fn checksum(name: Str, body: Str) -> Text {
  var hash = sha256.Sha256.new()
  hash.add("{name}\n")
  hash.add(body)
  codec.hex(hash.digest())
}

pub data MenuKey { service: Text, menu: Text }

// Says what's wrong with the export, and where.
pub data Unreadable { message: Text }

// Returns the catalog of each wanted menu that the export had.
pub fn load(export: Path, wanted: [MenuKey]) -> Map<MenuKey, Catalog> {
  read_wanted(export, wanted) catch io.Error(e) { fail Unreadable { message: e.unquoted() } }
}

fn read_wanted(export: Path, wanted: [MenuKey]) -> Map<MenuKey, Catalog> {
  folder = io.Folder.open_to_read(export)
  if not folder.exists(index_name) {
    fail unreadable(folder.name, "it isn't an export, or it's one from before there were tickets")
  }

  (index, _) = read_sealed<Index>(folder, index_name)
  var found = Map<MenuKey, Catalog>()
  for key in Set.of(wanted) {
    catalog = index.catalog(folder, key) catch io.Error(e) {
      fail io.Error { ..e, path: folder.name_of(catalog_name(key.service, key.menu)) }
    }

    if catalog is some(own) { found[key] = own }
  }

  found
}

fn Index.catalog(self, folder: io.Folder, key: MenuKey) -> Catalog? {
  name = catalog_name(key.service, key.menu)
  if not (@services.has(key.service) and @menus.has(key.menu)) {
    if is_there(folder, key) { fail foreign(folder, name) }
    return none
  }

  own_seal = @seals.get(name) else fail unreadable(
    folder.name_of(name),
    "menus.dat is from an earlier version, so export again",
  )

  (catalog, seal) = read_sealed<Catalog>(folder, name)
  if seal != own_seal { fail foreign(folder, name) }
  catalog
}

// An order may give any text at all, even one that's too long to name a file.
fn is_there(folder: io.Folder, key: MenuKey) -> Bool {
  if Slug.of(key.service) is none or Slug.of(key.menu) is none { return false }
  found = folder.stat(catalog_name(key.service, key.menu)) catch io.Error { reason: :invalid, .. } {
    none
  }

  found is not none
}

// Returns what the file holds, and its seal.
fn read_sealed<T: Json + Owned>(folder: io.Folder, name: Str) -> (T, Text) {
  contents = folder.read_text(name)
  (seal, rest) = contents.cut(' ')
  if rest is some(body) and seal == checksum(name, body) {
    value = json.decode_saved<T>(body) catch _ {
      fail unreadable(folder.name_of(name), "it's from another version")
    }

    return (value, seal)
  }

  fail unreadable(folder.name_of(name), "it has changed since it was exported")
}

fn foreign(folder: io.Folder, name: Str) -> Unreadable {
  unreadable(folder.name_of(name), "it isn't from the same export as menus.dat")
}

fn unreadable(name: Str, reason: Str) -> Unreadable { Unreadable { message: "{name}: {reason}" } }
