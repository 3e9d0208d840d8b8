// Keeps the catalogs in an export's folder. Each has its own file, so only those that are ordered
// from are read. An index says which the export had, so a lost file isn't taken for "no menu".
import codec
import io
import json { Json }
import sha256
import ./catalogs { Catalog }
import ./listings { ServiceMenu }
import ./names { Slug }

// Every menu is exported for every service.
data Index { services: Set<Slug>, menus: Set<Slug> }
Index is Json { is_saved = true }

const index_name = "menus.dat"

// The name is a path inside the export.
pub data File { name: Text, contents: Text }

pub fn index_file(menus: [ServiceMenu]) -> File {
  index = Index {
    services: Set.of(menus.map(menu => menu.service)),
    menus: Set.of(menus.map(menu => menu.key)),
  }

  sealed(index_name, json.encode(index))
}

pub fn catalog_file(menu: ServiceMenu, catalog: Catalog) -> File {
  sealed(catalog_name(menu.service, menu.key), json.encode(catalog))
}

fn catalog_name(service: Str, menu: Str) -> Text { "{service}/{menu}.dat" }

// A file starts with a checksum, since a damaged price or pick could still be valid JSON.
fn sealed(name: Str, body: Str) -> File { File { name, contents: "{checksum(name, body)} {body}" } }

// It covers the name too, so one menu's file can't pass for another's.
fn checksum(name: Str, body: Str) -> Text {
  var hash = sha256.Sha256.new()
  hash.add("{name}\n")
  hash.add(body)
  codec.hex(hash.digest())
}

pub data MenuKey { service: Text, menu: Text }

// Says what's wrong with the export, and where.
pub data Unreadable { message: Text }

// Returns the catalog of each wanted menu that the export had.
pub fn load(export: Path, wanted: [MenuKey]) -> Map<MenuKey, Catalog> {
  read_wanted(export, wanted) catch io.Error(e) { fail Unreadable { message: e.unquoted() } }
}

fn read_wanted(export: Path, wanted: [MenuKey]) -> Map<MenuKey, Catalog> {
  folder = io.Folder.open_to_read(export)
  if not folder.exists(index_name) {
    fail unreadable(folder.name, "it isn't an export, or it's one from before there were tickets")
  }

  index = read_sealed<Index>(folder, index_name)
  var found = Map<MenuKey, Catalog>()
  for key in wanted {
    if index.services.has(key.service) and index.menus.has(key.menu) and not found.has(key) {
      found[key] = read_sealed<Catalog>(folder, catalog_name(key.service, key.menu))
    }
  }

  found
}

fn read_sealed<T: Json + Owned>(folder: io.Folder, name: Str) -> T {
  contents = folder.read_text(name)
  (seal, rest) = contents.cut(' ')
  if rest is some(body) and seal == checksum(name, body) {
    return json.decode_saved<T>(body) catch _ {
      fail unreadable(folder.name_of(name), "it's from another version")
    }
  }

  fail unreadable(folder.name_of(name), "it has changed since it was exported")
}

fn unreadable(name: Str, reason: Str) -> Unreadable { Unreadable { message: "{name}: {reason}" } }
