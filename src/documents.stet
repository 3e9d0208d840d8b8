// Writes a service's XML menu, the cooks' table and the catalog for tickets. One walk makes all
// three. It works out each id and each way down once, and gives it to each, so they can't disagree.
import codec
import csv
import sha256
import ./catalogs { Catalog }
import ./contents { Node, Spot, id_of }
import ./kitchen { Dish, whole_dish }
import ./listings { Listing }
import ./offers { Group, Offer }
import ./service_menus { ServiceMenu }
import ./xml_writer { Element, XmlWriter }

pub data Documents { xml: Text, cooks_table: Text, catalog: Catalog }

pub fn write(menu: ServiceMenu) -> Documents {
  // The XML has the menu's names, prices and bounds, and the table translates each id in it.
  // Turning the elements and the rows into text is only tested.
  claim if succeeds {
    last XmlWriter.to_document(elements) returned xml
      and last to_csv(rows) returned sheet
      and result.xml == xml
      and result.cooks_table == sheet
      and contents.is_xml_of(menu, elements)
      and contents.is_table_of(menu, elements, rows)
  }

  root = Element {
    level: 0,
    tag: "menu",
    attributes: [("id", menu.key), ("name", menu.name), ("service", menu.service)],
  }

  MenuWriter { elements, rows, catalog, .. } = take walk(menu)
  Documents {
    xml: XmlWriter.to_document([root] + elements),
    cooks_table: to_csv(rows),
    catalog: catalog.finish(menu.name),
  }
}

fn walk(menu: ServiceMenu) -> MenuWriter {
  claim result.written == contents.of_outcomes(menu.outcomes)

  var writer = MenuWriter {}
  for outcome in menu.outcomes {
    if outcome is :listed(listing) { writer.add_listing(listing, "{menu.service}/{menu.key}") }
  }

  writer
}

// The first five are what the service shows, and the last two are what the cooks make.
const columns: List<Text> = [
  "id", "item", "group", "option", "price", "kitchen dish", "kitchen choices",
]

fn to_csv(rows: [List<Text>]) -> Text {
  var sheet = csv.Writer.for_people(',')
  sheet.write_row(columns)
  for row in rows { sheet.write_row(row) }

  "\u{feff}{sheet.take_text()}"  // Excel needs a BOM to read UTF-8.
}

type MenuWriter {
  elements: List<Element> = [],
  rows: List<List<Text>> = [],
  catalog: catalogs.Builder = catalogs.Builder(),
  ids: Set<Text> = Set(),
  written: ProofOnly<List<Node>> = proof_only([]),
}
  claim contents.show(@elements, @written)
  claim contents.translate(@rows, @elements, @written)
  claim every element in @elements { @ids.has(id_of(element)) }

// Where an offer is in the menu. An item is in no group.
data Place { dish: read Dish, item: Str, parent_id: Text, group: InGroup? = none, level: Size = 1 }

// An option's group, by the whole way down from its item, such as "Side: Fries > Size", and by its
// position in the catalog's item.
data InGroup { way: Text, position: Size }

// The offer that has a group. If it's an option, `position` is where it is in the catalog's item.
data Owner { id: Str, name: Str, position: Size? }

spec fn spot_of(place: Place) -> Spot {
  Spot { dish: place.dish, item: place.item.bytes, way: place.group?.way.bytes, level: place.level }
}

fn MenuWriter.add_listing(edit self, listing: Listing, menu_id: Str) {
  claim @written == old @written + contents.of_items(listing.dish, listing.items)

  @catalog.add_dish(listing.dish)
  for item in listing.items {
    @add_offer(item, Place { dish: listing.dish, item: item.name, parent_id: menu_id })
  }
}

fn MenuWriter.add_offer(edit self, offer: Offer, place: Place) {
  claim @written == old @written + contents.of_offer(offer, spot_of(place))

  id = @start_offer(offer, place)
  var owner = Owner { id, name: offer.name, position: none }
  if place.group is some(group) {
    owner.position = @catalog.add_option(id, offer, group.position)
  } else {
    @catalog.add_item(id, offer)
  }

  for group in offer.groups { @add_group(group, owner, place) }
}

// `place` is where the group's owner is.
fn MenuWriter.add_group(edit self, group: Group, owner: Owner, place: Place) {
  claim @written == old @written + contents.of_group(group, owner.name, spot_of(place))

  id = @start_group(group, owner.id, place.level + 1)
  above = if place.group is some(outer) { "{outer.way}: {owner.name} > " } else { "" }
  way = "{above}{group.name}"
  position = @catalog.add_group(way, group, owner.position)
  inside = Place {
    ..place,
    parent_id: id,
    group: InGroup { way, position },
    level: place.level + 2,
  }

  prove spot_of(inside) == contents.spot_in(group, owner.name, spot_of(place))
  for at, option in group.options {
    invariant @written
      == old @written
        + [Node.group(group, place.level + 1)]
        + group.options[..at].flat_map(done => contents.of_offer(done, spot_of(inside)))

    @add_offer(option, inside)
  }
}

// Adds the offer's own element and its row, and returns its id.
fn MenuWriter.start_offer(edit self, offer: Offer, place: Place) -> Text {
  claim @written == old @written + [Node.offer(offer, spot_of(place))]

  paths = offer.picks.filter(pick => pick != whole_dish).map(pick => place.dish.parts[pick].path)
  tag = if place.group is none { "item" } else { "option" }
  id = new_id(edit @ids, tag, [place.parent_id, offer.name, place.dish.name(), paths.join("\n")])
  option = if place.group is none { "" } else { offer.name }
  price = "{offer.price}"
  row: List<Text> = [
    id,
    place.item,
    place.group?.way else "",
    option,
    price,
    place.dish.name(),
    paths.join("; "),
  ]
  element = Element {
    level: place.level,
    tag,
    attributes: [("id", id), ("name", offer.name), ("price", price)],
  }

  prove contents.translates(row, id, offer, spot_of(place))
  @rows.push(row)
  @elements.push(element)
  @written = proof_only(@written + [Node.offer(offer, spot_of(place))])
  id
}

// Adds the group's own element, and returns its id.
fn MenuWriter.start_group(edit self, group: Group, owner_id: Str, level: Size) -> Text {
  claim @written == old @written + [Node.group(group, level)]

  // A name that was given up still uses its id, which mustn't pass to a later group of that name.
  if group.clashing_name is some(name) { _ = new_id(edit @ids, "group", [owner_id, name]) }

  id = new_id(edit @ids, "group", [owner_id, group.name])
  @elements.push(Element {
    level,
    tag: "group",
    attributes: [("id", id), ("name", group.name), ("min", "{group.min}"), ("max", "{group.max}")],
  })

  @written = proof_only(@written + [Node.group(group, level)])
  id
}

// An id comes from its meaning and not its position. So if a service is still showing last week's
// menu, today's table either gives the same food for an id or doesn't have it.
fn new_id(edit ids: Set<Text>, tag: Str, meaning: [Text]) -> Text {
  claim not (old ids).has(result), ids.has(result)
  claim every id in old ids { ids.has(id) }

  base = "{tag[..1]}-{codec.hex(sha256.sha256(meaning.join("\n"))[..6])}"
  var id = copy base, number = 1
  while ids.has(id) {
    number += 1
    id = "{base}-{number}"
  }

  ids.add(id)
  id
}
