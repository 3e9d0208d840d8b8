// Writes a service's XML menu and the cooks' table. One walk makes both, so each item and option in
// the menu has its row in the table.
import codec
import csv
import sha256
import ./kitchen { Dish, Money, whole_dish }
import ./listings { ServiceMenu }
import ./offers { Group, Offer }
import ./xml_writer { Element, XmlWriter }

pub data Documents { xml: Text, cooks_table: Text }

pub fn write(menu: ServiceMenu) -> Documents {
  var writer = MenuWriter {}
  writer.elements.push(Element {
    level: 0,
    tag: "menu",
    attributes: [("id", menu.key), ("name", menu.name), ("service", menu.service)],
  })

  for outcome in menu.outcomes {
    :listed(listing) = outcome else continue
    for item in listing.items {
      place = Place { dish: listing.dish, item: item.name, parent_id: "{menu.service}/{menu.key}" }
      writer.add_offer(item, place)
    }
  }

  Documents { xml: XmlWriter.to_document(writer.elements), cooks_table: to_csv(writer.rows) }
}

// The first five fields are what the service shows, and the last two are what the cooks make.
data Row {
  id: Text,
  item: Text,
  group: Text,
  option: Text,
  price: Money,
  dish: Text,
  choices: Text,
}

fn to_csv(rows: [Row]) -> Text {
  var sheet = csv.Writer.for_people(',')
  sheet.write_row(["id", "item", "group", "option", "price", "kitchen dish", "kitchen choices"])
  for row in rows {
    sheet.write_row([row.id, row.item, row.group, row.option, "{row.price}", row.dish, row.choices])
  }

  "\u{feff}{sheet.take_text()}"  // Excel needs this mark to read UTF-8.
}

data MenuWriter { elements: List<Element> = [], rows: List<Row> = [], ids: Set<Text> = Set() }

// Where an offer is in the menu. An item is in no group. An option's group is given by the whole
// way down from its item, such as "Side: Fries > Size".
data Place { dish: read Dish, item: Str, parent_id: Text, group: Text? = none, level: Size = 1 }

fn MenuWriter.add_offer(edit self, offer: Offer, place: Place) {
  paths = offer.picks.filter(pick => pick != whole_dish).map(pick => place.dish.parts[pick].path)
  tag = if place.group is none { "item" } else { "option" }
  id = @new_id(tag, [place.parent_id, offer.name, place.dish.name(), paths.join("\n")])
  @rows.push(Row {
    id,
    item: place.item,
    group: place.group else "",
    option: if place.group is none { "" } else { offer.name },
    price: offer.price,
    dish: place.dish.name(),
    choices: paths.join("; "),
  })

  @elements.push(Element {
    level: place.level,
    tag,
    attributes: [("id", id), ("name", offer.name), ("price", "{offer.price}")],
  })

  inside = Place { ..place, parent_id: id, level: place.level + 1 }
  above = if place.group is some(way) { "{way}: {offer.name} > " } else { "" }
  for group in offer.groups { @add_group(group, above, inside) }
}

fn MenuWriter.add_group(edit self, group: Group, above: Str, place: Place) {
  // A name that was given up still uses its id, which mustn't pass to a later group of that name.
  if group.clashing_name is some(name) { _ = @new_id("group", [place.parent_id, name]) }

  id = @new_id("group", [place.parent_id, group.name])
  @elements.push(Element {
    level: place.level,
    tag: "group",
    attributes: [("id", id), ("name", group.name), ("min", "{group.min}"), ("max", "{group.max}")],
  })

  inside = Place { ..place, parent_id: id, group: "{above}{group.name}", level: place.level + 1 }
  for option in group.options { @add_offer(option, inside) }
}

// An id comes from its meaning and not its position. So if a service is still showing last week's
// menu, today's table either gives the same food for an id or doesn't have it.
fn MenuWriter.new_id(edit self, tag: Str, meaning: [Text]) -> Text {
  base = "{tag[..1]}-{codec.hex(sha256.sha256(meaning.join("\n"))[..6])}"
  var id = copy base, number = 1
  while @ids.has(id) {
    number += 1
    id = "{base}-{number}"
  }

  @ids.add(id)
  id
}
