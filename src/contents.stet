// Says what a service's XML menu and the cooks' table have to hold, for the claims in documents.
// None of this runs.
import ./kitchen { Dish, Money, PartId, whole_dish }
import ./listings { Outcome }
import ./offers { Group, Offer }
import ./service_menus { ServiceMenu }
import ./xml_writer { Element }

// One thing on a menu, and how many levels it's below the XML's root.
pub spec type Node = offer(Offer, Spot) | group(Group, level: Int)

// `way` is the way down to an option's group, and is none for an item.
pub spec data Spot { dish: Dish, item: List<u8>, way: List<u8>?, level: Int }

// The elements are the menu and nothing else, in order. Each below the root has its own id.
pub spec fn is_xml_of(menu: ServiceMenu, elements: [Element]) -> Bool {
  elements.first() is some(root)
    and root.level == 0
    and root.tag == "menu"
    and root.attributes is [("id", key), ("name", name), ("service", service)]
    and key == menu.key
    and name == menu.name
    and service == menu.service
    and show(elements[1..], of_outcomes(menu.outcomes))
}

pub spec fn is_table_of(menu: ServiceMenu, elements: [Element], rows: [List<Text>]) -> Bool {
  elements.size > 0 and translate(rows, elements[1..], of_outcomes(menu.outcomes))
}

pub spec fn of_outcomes(outcomes: [Outcome]) -> [Node] {
  outcomes.flat_map(outcome => of_outcome(outcome))
}

pub spec fn of_outcome(outcome: Outcome) -> [Node] {
  if outcome is :listed(listing) { of_items(listing.dish, listing.items) } else { [] }
}

pub spec fn of_items(dish: Dish, items: [Offer]) -> [Node] {
  items.flat_map(item => of_offer(item, Spot { dish, item: item.name.bytes, way: none, level: 1 }))
}

pub spec fn of_offer(offer: Offer, spot: Spot) -> [Node] {
  [Node.offer(offer, spot)] + offer.groups.flat_map(group => of_group(group, offer.name, spot))
}

// `owner` is the name of the offer that has the group, and `spot` is where that offer is.
pub spec fn of_group(group: Group, owner: [u8], spot: Spot) -> [Node] {
  [Node.group(group, spot.level + 1)]
    + group.options.flat_map(option => of_offer(option, spot_in(group, owner, spot)))
}

pub spec fn spot_in(group: Group, owner: [u8], spot: Spot) -> Spot {
  above = if spot.way is some(way) { way + ": " + owner + " > " } else { [] }
  Spot { ..spot, way: above + group.name, level: spot.level + 2 }
}

pub spec fn show(elements: [Element], nodes: [Node]) -> Bool {
  elements.size == nodes.size
    and elements.all_distinct(element => id_of(element))
    and every at, node in nodes { shows(elements[at], node) }
}

pub spec fn shows(element: Element, node: Node) -> Bool {
  match node {
    :offer(offer, spot) => element.level == spot.level
      and element.tag == (if spot.way is none { "item" } else { "option" })
      and element.attributes is [("id", _), ("name", name), ("price", price)]
      and name == offer.name
      and Money.read(price) == offer.price
    :group(group, level) => element.level == level
      and element.tag == "group"
      and element.attributes is [("id", _), ("name", name), ("min", least), ("max", most)]
      and name == group.name
      and parsed_int(least) == group.min
      and parsed_int(most) == group.max
  }
}

pub spec fn id_of(element: Element) -> Text {
  if element.attributes.first() is some((_, id)) { id } else { "" }
}

// Each item and option has a row with its id, and there are no other rows.
pub spec fn translate(rows: [List<Text>], elements: [Element], nodes: [Node]) -> Bool {
  elements.size == nodes.size
    and rows.size == nodes.count(node => node is :offer(_, _))
    and every at, node in nodes { has_row(rows, id_of(elements[at]), node) }
}

pub spec fn has_row(rows: [List<Text>], id: [u8], node: Node) -> Bool {
  if node is :offer(offer, spot) { rows.any(row => translates(row, id, offer, spot)) }
}

pub spec fn translates(row: [Text], offer_id: [u8], offer: Offer, spot: Spot) -> Bool {
  row is [id, item, group, option, price, dish, choices]
    and id == offer_id
    and item == spot.item
    and (if spot.way is some(way) {
      group == way and option == offer.name
    } else {
      group == "" and option == ""
    })
    and Money.read(price) == offer.price
    and dish == spot.dish.parts[whole_dish].name
    and choices == paths(spot.dish, offer.picks).join("; ")
}

pub spec fn paths(dish: Dish, picks: [PartId]) -> [Text] {
  picks.filter(pick => pick != whole_dish).map(pick => dish.parts.get(pick)?.path else "")
}
