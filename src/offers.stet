// Menus as a delivery service sees them, and the orders that it lets a customer place.
import ./kitchen { Money, PartId }
import ./services { Limits, Positive }

// An item on a service's menu, or an option in one of its groups. Ordering it adds `price` to the
// bill, and `picks` to the kitchen's order.
pub data Offer {
  name: Text = "",
  price: Money = 0,
  picks: List<PartId> = [],
  groups: List<Group> = [],
}

// The bounds mean that every group can be answered, so every item can be ordered.
pub data Group {
  name: Text,
  min: Size,
  max: Size,
  options: List<Offer>,
  full_name: Text? = none,      // If it moved up: "Wings: Small / Sauce" for "Small / Sauce".
  clashing_name: Text? = none,  // The name that it gave up for its full one.
} where min <= max, 1 <= max <= options.size

// The groups that are so many levels below an offer. Its own are at level 1.
pub spec fn groups_at(offer: Offer, level: Int) -> [Group] {
  if level <= 1 { return offer.groups }
  offer.groups.flat_map(group => group.options.flat_map(option => groups_at(option, level - 1)))
}

// Says whether the service accepts these as one dish's items. A dish has to have at least one.
pub spec fn keep_limits(items: [Offer], limits: Limits) -> Bool {
  1 <= items.size <= limits.max_items_per_dish and every item in items {
    has_groups_within(item, limits.max_depth, limits.max_options)
  }
}

pub spec fn has_groups_within(offer: Offer, max_depth: Int, max_options: Int) -> Bool {
  every level: Positive {
    every group in groups_at(offer, level) {
      level <= max_depth and group.options.size <= max_options
    }
  }
}

pub fn fit_within(items: [Offer], limits: Limits) -> Bool {
  claim if result { keep_limits(items, limits) }

  1 <= items.size <= limits.max_items_per_dish
    and items.all(item => item.fits(limits.max_depth, limits.max_options))
}

fn Offer.fits(self, depth: Int, max_options: Int) -> Bool {
  claim if result { has_groups_within(self, depth, max_options) }

  @groups.all(group => {
    depth >= 1
      and group.options.size <= max_options
      and group.options.all(option => option.fits(depth - 1, max_options))
  })
}

// A customer can tell apart all that's side by side, at every level below the offer.
pub spec fn has_clear_names(offer: Offer) -> Bool {
  offer.groups.all_distinct(group => group.name) and every group in offer.groups {
    group.options.all_distinct(option => option.name)
      and every option in group.options { has_clear_names(option) }
  }
}

// The items differ only in their own names.
pub spec fn are_renamed(items: [Offer], originals: [Offer]) -> Bool {
  items.size == originals.size
    and every at, item in items { item == Offer { ..originals[at], name: item.name } }
}

// What a customer chooses below an offer. For each option of each group, it has none if the option
// wasn't chosen, and otherwise the basket for that option.
pub data Basket { groups: List<List<Basket?>> }

pub spec fn is_allowed(offer: Offer, basket: Basket) -> Bool {
  basket.groups.size == offer.groups.size
    and every i in 0..offer.groups.size { is_answered(offer.groups[i], basket.groups[i]) }
}

pub spec fn is_answered(group: Group, answers: [Basket?]) -> Bool {
  answers.size == group.options.size
    and group.min <= answers.count(answer => answer is not none) <= group.max
    and every i in 0..group.options.size {
      if answers[i] is some(basket) { is_allowed(group.options[i], basket) }
    }
}

// The lines of an order's receipt: the offer itself, and each option chosen at any depth below it.
pub spec fn receipt(offer: Offer, basket: Basket) -> [Offer] {
  [offer] + group_lines(offer.groups, basket.groups)
}

pub spec fn group_lines(groups: [Group], answers: [List<Basket?>]) -> [Offer] {
  if groups.size == 0 or answers.size != groups.size { return [] }
  last = groups.size - 1
  group_lines(groups[..last], answers[..last]) + option_lines(groups[last].options, answers[last])
}

pub spec fn option_lines(options: [Offer], answers: [Basket?]) -> [Offer] {
  if options.size == 0 or answers.size != options.size { return [] }
  last = options.size - 1
  earlier = option_lines(options[..last], answers[..last])
  if answers[last] is some(basket) { earlier + receipt(options[last], basket) } else { earlier }
}

// The kitchen order that the cooks get by looking up each line of a receipt.
pub spec fn translated(lines: [Offer]) -> [PartId] { lines.flat_map(line => line.picks) }

pub spec fn cents_charged(lines: [Offer]) -> Int { lines.sum(line => line.price.units) }

pub spec fn never_pays_customer(item: Offer) -> Bool {
  every basket: Basket {
    if is_allowed(item, basket) { cents_charged(receipt(item, basket)) >= 0 }
  }
}
