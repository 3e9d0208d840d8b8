// What becomes of each dish on a service: it's listed, or else left out with the reasons.
import ./audit
import ./census
import ./clashes
import ./kitchen { Choice, Dish, Menu, PartId, whole_dish }
import ./layouts { Layout }
import ./names { Slug }
import ./offers { Offer, Order, are_renamed }
import ./orders
import ./planner
import ./services { Limits }
import ./stock

// The items that stand for one dish. Only this module can make one, and only these are exported.
pub type Listing { pub readonly dish: Dish, pub readonly items: List<Offer> }
  claim every item in @items { audit.is_faithful(@dish, item) }
  claim every item in @items { never_sells_marked(@dish, item) }
  claim every item in @items { offers.never_pays_customer(item) }
  claim every item in @items { offers.has_clear_names(item) }
  claim census.fingerprints_match(@dish, @items)

// No order for the item sends the cooks anything that's sold out.
spec fn never_sells_marked(dish: Dish, item: Offer) -> Bool {
  every order: Order {
    if offers.is_allowed(item, order) {
      every pick in offers.translated(offers.receipt(item, order)) {
        dish.parts.get(pick) is some(part) and not part.is_sold_out
      }
    }
  }
}

pub data LeftOut { dish: Text, reason: Text, causes: List<Text> }
pub type Outcome = listed(Listing) | left_out(LeftOut)

// One of the kitchen's menus, on one service.
pub type ServiceMenu {
  pub readonly service: Slug,
  pub readonly key: Slug,
  pub readonly name: Text,
  pub readonly outcomes: List<Outcome>,
}
  // No two items have the same name, even if they're for different dishes.
  claim item_names(@outcomes).all_distinct(name => name)

spec fn item_names(outcomes: [Outcome]) -> [Text] {
  outcomes.flat_map(outcome => listed_names(outcome))
}

spec fn listed_names(outcome: Outcome) -> [Text] {
  if outcome is :listed(listing) { listing.items.map(item => item.name) } else { [] }
}

spec fn is_about(outcome: Outcome, dish: Dish) -> Bool {
  match outcome {
    :listed(listing) => listing.dish == dish
    :left_out(left_out) => left_out.dish == dish.name()
  }
}

spec fn is_acceptable(outcome: Outcome, limits: Limits) -> Bool {
  if outcome is :listed(listing) { offers.keep_limits(listing.items, limits) }
}

// A dish with no orders left has to be left out. Otherwise, one that the service would accept as
// it's written is never left out, and any other only if its plan has too many items.
spec fn may_be_left_out(dish: Dish, limits: Limits) -> Bool {
  if orders.from_kitchen(dish).is_empty() { return true }
  not planner.fits_as_written(dish, whole_dish, limits.max_depth, limits.max_options)
    and if planner.plan(dish, limits) returns layout {
      layout.count > limits.max_items_per_dish or layout.count == layouts.countless
    }
}

pub fn fit_menu(key: Slug, menu: Menu, service: Slug, limits: Limits) -> ServiceMenu {
  claim result.service == service, result.key == key, result.name == menu.name

  // No dish goes missing.
  claim result.outcomes.size == menu.dishes.size
  claim every at in 0..menu.dishes.size { is_about(result.outcomes[at], menu.dishes[at]) }
  claim every at, dish in menu.dishes {
    if result.outcomes[at] is :left_out(_) { may_be_left_out(dish, limits) }
  }

  // A listed dish has at least one item, and breaks none of the service's limits.
  claim every outcome in result.outcomes { is_acceptable(outcome, limits) }

  outcomes = number_items(menu.dishes.map(dish => fit(dish, limits)))
  ServiceMenu { service, key, name: menu.name, outcomes }
}

// Items of different dishes can clash too, so the whole menu's are numbered together.
fn number_items(take outcomes: List<Outcome>) -> List<Outcome> {
  claim item_names(result).all_distinct(name => name)
  claim result.size == outcomes.size
  claim every at in 0..result.size { is_renamed(result[at], outcomes[at]) }

  names = clashes.numbered(outcomes.flat_map(outcome => outcome.names()))
  var renamed = List<Outcome>(), start = 0
  for at, outcome in take outcomes {
    invariant renamed.size == at, start == item_names((old outcomes)[..at]).size
    invariant start <= names.size, item_names(renamed) == names[..start]

    end = start + outcome.names().size
    renamed.push(outcome.with_names(names[start..end]))
    start = end
  }

  renamed
}

// Nothing differs but the items' own names.
spec fn is_renamed(outcome: Outcome, original: Outcome) -> Bool {
  :listed(was) = original else return outcome == original
  outcome is :listed(now) and now.dish == was.dish and are_renamed(now.items, was.items)
}

fn Outcome.names(self) -> List<Text> {
  claim result == listed_names(self)

  :listed(listing) = self else return []
  listing.items.map(item => item.name)
}

fn Outcome.with_names(take self, names: [Text]) -> Outcome {
  proved require names.size == listed_names(self).size
  claim listed_names(result) == names
  claim is_renamed(result, self)

  match take self {
    :listed(listing) => :listed(listing.with_names(names))
    :left_out(left_out) => :left_out(left_out)
  }
}

fn Listing.with_names(take self, names: [Text]) -> Listing {
  proved require names.size == @items.size
  claim result.items.map(item => item.name) == names
  claim result.dish == @dish, are_renamed(result.items, @items)

  dish = take @dish
  var items = take @items
  for at, name in names {
    proof audit.renaming_is_safe(dish, items[at], name)
    items[at].name = name
  }

  // An item's name plays no part in the orders that it allows.
  proof census.renaming_is_safe(dish, (old self).items, items)
  Listing { dish, items }
}

fn fit(dish: Dish, limits: Limits) -> Outcome {
  claim is_about(result, dish)
  claim is_acceptable(result, limits)
  claim if result is :left_out(_) { may_be_left_out(dish, limits) }

  if not stock.can_order(dish, whole_dish) { return :left_out(explain_shortage(dish)) }

  layout = planner.plan(dish, limits)
  if layout.count > limits.max_items_per_dish or layout.count == layouts.countless {
    return :left_out(explain(dish, layout, limits))
  }

  var items = layout.variants()
  clashes.resolve_below(edit items)
  if not offers.fit_within(items, limits) { panic("the planner broke a service's limits") }
  for item in items {
    if not audit.passes(dish, item) { panic("an item allows a wrong order or a wrong price") }
  }

  if not census.passes(dish, items) { panic("the planner lost or repeated an order") }
  :listed(Listing { dish, items })
}

fn explain_shortage(dish: Dish) -> LeftOut {
  var causes = List<Text>()
  add_shortages(dish, whole_dish, edit causes)
  LeftOut { dish: dish.name(), reason: "too many of its options are sold out", causes }
}

// Follows the required choices that have run short, down to the marks that are to blame.
fn add_shortages(dish: Dish, id: PartId, edit causes: List<Text>) {
  part = dish.parts[id]
  if part.is_sold_out { return }
  for choice in part.choices {
    shortage = stock.shortage(dish, choice) else continue
    _ = causes.push_unique("{part.name} {shortage}.")
    for option in choice.options { add_shortages(dish, option, edit causes) }
  }
}

fn explain(dish: Dish, layout: Layout, limits: Limits) -> LeftOut {
  var causes = List<Text>()
  for at, choice in stock.choices_left(dish, whole_dish) {
    ways = layout.choices()[at].count
    if ways > 1 {
      excesses = excesses_of(dish, choice, limits).join(", and ")
      causes.push("{choice.name} splits it {in_words(ways)} ways, because {excesses}.")
    }
  }

  reason = "it would take {in_words(layout.count)} items (the limit is {limits.max_items_per_dish})"
  LeftOut { dish: dish.name(), reason, causes }
}

fn in_words(count: Int) -> Text {
  if count == layouts.countless { "over 9 quintillion" } else { count.with_commas() }
}

// Says which of the service's limits the choice breaks, not counting what's sold out.
fn excesses_of(dish: Dish, choice: Choice, limits: Limits) -> List<Text> {
  var excesses = List<Text>()
  chain = deepest_chain(dish, choice)
  if limits.max_depth == 0 {
    return ["the service has no options"]
  } else if chain.size > limits.max_depth {
    excesses.push(
      "{chain.join(" > ")} is {chain.size} levels deep (the limit is {limits.max_depth})"
    )
  }

  add_long_choices(dish, choice, limits.max_options, edit excesses)
  excesses
}

fn deepest_chain(dish: Dish, choice: Choice) -> List<Text> {
  var deepest = List<Text>()
  for option in choice.options {
    for below in stock.choices_left(dish, option) {
      chain = deepest_chain(dish, below)
      if chain.size > deepest.size { deepest = chain }
    }
  }

  [choice.name] + deepest
}

fn add_long_choices(dish: Dish, choice: Choice, limit: Int, edit excesses: List<Text>) {
  if choice.options.size > limit {
    _ = excesses.push_unique(
      "{choice.name} has {choice.options.size} options (the limit is {limit})"
    )
  }

  for option in choice.options {
    for below in stock.choices_left(dish, option) {
      add_long_choices(dish, below, limit, edit excesses)
    }
  }
}
