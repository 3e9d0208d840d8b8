// What becomes of each dish on a service: it's listed, or else left out with the reason.
import ./audit
import ./census
import ./clashes
import ./enumeration
import ./kitchen { Dish, whole_dish }
import ./layouts
import ./offers { Basket, Offer, are_renamed }
import ./planner
import ./reasons { Reason }
import ./services { Limits }
import ./stock

// The items that stand for one dish. Only this module can make one, and only these are exported.
pub type Listing { pub readonly dish: Dish, pub readonly items: List<Offer> }
  claim every item in @items { audit.is_faithful(@dish, item) }
  claim every item in @items { never_sells_marked(@dish, item) }
  claim every item in @items { offers.never_pays_customer(item) }
  claim every item in @items { offers.has_clear_names(item) }
  claim census.fingerprints_match(@dish, @items)

// No order for the item sends the cooks anything that's sold out.
spec fn never_sells_marked(dish: Dish, item: Offer) -> Bool {
  every basket: Basket {
    if offers.is_allowed(item, basket) {
      every pick in offers.translated(offers.receipt(item, basket)) {
        dish.parts.get(pick) is some(part) and not part.is_sold_out
      }
    }
  }
}

pub fn Listing.with_names(take self, names: [Text]) -> Listing {
  proved require names.size == @items.size
  claim result.items.map(item => item.name) == names
  claim result.dish == @dish, are_renamed(result.items, @items)

  dish = take @dish
  var items = take @items
  for at, name in names {
    proof audit.renaming_is_safe(dish, items[at], name)
    items[at].name = name
  }

  // An item's name plays no part in the orders that it allows.
  proof census.renaming_is_safe(dish, (old self).items, items)
  Listing { dish, items }
}

pub data LeftOut { dish: Text, reason: Reason }
pub type Outcome = listed(Listing) | left_out(LeftOut)

pub spec fn is_about(outcome: Outcome, dish: Dish) -> Bool {
  match outcome {
    :listed(listing) => listing.dish == dish
    :left_out(left_out) => left_out.dish == dish.name()
  }
}

pub spec fn is_acceptable(outcome: Outcome, limits: Limits) -> Bool {
  if outcome is :listed(listing) { offers.keep_limits(listing.items, limits) }
}

// A dish with no orders left has to be left out. Otherwise, one that the service would accept as
// it's written is never left out, and any other only if its plan has too many items.
pub spec fn may_be_left_out(dish: Dish, limits: Limits) -> Bool {
  if enumeration.from_kitchen(dish).is_empty() { return true }
  not planner.fits_as_written(dish, whole_dish, limits.max_depth, limits.max_options)
    and if planner.plan(dish, limits) returns layout {
      layout.count > limits.max_items_per_dish or layout.count == layouts.countless
    }
}

pub fn fit(dish: Dish, limits: Limits) -> Outcome {
  claim is_about(result, dish)
  claim is_acceptable(result, limits)
  claim if result is :left_out(_) { may_be_left_out(dish, limits) }

  if not stock.can_order(dish, whole_dish) {
    return :left_out(LeftOut { dish: dish.name(), reason: reasons.for_shortage(dish) })
  }

  layout = planner.plan(dish, limits)
  if layout.count > limits.max_items_per_dish or layout.count == layouts.countless {
    return :left_out(LeftOut {
      dish: dish.name(),
      reason: reasons.for_layout(dish, layout, limits),
    })
  }

  var items = layout.variants()
  clashes.resolve_below(edit items)
  if not offers.fit_within(items, limits) { panic("the planner broke a service's limits") }
  for item in items {
    if not audit.passes(dish, item) { panic("an item allows a wrong order or a wrong price") }
  }

  if not census.passes(dish, items) { panic("the planner lost or repeated an order") }
  :listed(Listing { dish, items })
}
