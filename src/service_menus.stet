// Puts a whole menu on a service, and numbers the items that would share a name.
import ./clashes
import ./kitchen { Menu }
import ./listings { Outcome, is_about, is_acceptable, may_be_left_out }
import ./names { Slug }
import ./offers { are_renamed }
import ./services { Limits }

// One of the kitchen's menus, on one service.
pub type ServiceMenu {
  pub readonly service: Slug,
  pub readonly key: Slug,
  pub readonly name: Text,
  pub readonly outcomes: List<Outcome>,
}
  // No two items have the same name, even if they're for different dishes.
  claim item_names(@outcomes).all_distinct(name => name)

spec fn item_names(outcomes: [Outcome]) -> [Text] {
  outcomes.flat_map(outcome => listed_names(outcome))
}

spec fn listed_names(outcome: Outcome) -> [Text] {
  if outcome is :listed(listing) { listing.items.map(item => item.name) } else { [] }
}

pub fn fit_menu(key: Slug, menu: Menu, service: Slug, limits: Limits) -> ServiceMenu {
  claim result.service == service, result.key == key, result.name == menu.name

  // No dish goes missing.
  claim result.outcomes.size == menu.dishes.size
  claim every at in 0..menu.dishes.size { is_about(result.outcomes[at], menu.dishes[at]) }
  claim every at, dish in menu.dishes {
    if result.outcomes[at] is :left_out(_) { may_be_left_out(dish, limits) }
  }

  // A listed dish has at least one item, and breaks none of the service's limits.
  claim every outcome in result.outcomes { is_acceptable(outcome, limits) }

  outcomes = number_items(menu.dishes.map(dish => listings.fit(dish, limits)))
  ServiceMenu { service, key, name: menu.name, outcomes }
}

// Items of different dishes can clash too, so the whole menu's are numbered together.
fn number_items(take outcomes: List<Outcome>) -> List<Outcome> {
  claim item_names(result).all_distinct(name => name)
  claim result.size == outcomes.size
  claim every at in 0..result.size { is_renamed(result[at], outcomes[at]) }

  names = clashes.numbered(outcomes.flat_map(outcome => names_of(outcome)))
  var renamed = List<Outcome>(), start = 0
  for at, outcome in take outcomes {
    invariant renamed.size == at, start == item_names((old outcomes)[..at]).size
    invariant start <= names.size, item_names(renamed) == names[..start]

    end = start + names_of(outcome).size
    renamed.push(with_names(outcome, names[start..end]))
    start = end
  }

  renamed
}

// Nothing differs but the items' own names.
spec fn is_renamed(outcome: Outcome, original: Outcome) -> Bool {
  :listed(was) = original else return outcome == original
  outcome is :listed(now) and now.dish == was.dish and are_renamed(now.items, was.items)
}

fn names_of(outcome: Outcome) -> List<Text> {
  claim result == listed_names(outcome)

  :listed(listing) = outcome else return []
  listing.items.map(item => item.name)
}

fn with_names(take outcome: Outcome, names: [Text]) -> Outcome {
  proved require names.size == listed_names(outcome).size
  claim listed_names(result) == names
  claim is_renamed(result, outcome)

  match take outcome {
    :listed(listing) => :listed(listing.with_names(names))
    :left_out(left_out) => :left_out(left_out)
  }
}
