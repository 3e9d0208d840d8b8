// Checks that a dish's items offer each of the kitchen's orders, and none of them twice.
//
// The orders are too many to compare one by one, and counting them would let a repeated order hide
// a lost one. So each part gets a random number, called its factor. An order's weight is the
// product of its parts' factors, and a list's fingerprint is the sum of its orders' weights, modulo
// a prime. That takes one pass over a menu. For a dish of n parts, the chance that two different
// lists of valid orders have the same fingerprint is at most about n in 2^61 (the Schwartz-Zippel
// lemma).
import random
import ./enumeration { Picks }
import ./kitchen { Choice, Dish, PartId, whole_dish }
import ./offers { Group, Offer }

// Wrapping at 2^64 wouldn't do, since a product of 64 even numbers would be 0.
const prime = (1 << 61) - 1

type Fingerprint = Int where 0 <= it < prime

spec fn weight(parts: [PartId]) -> Int {
  claim result >= 0

  last = parts.last() else return 1
  weight(parts[..parts.size - 1]) * factor(last)
}

spec fn total_weight(list: [Picks]) -> Int {
  claim result >= 0

  list.sum(picks => weight(picks.parts))
}

spec fn fingerprint(list: [Picks]) -> Int { total_weight(list) % prime }

pub spec fn fingerprints_match(dish: Dish, items: [Offer]) -> Bool {
  fingerprint(enumeration.from_service(items)) == fingerprint(enumeration.from_kitchen(dish))
}

pub proof fn renaming_is_safe(dish: Dish, items: [Offer], renamed: [Offer]) {
  require fingerprints_match(dish, items), offers.are_renamed(renamed, items)
  claim fingerprints_match(dish, renamed)

  prove every at, item in items {
    enumeration.of_offer(item) == enumeration.of_offer(renamed[at])
  }

  prove enumeration.from_service(items) == enumeration.from_service(renamed)
}

pub fn passes(dish: Dish, items: [Offer]) -> Bool {
  claim result == fingerprints_match(dish, items)

  var offered = no_orders()
  for at, item in items {
    invariant offered.orders == enumeration.from_service(items[..at])

    offered = offered.plus(of_offer(item))
  }

  offered.fingerprint == of_part(dish, whole_dish).fingerprint
}

// A list of orders, of which only the fingerprint is stored.
type Tally { fingerprint: Fingerprint, orders: ProofOnly<List<Picks>> }
  claim @fingerprint == fingerprint(@orders)

fn of_part(dish: Dish, id: PartId) -> Tally {
  claim result.orders == enumeration.of_part(dish, id)

  if dish.parts[id].is_sold_out { return no_orders() }
  choices = dish.parts[id].choices
  tallies = choices.map(choice => of_choice(dish, choice))
  prove every choice in choices {
    enumeration.of_each_option(dish, id, choice.options)
      == choice.options.map(option => enumeration.of_part(dish, option))
  } by {
    enumeration.no_option_is_skipped(dish, id, choice.options)
  }

  prove lists_of(tallies) == enumeration.of_each_choice(dish, id, choices)
  one_of_each([id], tallies)
}

fn of_choice(dish: Dish, choice: Choice) -> Tally {
  claim result.orders == enumeration.answers(
    choice.options.map(id => enumeration.of_part(dish, id)),
    choice.min,
    choice.max,
  )

  options = choice.options.map(id => of_part(dish, id))
  prove lists_of(options) == choice.options.map(id => enumeration.of_part(dish, id))
  answers(options, choice.min, choice.max)
}

fn of_offer(offer: Offer) -> Tally {
  claim result.orders == enumeration.of_offer(offer)

  tallies = offer.groups.map(group => of_group(group))
  prove lists_of(tallies) == offer.groups.map(group => enumeration.of_group(group))
  one_of_each(offer.picks, tallies)
}

fn of_group(group: Group) -> Tally {
  claim result.orders == enumeration.of_group(group)

  options = group.options.map(option => of_offer(option))
  prove lists_of(options) == group.options.map(option => enumeration.of_offer(option))
  answers(options, group.min, group.max)
}

spec fn lists_of(tallies: [Tally]) -> [List<Picks>] { tallies.map(tally => tally.orders) }

fn one_of_each(base: [PartId], tallies: [Tally]) -> Tally {
  claim result.orders == enumeration.one_of_each(Picks { parts: base }, lists_of(tallies))

  var product = one_order(base)
  for at, tally in tallies {
    // The product has one order from each of the tallies so far.
    invariant product.orders
      == enumeration.one_of_each(Picks { parts: base }, lists_of(tallies)[..at])

    product = product.times(tally)
  }

  product
}

fn answers(options: [Tally], least: Size, most: Size) -> Tally {
  claim result.orders == enumeration.answers(lists_of(options), least, most)

  ways = by_number_chosen(options, most)
  var total = no_orders()
  for at, tally in ways[least..] {
    invariant total.orders == enumeration.answers(lists_of(options), least, least + at - 1)

    total = total.plus(tally)
  }

  total
}

// Returns the ways to choose none of the options, then one, and so on.
fn by_number_chosen(options: [Tally], most: Size) -> List<Tally> {
  claim result.size == most + 1
  claim every count, tally in result {
    tally.orders == enumeration.choosing(lists_of(options), count)
  }

  spec lists = lists_of(options)
  var ways = [one_order([])] + List.filled(most, no_orders())
  for at, option in options {
    // Each entry has the ways to choose that many of the options so far.
    invariant every count, tally in ways {
      tally.orders == enumeration.choosing(lists[..at], count)
    }

    for count in reverse 1..ways.size {
      ways[count] = ways[count].plus(ways[count - 1].times(option))
    }
  }

  ways
}

fn no_orders() -> Tally { Tally { fingerprint: 0, orders: proof_only([]) } }

fn one_order(parts: [PartId]) -> Tally {
  claim result.orders == [Picks { parts }]

  var product: Fingerprint = 1
  for part in parts { product = multiply(product, factor(part)) }

  Tally { fingerprint: product, orders: proof_only([Picks { parts }]) }
}

fn Tally.plus(self, other: Tally) -> Tally {
  claim result.orders == @orders + other.orders

  Tally {
    fingerprint: (@fingerprint + other.fingerprint) % prime,
    orders: proof_only(@orders + other.orders),
  }
}

fn Tally.times(self, other: Tally) -> Tally {
  claim result.orders == enumeration.paired(@orders, other.orders)

  proof totals_multiply(@orders, other.orders)
  Tally {
    fingerprint: multiply(@fingerprint, other.fingerprint),
    orders: proof_only(enumeration.paired(@orders, other.orders)),
  }
}

// The seed is fixed, so that a run can be repeated.
fn factor(id: PartId) -> Fingerprint {
  var rng = random.stream(0, id)
  Int(rng.next() % u64(prime))
}

fn multiply(a: Fingerprint, b: Fingerprint) -> Fingerprint { Int(i128(a) * b % prime) }

proof fn weights_multiply(a: [PartId], b: [PartId]) {
  claim weight(a + b) == weight(a) * weight(b)

  if b.size > 0 { weights_multiply(a, b[..b.size - 1]) }
}

// This is why the orders never have to be listed.
proof fn totals_multiply(firsts: [Picks], seconds: [Picks]) {
  claim total_weight(enumeration.paired(firsts, seconds))
    == total_weight(firsts) * total_weight(seconds)

  if firsts.last() is some(last) {
    totals_multiply(firsts[..firsts.size - 1], seconds)
    total_scales(last, seconds)
  }
}

proof fn total_scales(first: Picks, seconds: [Picks]) {
  claim total_weight(seconds.map(second => Picks { parts: first.parts + second.parts }))
    == weight(first.parts) * total_weight(seconds)

  if seconds.last() is some(last) {
    total_scales(first, seconds[..seconds.size - 1])
    weights_multiply(first.parts, last.parts)
  }
}
