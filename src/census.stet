// Checks that a dish's items offer each of the kitchen's orders, and none of them twice.
//
// The orders are too many to compare one by one, and counting them would let a repeated order hide
// a lost one. So each part gets a random number, called its mark. An order's weight is the product
// of its marks, and a list's fingerprint is the sum of its orders' weights, modulo a prime. That
// takes one pass over a menu. For a dish of n parts, the chance that two different lists of valid
// orders have the same fingerprint is at most about n in 2^61 (the Schwartz-Zippel lemma).
import random
import ./kitchen { Choice, Dish, PartId, whole_dish }
import ./offers { Group, Offer }

// Wrapping at 2^64 wouldn't do, since a product of 64 even numbers would be 0.
const prime = (1 << 61) - 1

type Fingerprint = Int where 0 <= it < prime

pub fn passes(dish: Dish, items: [Offer]) -> Bool {
  var offered: Fingerprint = 0
  for item in items { offered = add(offered, of_offer(item)) }

  offered == of_part(dish, whole_dish)
}

fn of_part(dish: Dish, id: PartId) -> Fingerprint {
  var product = mark(id)
  for choice in dish.parts[id].choices {
    options = choice.options.map(option => of_part(dish, option))
    product = multiply(product, of_answers(options, choice.min, choice.max))
  }

  product
}

fn of_offer(offer: Offer) -> Fingerprint {
  var product = of_order(offer.picks)
  for group in offer.groups {
    options = group.options.map(option => of_offer(option))
    product = multiply(product, of_answers(options, group.min, group.max))
  }

  product
}

fn of_order(picks: [PartId]) -> Fingerprint {
  var product: Fingerprint = 1
  for pick in picks { product = multiply(product, mark(pick)) }

  product
}

fn of_answers(options: [Fingerprint], least: Size, most: Size) -> Fingerprint {
  var total: Fingerprint = 0
  for each in by_number_chosen(options, most)[least..] { total = add(total, each) }

  total
}

// Returns the fingerprint of the ways to choose none of the options, then one, and so on.
fn by_number_chosen(options: [Fingerprint], most: Size) -> List<Fingerprint> {
  var ways: List<Fingerprint> = [1]
  ways.grow_by(most, 0)
  for option in options {
    for count in reverse 1..most + 1 {
      ways[count] = add(ways[count], multiply(ways[count - 1], option))
    }
  }

  ways
}

// The seed is fixed, so that a run can be repeated.
fn mark(id: PartId) -> Fingerprint {
  var rng = random.stream(0, id)
  Int(rng.next() % u64(prime))
}

fn add(a: Fingerprint, b: Fingerprint) -> Fingerprint { (a + b) % prime }

fn multiply(a: Fingerprint, b: Fingerprint) -> Fingerprint { Int(i128(a) * b % prime) }
