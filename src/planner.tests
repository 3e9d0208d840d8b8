import random
import ./audit
import ./census
import ./helpers { Few, Levels }
import ./model { add_choice, kitchen_sales, meal, plain_dish, random_dish, service_sales }
import ./offers { Offer }

fn outline(offer: Offer) -> Text {
  var text = "{offer.name} {offer.price}"
  for group in offer.groups {
    options = group.options.map(option => outline(option)).join("; ")
    text.add(" [{group.name} {group.min}-{group.max}: {options}]")
  }

  text
}

fn planned(dish: Dish, depth: Size, options: Size, items: Size = 99) -> List<Text> {
  limits = Limits { max_depth: depth, max_options: options, max_items_per_dish: items }
  plan(dish, limits).variants().map(item => outline(item))
}

fn with_choice(name: Str, least: Size, most: Size, options: Str) -> Dish {
  var dish = plain_dish()
  add_choice(edit dish, 0, name, least, most, options)
  dish
}

test "a dish that fits is left as it is" {
  small = "Small 0.30 [Sauce 0-1: Ketchup 0.50; Aioli 0.60]"
  large = "Large 0.40 [Sauce 0-1: Ketchup 0.70; Aioli 0.80]"
  expect planned(meal(), depth: each(3, 1_000_000_000), options: each(2, 50))
    == ["Meal 9.00 [Side 1-1: Fries 0.10 [Size 1-1: {small}; {large}]; Salad 0.20]"]
}

test "any dish is left as it is by the tightest limits that it fits" (seed: u64) {
  dish = random_dish(seed)
  written = model.as_written(dish)
  var limits = Limits { max_depth: 9, max_options: 1, max_items_per_dish: 1 }
  while not offers.fit_within([written], limits) { limits.max_options += 1 }
  limits.max_depth = 0
  while not offers.fit_within([written], limits) { limits.max_depth += 1 }
  expect plan(dish, limits).variants() == [written]
}

test "a choice that's too deep is combined with the one above it" {
  expect planned(meal(), depth: 1, options: 7) == [
    "Meal 9.00 [Side 1-1: Fries (Size: Small (Sauce: None)) 0.40; "
      + "Fries (Size: Small (Sauce: Ketchup)) 0.90; Fries (Size: Small (Sauce: Aioli)) 1.00; "
      + "Fries (Size: Large (Sauce: None)) 0.50; Fries (Size: Large (Sauce: Ketchup)) 1.20; "
      + "Fries (Size: Large (Sauce: Aioli)) 1.30; Salad 0.20]",
  ]
}

test "the limit on options decides which two levels are combined" {
  expect planned(meal(), depth: 2, options: 6)[0].contains("[Size 1-1: Small (Sauce: None) 0.30; ")
  expect planned(meal(), depth: 2, options: 5) == [
    "Meal 9.00 [Side 1-1: Fries (Size: Small) 0.40 [Small / Sauce 0-1: Ketchup 0.50; Aioli 0.60]; "
      + "Fries (Size: Large) 0.50 [Large / Sauce 0-1: Ketchup 0.70; Aioli 0.80]; Salad 0.20]",
  ]
}

test "where several may be picked, combining doesn't let one option be picked twice" {
  var dish = with_choice("Sides", 2, 2, "Egg Ham Rice")
  add_choice(edit dish, 1, "Style", 1, 1, "Fried Boiled")
  expect planned(dish, depth: 1, options: 5) == [
    "Meal 9.00 [Sides 1-1: Egg (Style: Fried) + Ham 0.70; Egg (Style: Boiled) + Ham 0.80; "
      + "Egg (Style: Fried) + Rice 0.80; Egg (Style: Boiled) + Rice 0.90; Ham + Rice 0.50]",
  ]
}

test "a long list of free choices is divided into groups" {
  expect planned(with_choice("Toppings", 0, 4, "A B C D"), depth: 1, options: 3)
    == ["Meal 9.00 [Toppings (A or B) 0-2: A 0.10; B 0.20] [Toppings (C or D) 0-2: C 0.30; D 0.40]"]
}

test "an extra with a choice of its own gets its own group" {
  var dish = with_choice("Extras", 0, 3, "Egg Ham Rice")
  add_choice(edit dish, 1, "Style", 1, 1, "Fried Boiled")
  expect planned(dish, depth: 1, options: 3) == [
    "Meal 9.00 [Extras (Ham or Rice) 0-2: Ham 0.20; Rice 0.30] "
      + "[Extras (Egg) 0-1: Egg (Style: Fried) 0.50; Egg (Style: Boiled) 0.60]",
  ]
}

test "a spare level puts a long list under headings" {
  expect planned(with_choice("Drink", 1, 1, "A B C D"), depth: 2, options: 3) == [
    "Meal 9.00 [Drink 1-1: A or B 0.00 [Drink (A or B) 1-1: A 0.10; B 0.20]; "
      + "C or D 0.00 [Drink (C or D) 1-1: C 0.30; D 0.40]]",
  ]
}

test "pages are used only to save a dish that would be left out" {
  expect planned(meal(), depth: 1, options: 4, items: 3).size == 3
  expect planned(meal(), depth: 1, options: 4, items: 2).map(item => "{item.cut('[').0}")
    == ["Meal (Side: list 1 of 2) 9.00 ", "Meal (Side: list 2 of 2) 9.00 "]
}

test "an optional choice can be skipped on just one of its pages" {
  var dish = with_choice("Side", 0, 1, "Fries")
  add_choice(edit dish, 1, "Size", 1, 1, "Small Medium Large Huge")
  items = plan(dish, Limits { max_depth: 1, max_options: 2, max_items_per_dish: 2 }).variants()
  expect items.map(item => item.groups[0].min) == [0, 1]
}

test "choices that are too deep become separate dishes" {
  expect planned(meal(), depth: 1, options: 2) == [
    "Meal (Side: Fries (Size: Small)) 9.40 [Fries / Small / Sauce 0-1: Ketchup 0.50; Aioli 0.60]",
    "Meal (Side: Fries (Size: Large)) 9.50 [Fries / Large / Sauce 0-1: Ketchup 0.70; Aioli 0.80]",
    "Meal (Side: Salad) 9.20",
  ]
}

test "with no groups at all, each order is a dish" {
  expect planned(with_choice("Extras", 0, 2, "Egg Ham"), depth: 0, options: 9) == [
    "Meal (Extras: None) 9.00",
    "Meal (Extras: Egg) 9.10",
    "Meal (Extras: Egg + Ham) 9.30",
    "Meal (Extras: Ham) 9.20",
  ]
}

test "a long required list is shared among dishes, and stays required in each" {
  expect planned(with_choice("Drink", 1, 1, "A B C D E"), depth: 1, options: 4) == [
    "Meal (Drink: A or B) 9.00 [Drink (A or B) 1-1: A 0.10; B 0.20]",
    "Meal (Drink: C to E) 9.00 [Drink (C to E) 1-1: C 0.30; D 0.40; E 0.50]",
  ]
}

test "at least one of a long list is staggered, under headings if there's a spare level" {
  dish = with_choice("Dips", 1, 5, "A B C D E")
  (b_or_c, d_or_e) = ("B 0.20; C 0.30", "D 0.40; E 0.50")
  expect planned(dish, depth: 1, options: 2) == [
    "Meal (Dips: 1 of A + 0 to 2 of B or C + 0 to 2 of D or E) 9.00 [Dips (A) 1-1: A 0.10] "
      + "[Dips (B or C) 0-2: {b_or_c}] [Dips (D or E) 0-2: {d_or_e}]",
    "Meal (Dips: 1 to 2 of B or C + 0 to 2 of D or E) 9.00 "
      + "[Dips (B or C) 1-2: {b_or_c}] [Dips (D or E) 0-2: {d_or_e}]",
    "Meal (Dips: 1 to 2 of D or E) 9.00 [Dips (D or E) 1-2: {d_or_e}]",
  ]

  d_to_f = "D 0.40; E 0.50; F 0.60"
  expect planned(with_choice("Dips", 1, 6, "A B C D E F"), depth: 2, options: 3) == [
    "Meal 9.00 [Dips 1-1: 1 to 3 of A to C + 0 to 3 of D to F 0.00 "
      + "[Dips (A to C) 1-3: A 0.10; B 0.20; C 0.30] [Dips (D to F) 0-3: {d_to_f}]; "
      + "1 to 3 of D to F 0.00 [Dips (D to F) 1-3: {d_to_f}]]",
  ]
}

test "a list isn't staggered if that would change what can be ordered" {
  (least, most, has_style) = each((2, 6, false), (1, 5, false), (1, 6, true))
  var dish = with_choice("Dips", least, most, "A B C D E F")
  if has_style { add_choice(edit dish, 1, "Style", 1, 1, "Mild Hot") }

  items = plan(dish, Limits { max_depth: 1, max_options: 4, max_items_per_dish: 2 }).variants()
  expect service_sales(items) == kitchen_sales(dish)
}

// Returns the names in each group of a dish that takes one item.
fn entries(dish: Dish, depth: Size, options: Size) -> List<List<Text>> {
  limits = Limits { max_depth: depth, max_options: options, max_items_per_dish: 1 }
  [item] = plan(dish, limits).variants() else panic("it fits in one item")
  item.groups.map(group => group.options.map(option => option.name))
}

const staggered_dips: List<Text> = ["1 to 3 of A to C + 0 to 3 of D to F", "1 to 3 of D to F"]

test "a list is staggered even if that only saves headings" {
  var dish = with_choice("Dips", 1, 6, "A B C D E F")
  expect entries(dish, depth: 2, options: 4) == [staggered_dips]

  add_choice(edit dish, 0, "Toppings", 1, 8, "S T U V W X Y Z")
  expect entries(dish, depth: 2, options: 4)
    == [staggered_dips, ["1 to 4 of S to V + 0 to 4 of W to Z", "1 to 4 of W to Z"]]
}

test "a list is staggered even if that only saves entries in the choice above it" {
  var dish = with_choice("Side", 1, 1, "Fries Salad")
  add_choice(edit dish, 1, "Dips", 1, 6, "A B C D E F")
  expect entries(dish, depth: 2, options: 5)
    == [staggered_dips.map(dips => "Fries (Dips: {dips})") + ["Salad"]]
}

// A's own choice takes a level, so staggered dips need three to go under headings.
fn add_deep_dips(edit dish: Dish, owner: PartId) {
  first = dish.parts.size
  add_choice(edit dish, owner, "Dips", 1, 6, "A B C D E F")
  add_choice(edit dish, first, "Heat", 1, 1, "Mild Hot")
}

test "a list isn't staggered if that takes more items, until there's a level to spare" {
  var dish = plain_dish()
  add_deep_dips(edit dish, 0)
  expect entries(dish, depth: 2, options: 5) == [["A + 0 to 5 of B to F", "1 to 5 of B to F"]]
  expect entries(dish, depth: each(3, 4), options: 5) == [staggered_dips]
}

test "a list is staggered if that takes more entries in the choice above it, but no more items" {
  var dish = with_choice("Side", 1, 1, "Fries Salad")
  add_deep_dips(edit dish, 1)
  expect entries(dish, depth: 3, options: 5)
    == [staggered_dips.map(dips => "Fries (Dips: {dips})") + ["Salad"]]
}

test "a dish that fits by staggering gets no pages, even if they'd take no more items" {
  limits = Limits { max_depth: 1, max_options: 4, max_items_per_dish: 8 }
  var short = meal(), long = meal()
  add_choice(edit short, 0, "Dips", 1, 5, "A B C D E")
  add_choice(edit long, 0, "Dips", 1, 6, "A B C D E F")
  expect plan(short, limits).count == 6 and plan(long, limits).count == 6
  expect plan(short, limits).variants()[0].name
    == "Meal (Side: Fries (Size: Small), Dips: 1 to 2 of A or B + 0 to 3 of C to E)"
  expect plan(long, limits).variants()[0].name
    == "Meal (Side: Fries (Size: Small), Dips: 1 to 3 of A to C + 0 to 3 of D to F)"
}

// Once Egg needs no more levels than it's given, it joins the list, which then takes three groups.
fn add_toppings(edit dish: Dish, owner: PartId) {
  egg = dish.parts.size
  add_choice(edit dish, owner, "Toppings", 0, 4, "Egg A B C D E F G H")
  style = dish.parts.size
  add_choice(edit dish, egg, "Style", 1, 1, "Fried Boiled")
  for id in style..style + 2 { add_choice(edit dish, id, "Sauce", 1, 1, "S T U V W X Y") }
}

test "a dish that fits a shallower service fits a deeper one" {
  var dish = plain_dish()
  add_toppings(edit dish, 0)
  expect planned(dish, depth: each(3, 4, 5), options: 4, items: 3).size == 3
}

test "a choice isn't put under a lone heading that has no name" {
  var dish = with_choice("Side", 1, 1, "Toast Salad")
  add_toppings(edit dish, 1)
  [item] = planned(dish, depth: 5, options: 4, items: 1) else panic("it fits in one item")
  expect item.starts_with("Meal 9.00 [Side 1-1: Toast ")
}

test "more items than an Int can count are planned without being built" {
  dish = with_choice("Toppings", 0, 100, "t ".repeat(200))
  limits = Limits { max_depth: 0, max_options: 9, max_items_per_dish: 9 }
  expect plan(dish, limits).count == layouts.countless
}

fn have_distinct_names(siblings: [Offer]) -> Bool {
  siblings.all(offer => not offer.name.is_empty())
    and Set.of(siblings.map(offer => offer.name)).size == siblings.size
    and siblings.all(offer => offer.groups.all(group => have_distinct_names(group.options)))
}

test "any dish keeps exactly its orders and prices, within any limits" (
  seed: u64,
  max_depth: Levels,
  max_options: Few,
  max_items_per_dish: Few,
) {
  dish = random_dish(seed)
  limits = Limits { max_depth, max_options, max_items_per_dish }
  layout = plan(dish, limits)
  items = layout.variants()
  expect service_sales(items) == kitchen_sales(dish)
  expect items.size == layout.count
  expect offers.fit_within(items, Limits { ..limits, max_items_per_dish: items.size })
  expect items.all(item => audit.passes(dish, item))
  expect census.passes(dish, items)
  expect have_distinct_names(items)
}

test "one more level never takes more items" (seed: u64, max_options: Few, may_page: Bool) {
  dish = model.crowded_dish(seed, max_options)
  planner = Planner { max_options, may_page }
  counts = List.filled_by(8, depth => planner.plan(dish, depth).count)
  expect counts.reversed().is_sorted()
}

type Many = Int where 1 <= it <= 40

fn add_at_least_one(edit dish: Dish, owner: PartId, name: Str, size: Size) {
  options = List.filled_by(size, at => "o{dish.parts.size + at}").join(" ")
  add_choice(edit dish, owner, name, 1, size, options)
}

test "at least one of any list takes no more items than it has runs" (
  size: Many,
  max_options: Few,
  spare_levels: Levels,
  is_below_sizes: Bool,
) {
  var dish = if is_below_sizes { with_choice("Size", 1, 1, "Small Large") } else { plain_dish() }
  owners: List<PartId> = if is_below_sizes { [1, 2] } else { [0] }
  for owner in owners { add_at_least_one(edit dish, owner, "Toppings", size) }

  max_items_per_dish = owners.size * size.ceil_div(max_options)
  limits = Limits { max_depth: 1 + spare_levels, max_options, max_items_per_dish }
  layout = plan(dish, limits)
  expect layout.count <= max_items_per_dish

  items = layout.variants()
  expect items.size == layout.count
  expect offers.fit_within(items, limits)
  expect items.all(item => audit.passes(dish, item))
  expect census.passes(dish, items)
  for item in items { expect_promises_kept(item) }
}

// Has about half of a dish's choices ask for at least one of their options.
fn with_at_least_ones(take dish: Dish, seed: u64) -> Dish {
  var rng = random.new(seed)
  for id in 0..dish.parts.size {
    model.change_part(edit dish, id, part => {
      for edit choice in part.choices {
        if rng.below(2) == 0 {
          choice = Choice { ..choice, min: 1, max: choice.options.size }
        }
      }
    })
  }

  dish
}

test "staggering never takes more items, and a deeper service never needs more" (
  seeds: (u64, u64),
  max_options: Few,
  may_page: Bool,
) {
  planner = Planner { max_options, may_page }
  for shape in [random_dish(seeds.0), model.crowded_dish(seeds.0, max_options)] {
    dish = with_at_least_ones(shape, seeds.1)
    plans = List.filled_by(8, depth => planner.plan_part(dish, whole_dish, depth))
    expect List.filled_by(8, depth => plans[depth].best.at(depth).count).reversed().is_sorted()
    for depth in 0..plans.size {
      (best, baseline) = (plans[depth].best.at(depth), plans[depth].under(:ruled_out).at(depth))
      expect best.count <= baseline.count
      if best.count > 20 { continue }

      items = best.variants()
      if best.count == baseline.count and best.staggers == 0 { expect items == baseline.variants() }
      expect census.passes(dish, items)
      for item in items { expect_true_names(dish, item) }
    }
  }
}

// The audit only looks at picks and prices, so it would pass an offer under any name at all.
fn expect_true_names(dish: Dish, offer: Offer) {
  expect not offer.name.is_blank()
  words = offer.name.replace("(", " ").replace(")", " ").replace(",", " ")
  for pick in offer.picks { expect words.words().has(dish.parts[pick].name) }

  for group in offer.groups {
    expect not group.name.is_blank()
    for option in group.options { expect_true_names(dish, option) }
  }
}

// Tries each item of two random dishes, under many limits.
fn for_each_item(seed: u64, max_options: Few, check: fn(Dish, Offer)) {
  for dish in [random_dish(seed), model.crowded_dish(seed, max_options)] {
    for max_depth in 0..8 {
      for max_items_per_dish in [1, 20] {
        layout = plan(dish, Limits { max_depth, max_options, max_items_per_dish })
        if layout.count > max_items_per_dish { continue }
        for item in layout.variants() { check(dish, item) }
      }
    }
  }
}

test "everything has a name, which gives all the food that it adds" (seed: u64, max_options: Few) {
  for_each_item(seed, max_options, (dish, item) => expect_true_names(dish, item))
}

// Says whether some order for the offer has none of these parts.
fn can_go_without(offer: Offer, parts: [Int]) -> Bool {
  not offer.picks.any(pick => parts.has(pick)) and offer.groups.all(group => {
    group.options.count(option => can_go_without(option, parts)) >= group.min
  })
}

// Reads a name phrase by phrase, as a customer would. In a random dish, "o7" is part 7.
fn expect_promises_kept(offer: Offer) {
  for phrase in offer.name.split_in(ascii_set("():,+")).map(each => "{each.trim()}") {
    var named = phrase.words().filter_map(word => word.strip_prefix("o")?.to_int())
    if named.is_empty() { continue }

    // A run is named by its ends, and skips any option that has a phrase of its own.
    (first, last) = (named[0], named[named.size - 1])
    for id in first + 1..last {
      if not offer.picks.has(id) { named.push(id) }
    }

    says_optional =
      phrase.ends_with(" or None") or phrase.starts_with("0 to ") or phrase.starts_with("no ")
    expect says_optional == can_go_without(offer, named)
  }

  for group in offer.groups {
    for option in group.options { expect_promises_kept(option) }
  }
}

test "a customer can go without the food in a name just if the name says so" (
  seed: u64,
  max_options: Few,
) {
  for_each_item(seed, max_options, (_, item) => expect_promises_kept(item))
}

fn count_options(offer: Offer) -> Int {
  offer.groups.sum(group => group.options.sum(option => 1 + count_options(option)))
}

test "a salad with 90 toppings gets the same small menu on a deeper service" {
  var dish = with_choice("Size", 1, 1, "Small Medium Large")
  for size in 1..=3 { add_at_least_one(edit dish, size, "Toppings", 90) }

  limits = Limits { max_depth: 3, max_options: 30, max_items_per_dish: 10 }
  deeper = plan(dish, Limits { ..limits, max_depth: 4 }).variants()
  expect deeper.map(item => count_options(item)) == [552]
  expect deeper == plan(dish, limits).variants()
}

fn has_pages(offer: Offer) -> Bool {
  offer.name.contains("list 1 of ")
    or offer.groups.any(group => group.options.any(option => has_pages(option)))
}

test "a dish gets no pages if it fits without them" (seeds: (u64, u64), max_options: Few) {
  for shape in [random_dish(seeds.0), model.crowded_dish(seeds.0, max_options)] {
    dish = with_at_least_ones(shape, seeds.1)
    for max_depth in 0..6 {
      roomy = plan(dish, Limits { max_depth, max_options, max_items_per_dish: Int.max_value() })
      if roomy.count > 20 { continue }

      expect not roomy.variants().any(item => has_pages(item))
      tight = plan(dish, Limits { max_depth, max_options, max_items_per_dish: roomy.count })
      expect tight.count == roomy.count
      expect tight.variants() == roomy.variants()
    }
  }
}

// Says whether the offer, and each one below it, asks for toppings only as staggering does: one or
// more from a run, and then any from the later runs.
fn staggers_toppings(offer: Offer) -> Bool {
  runs = offer.groups.filter(group => group.name.contains("Toppings ("))
  runs.all(run => run.max == run.options.size)
    and runs.map(run => run.min)
      == List.filled_by(runs.size, at => Size(if at == 0 { 1 } else { 0 }))
    and offer.groups.all(group => group.options.all(option => staggers_toppings(option)))
}

// Staggered, the toppings would let Bowl join the list of sides, which then needs more headings.
test "staggering doesn't lose a dish by filling a list further up" {
  var dish = with_choice("Side", 0, 1, "A Wrap C Bowl E F")
  add_choice(edit dish, 4, "Extras", 0, 5, "G H Rice J K")
  add_at_least_one(edit dish, 9, "Toppings", 4)
  add_choice(edit dish, 2, "Sauce", 0, 1, "W X Y Z")
  [item] = plan(dish, Limits { max_depth: 3, max_options: 3, max_items_per_dish: 1 }).variants()
    else panic("it fits in one item")
  expect staggers_toppings(item)
}

// Staggering can't take more items here, since no topping has a choice of its own.
test "at least one of a long list is staggered, whatever is above it or beside it" (
  excess: Few,
  max_options: Few,
  spare_levels: Levels,
  is_below_sizes: Bool,
  drinks: Many,
) {
  var dish = if is_below_sizes { with_choice("Size", 1, 1, "Small Large") } else { plain_dish() }
  owners: List<PartId> = if is_below_sizes { [1, 2] } else { [0] }
  for owner in owners {
    add_at_least_one(edit dish, owner, "Toppings", max_options + excess)
  }

  add_choice(edit dish, 0, "Drink", 1, 1, "d ".repeat(drinks))

  // The lower limits call for pages.
  for max_items_per_dish in [1, 2, 4, 30] {
    layout = plan(dish, Limits { max_depth: 1 + spare_levels, max_options, max_items_per_dish })
    if layout.count > max_items_per_dish { continue }
    for item in layout.variants() { expect staggers_toppings(item) }
  }
}
