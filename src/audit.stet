// Checks that every order for an exported item is a valid kitchen order at the kitchen's price,
// and that none costs less than 0.00.
//
// An item with thirty toppings has a billion orders, so they can't be tried one by one. But each
// way for an order to be wrong has a score that adds up over the lines of its receipt, and one pass
// over the item finds the highest score that any order can reach. A pass skips the groups that
// can't affect its score, or the time would grow as the square of a dish's size.
import ./kitchen {
  Choice, Dish, PartId, cents_due, is_part_valid, is_valid_order, options_picked, sold_out_picks,
  times_picked, whole_dish,
}
import ./offers {
  Basket, Group, Offer, cents_charged, group_lines, is_allowed, is_answered, option_lines, receipt,
  translated,
}
import ./reaches { Reach, cover, covers, lies_between }

pub spec fn is_faithful(dish: Dish, item: Offer) -> Bool {
  every basket: Basket {
    if is_allowed(item, basket) { is_right(dish, receipt(item, basket)) }
  }
}

pub spec fn is_right(dish: Dish, lines: [Offer]) -> Bool {
  is_valid_order(dish, translated(lines))
    and cents_charged(lines) == cents_due(dish, translated(lines))
}

pub proof fn renaming_is_safe(dish: Dish, item: Offer, name: Text) {
  require is_faithful(dish, item)
  claim is_faithful(dish, Offer { ..item, name })
}

pub fn passes(dish: Dish, item: Offer) -> Bool {
  claim if result { is_faithful(dish, item) }
  claim if result { offers.never_pays_customer(item) }

  index = reaches.of_groups(item)

  // Unknown parts come first, since they have no price to look up.
  stays_within(dish, :unknown_parts, item, index, 0)
    and stays_within(dish, :sold_out, item, index, 0)
    and stays_within(dish, :dish_missing, item, index, -1)
    and stays_within(dish, :overcharge, item, index, 0)
    and stays_within(dish, :undercharge, item, index, 0)
    and stays_within(dish, :payout, item, index, 0)
    and parts_pass(dish, item, index)
}

spec fn keeps_part(item: Offer, id: Int, choices: [Choice]) -> Bool {
  every basket: Basket {
    if is_allowed(item, basket) {
      is_part_valid(id, choices, translated(receipt(item, basket)))
    }
  }
}

fn parts_pass(dish: Dish, item: Offer, index: [Reach]) -> Bool {
  proved require cover(index, item)
  claim if result {
    every id in 0..dish.parts.size { keeps_part(item, id, dish.parts[id].choices) }
  }

  for id, part in dish.parts {
    if not part_passes(dish, item, index, id, part.choices) { return false }
  }

  true
}

fn part_passes(dish: Dish, item: Offer, index: [Reach], id: PartId, choices: [Choice]) -> Bool {
  proved require cover(index, item)
  claim if result { keeps_part(item, id, choices) }

  for at, choice in choices {
    invariant every done in choices[..at] {
      is_within(dish, :too_few(id, done), item, 0) and is_within(dish, :too_many(id, done), item, 0)
    }

    if not stays_within(dish, :too_few(id, choice), item, index, 0) { return false }
    if not stays_within(dish, :too_many(id, choice), item, index, 0) { return false }
  }

  stays_within(dish, :repeats(id), item, index, 1)
}

// The ways for an order to be wrong. A right order scores at most 0 for each, except that it may
// score 1 for `repeats`, and has to score -1 for `dish_missing`.
type Harm =
  | unknown_parts
  | sold_out
  | dish_missing
  | overcharge
  | undercharge
  | payout
  | repeats(PartId)
  | too_few(owner: PartId, Choice)
  | too_many(owner: PartId, Choice)

// Says whether a line scores 0 if all its picks are from `low` to `high`.
fn Harm.ignores(self, low: Int, high: Int) -> Bool {
  match self {
    :repeats(id) => not (low <= id <= high)
    :too_few(owner, choice) | :too_many(owner, choice) =>
      not (low <= owner <= high) and choice.options.all(id => not (low <= id <= high))
    :unknown_parts | :sold_out | :dish_missing | :overcharge | :undercharge | :payout => false
  }
}

spec fn score(dish: Dish, harm: Harm, picks: [PartId], cents: Int) -> Int {
  match harm {
    :unknown_parts => picks.count(pick => pick >= dish.parts.size)
    :sold_out => sold_out_picks(dish, picks)
    :dish_missing => -times_picked(whole_dish, picks)
    :overcharge => cents - cents_due(dish, picks)
    :undercharge => cents_due(dish, picks) - cents
    :payout => -cents
    :repeats(id) => times_picked(id, picks)
    :too_few(owner, choice) =>
      choice.min * times_picked(owner, picks) - options_picked(choice, picks)
    :too_many(owner, choice) =>
      options_picked(choice, picks) - choice.max * times_picked(owner, picks)
  }
}

fn line_score(dish: Dish, harm: Harm, line: Offer) -> Int {
  claim result == score(dish, harm, line.picks, line.price.units)

  match harm {
    :unknown_parts => line.picks.count(pick => pick >= dish.parts.size)
    :sold_out => line.picks.count(pick => dish.parts[pick].is_sold_out)
    :dish_missing => -count_part(whole_dish, line)
    :overcharge => line.price.units - kitchen_cents(dish, line.picks)
    :undercharge => kitchen_cents(dish, line.picks) - line.price.units
    :payout => -line.price.units
    :repeats(id) => count_part(id, line)
    :too_few(owner, choice) => choice.min * count_part(owner, line) - count_options(choice, line)
    :too_many(owner, choice) => count_options(choice, line) - choice.max * count_part(owner, line)
  }
}

fn count_part(id: PartId, line: Offer) -> Int { line.picks.count(pick => pick == id) }

fn count_options(choice: Choice, line: Offer) -> Int {
  line.picks.count(pick => choice.options.has(pick))
}

fn kitchen_cents(dish: Dish, picks: [PartId]) -> Int {
  claim result == cents_due(dish, picks)

  var total = 0
  for pick in picks { total += dish.parts[pick].price.units }

  total
}

spec fn total_score(dish: Dish, harm: Harm, lines: [Offer]) -> Int {
  lines.sum(line => score(dish, harm, line.picks, line.price.units))
}

spec fn is_within(dish: Dish, harm: Harm, item: Offer, most: Int) -> Bool {
  every basket: Basket {
    if is_allowed(item, basket) {
      score(dish, harm, translated(receipt(item, basket)), cents_charged(receipt(item, basket)))
        <= most
    }
  }
}

fn stays_within(dish: Dish, harm: Harm, item: Offer, index: [Reach], most: Int) -> Bool {
  proved require cover(index, item)
  claim if result { is_within(dish, harm, item, most) }

  prove every basket: Basket { adds_up(dish, harm, receipt(item, basket)) } by {
    scores_add_up(dish, harm, receipt(item, basket))
  }

  worst_order(dish, harm, item, index) <= most
}

spec fn bounds_orders(dish: Dish, harm: Harm, offer: Offer, bound: Int) -> Bool {
  every basket: Basket {
    if is_allowed(offer, basket) { total_score(dish, harm, receipt(offer, basket)) <= bound }
  }
}

spec fn bounds_answers(dish: Dish, harm: Harm, group: Group, bound: Int) -> Bool {
  every answers: List<Basket?> {
    if is_answered(group, answers) {
      total_score(dish, harm, option_lines(group.options, answers)) <= bound
    }
  }
}

fn worst_order(dish: Dish, harm: Harm, offer: Offer, index: [Reach]) -> Int {
  proved require cover(index, offer)
  claim bounds_orders(dish, harm, offer, result)

  var worsts = List<Int>()
  for at, group in offer.groups {
    invariant worsts.size == at

    // No answer to a group scores more than that group's entry.
    invariant every i in 0..at { bounds_answers(dish, harm, offer.groups[i], worsts[i]) }

    worsts.push(worst_answer(dish, harm, group, index[at]))
  }

  prove every basket: Basket {
    if is_allowed(offer, basket) {
      total_score(dish, harm, group_lines(offer.groups, basket.groups)) <= worsts.sum()
    }
  } by {
    groups_bounded(dish, harm, offer.groups, basket.groups, worsts)
  }

  line_score(dish, harm, offer) + worsts.sum()
}

// For any cutoff, an answer scores at most the cutoff for each option chosen, plus all that options
// score above the cutoff. So the bound is safe whichever cutoff is used.
fn worst_answer(dish: Dish, harm: Harm, group: Group, reach: Reach) -> Int {
  proved require covers(reach, group)
  claim bounds_answers(dish, harm, group, result)

  if harm.ignores(reach.low, reach.high) {
    proof group_is_harmless(dish, harm, group, reach)
    return 0
  }

  var worsts = List<Int>()
  for at, option in group.options {
    // No order for an option scores more than that option's entry.
    invariant every i in 0..at { bounds_orders(dish, harm, group.options[i], worsts[i]) }

    worsts.push(worst_order(dish, harm, option, reach.below[at]))
  }

  // The bound is one answer's score, so it fits in an Int. Its two terms may not.
  cutoff = exact_cutoff(worsts, group)
  up_to_cutoff = max(i128(cutoff) * group.min, i128(cutoff) * group.max)
  bound = Int(up_to_cutoff + sum_above(worsts, cutoff))
  prove every answers: List<Basket?> {
    if is_answered(group, answers) {
      total_score(dish, harm, option_lines(group.options, answers)) <= bound
    }
  } by {
    options_bounded(dish, harm, group.options, answers, worsts, cutoff)
  }

  bound
}

// The worst answer takes the `min` highest scores, and then positive ones up to `max`. With a
// cutoff between those and the rest, the bound is just what that answer scores, so no good item is
// refused.
fn exact_cutoff(scores: [Int], group: Group) -> Int {
  positive = scores.count(each => each > 0)
  if positive > group.max { return scores.sorted()[scores.size - group.max] }
  if scores.count(each => each >= 0) < group.min { return scores.sorted()[scores.size - group.min] }
  0
}

spec fn excess(scores: [Int], cutoff: Int) -> Int { scores.sum(each => max(each - cutoff, 0)) }

fn sum_above(scores: [Int], cutoff: Int) -> i128 {
  claim result == excess(scores, cutoff)

  scores.sum(each => max(i128(each) - cutoff, 0))
}

spec fn adds_up(dish: Dish, harm: Harm, lines: [Offer]) -> Bool {
  total_score(dish, harm, lines) == score(dish, harm, translated(lines), cents_charged(lines))
}

proof fn scores_add_up(dish: Dish, harm: Harm, lines: [Offer]) {
  claim adds_up(dish, harm, lines)

  if lines.last() is some(line) {
    earlier = lines[..lines.size - 1]
    scores_add_up(dish, harm, earlier)
    two_scores_add_up(
      dish,
      harm,
      translated(earlier),
      cents_charged(earlier),
      line.picks,
      line.price.units,
    )
  }
}

proof fn two_scores_add_up(
  dish: Dish,
  harm: Harm,
  a: [PartId],
  a_cents: Int,
  b: [PartId],
  b_cents: Int,
) {
  claim score(dish, harm, a + b, a_cents + b_cents)
    == score(dish, harm, a, a_cents) + score(dish, harm, b, b_cents)
}

proof fn groups_bounded(
  dish: Dish,
  harm: Harm,
  groups: [Group],
  answers: [List<Basket?>],
  worsts: [Int],
) {
  require answers.size == groups.size, worsts.size == groups.size
  require every i in 0..groups.size { bounds_answers(dish, harm, groups[i], worsts[i]) }
  require every i in 0..groups.size { is_answered(groups[i], answers[i]) }
  claim total_score(dish, harm, group_lines(groups, answers)) <= worsts.sum()

  if groups.size > 0 {
    last = groups.size - 1
    groups_bounded(dish, harm, groups[..last], answers[..last], worsts[..last])
  }
}

proof fn options_bounded(
  dish: Dish,
  harm: Harm,
  options: [Offer],
  answers: [Basket?],
  worsts: [Int],
  cutoff: Int,
) {
  require answers.size == options.size, worsts.size == options.size
  require every i in 0..options.size { bounds_orders(dish, harm, options[i], worsts[i]) }
  require every i in 0..options.size {
    if answers[i] is some(basket) { is_allowed(options[i], basket) }
  }

  claim total_score(dish, harm, option_lines(options, answers))
    <= cutoff * answers.count(answer => answer is not none) + excess(worsts, cutoff)

  if options.size > 0 {
    last = options.size - 1
    options_bounded(dish, harm, options[..last], answers[..last], worsts[..last], cutoff)
  }
}

proof fn group_is_harmless(dish: Dish, harm: Harm, group: Group, reach: Reach) {
  require covers(reach, group), harm.ignores(reach.low, reach.high)
  claim bounds_answers(dish, harm, group, 0)

  prove every i in 0..group.options.size { bounds_orders(dish, harm, group.options[i], 0) } by {
    offer_is_harmless(dish, harm, group.options[i], reach.below[i], reach.low, reach.high)
  }

  prove every answers: List<Basket?> {
    if is_answered(group, answers) {
      total_score(dish, harm, option_lines(group.options, answers)) <= 0
    }
  } by {
    options_bounded(dish, harm, group.options, answers, group.options.map(_ => 0), 0)
  }
}

proof fn offer_is_harmless(
  dish: Dish,
  harm: Harm,
  offer: Offer,
  index: [Reach],
  low: Int,
  high: Int,
) {
  require cover(index, offer), lies_between(offer, index, low, high), harm.ignores(low, high)
  claim bounds_orders(dish, harm, offer, 0)

  prove score(dish, harm, offer.picks, offer.price.units) == 0
  prove every i in 0..offer.groups.size { bounds_answers(dish, harm, offer.groups[i], 0) } by {
    group_is_harmless(dish, harm, offer.groups[i], index[i])
  }

  prove every basket: Basket {
    if is_allowed(offer, basket) {
      total_score(dish, harm, group_lines(offer.groups, basket.groups)) <= 0
    }
  } by {
    groups_bounded(dish, harm, offer.groups, basket.groups, offer.groups.map(_ => 0))
  }
}
