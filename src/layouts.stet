// Ways to put a part or a choice on a service's menu.
//
// A layout stands for one or more variants, which between them allow each kitchen order exactly
// once. The variants of a whole dish are its items. A bad layout can have billions, so they're
// counted first, and only those of the chosen layout are built.
import ./kitchen { Part, PartId }
import ./offers { Group, Offer }

// A count that's too large for an Int stays at this.
pub const countless = Int.max_value()

pub type Count = Int where it >= 0

pub type Layout {
  pub readonly name: Text,
  pub readonly count: Count,
  pub readonly staggers: Int,  // How many choices it staggers, at any depth.
  shape: Frozen<Shape>,
}

type Shape =
  | part(Offer, choices: List<Layout>)
  | split(Split)
  | pick_one(PickOne)
  | sections(List<Section>)
  | staggered(runs: List<List<Layout>>)

// Has a variant for each way to share a choice's picks among its settled options and its lists.
// A listed option may have several variants only if `max` is 1, or a customer could pick it twice.
pub data Split {
  choice: Text,  // The kitchen's name for the whole choice, even in one of its sections.
  min: Size,
  max: Size,
  settled: List<Layout> = [],      // A variant either comes with one of these options, or doesn't.
  lists: List<List<Layout>> = [],  // Each is shown as a group of its options' variants.
}

// Shows another layout's variants as the options of one group. If there are too many for that, each
// page of them is a variant.
pub data PickOne { of: Layout, is_required: Bool, page_size: Int }

// Some of a choice's options, which are asked about apart from the others.
pub data Section { title: Text, layout: Layout }

// Has a variant for each combination of its choices' variants.
pub fn of_part(id: PartId, part: Part, take choices: List<Layout>) -> Layout {
  claim if choices.all(choice => choice.count <= 1) { result.count <= 1 }

  base = Offer { price: part.price, picks: [id] }
  (count, staggers) = (product(choices), staggers_in(choices))
  Layout { name: part.name, count, staggers, shape: Frozen.of(:part(base, choices)) }
}

pub fn of_split(name: Str, take split: Split) -> Layout {
  claim if split.settled.is_empty() and split.lists.size <= 1 { result.count <= 1 }

  staggers = staggers_in(split.settled) + split.lists.sum(list => staggers_in(list))
  Layout { name, count: split.count(), staggers, shape: Frozen.of(:split(split)) }
}

pub fn of_pick_one(take pick: PickOne) -> Layout {
  entries = pick.of.count
  count = if entries == countless { countless } else { entries.ceil_div(pick.page_size) }
  Layout {
    name: pick.of.name,
    count,
    staggers: pick.of.staggers,
    shape: Frozen.of(:pick_one(pick)),
  }
}

pub fn of_sections(name: Str, take sections: List<Section>) -> Layout {
  count = product(sections.map(section => section.layout))
  staggers = sections.sum(section => section.layout.staggers)
  Layout { name, count, staggers, shape: Frozen.of(:sections(sections)) }
}

// Lays out "at least one" of the runs' options, which each have to have just one variant. An order
// belongs to the variant for the first run that it picks from.
pub fn of_staggered(name: Str, take runs: List<List<Layout>>) -> Layout {
  staggers = 1 + runs.sum(run => staggers_in(run))
  Layout { name, count: runs.size, staggers, shape: Frozen.of(:staggered(runs)) }
}

// Cuts a list into the fewest pieces that fit, of about the same size.
pub fn even_pieces<T: Copy>(items: [T], max_size: Int) -> List<List<T>> {
  count = items.size.ceil_div(max_size)
  List.filled_by(count, at => copy items[at * items.size / count..(at + 1) * items.size / count])
}

fn product(layouts: [Layout]) -> Int {
  var count = 1
  for layout in layouts { count = count.saturating_mul(layout.count) }
  count
}

fn staggers_in(layouts: [Layout]) -> Int { layouts.sum(layout => layout.staggers) }

// For a part's layout, returns the layout of each of its choices, in order.
pub fn Layout.choices(self) -> [Layout] {
  :part(_, choices) = @shape else panic("only a part has choices")
  choices
}

// A choice's variant is named for what sets it apart, and has no name if nothing does.
pub fn Layout.variants(self) -> List<Offer> {
  match @shape {
    :part(base, choices) => part_variants(@name, base, choices)
    :split(split) => split.variants(@name, is_alone: @count == 1)
    :pick_one(pick) => pick.variants()
    :sections(sections) => section_variants(sections)
    :staggered(runs) => staggered_variants(@name, runs)
  }
}

fn part_variants(name: Str, base: Offer, choices: [Layout]) -> List<Offer> {
  var variants: List<Offer> = [base]
  for choice in choices {
    var answers = choice.answers(if_none: "None")
    for edit answer in answers {
      if not answer.name.is_empty() { answer.name = "{choice.name}: {answer.name}" }
    }

    variants = pair_up(variants, answers, ", ")
  }

  for edit variant in variants {
    variant.name = if variant.name.is_empty() { name } else { "{name} ({variant.name})" }
  }

  variants
}

fn section_variants(sections: [Section]) -> List<Offer> {
  var variants: List<Offer> = [Offer {}]
  for section in sections {
    variants = pair_up(variants, section.layout.answers(if_none: "no {section.title}"), " + ")
  }

  variants
}

fn staggered_variants(name: Str, runs: [List<Layout>]) -> List<Offer> {
  List.filled_by(runs.size, first => {
    var names = List<Text>(), groups = List<Group>()
    for at, run in runs[first..] {
      least = if at == 0 { 1 } else { 0 }
      offer = some_of(run, "{name} ({span(run)})", least, run.size)
      names.push(offer.name)
      groups.append(offer.groups)
    }

    Offer { name: names.join(" + "), groups }
  })
}

// Returns a choice's variants. If there are several, the one that picks nothing needs a name too.
fn Layout.answers(self, if_none: Str) -> List<Offer> {
  var answers = @variants()
  for edit answer in answers {
    if answer.name.is_empty() and @count > 1 { answer.name = if_none }
  }

  answers
}

fn PickOne.variants(self) -> List<Offer> {
  pages = even_pieces(@of.answers(if_none: "None"), @page_size)
  List.filled_by(pages.size, at => {
    // One page is enough for the customer who wants nothing.
    least = if at == 0 and not @is_required { 0 } else { 1 }
    Offer {
      name: if pages.size == 1 { "" } else { "list {at + 1} of {pages.size}" },
      groups: [Group { name: @of.name, min: least, max: 1, options: pages[at] }],
    }
  })
}

// Joins each of the first offers to each of the second.
fn pair_up(firsts: [Offer], seconds: [Offer], separator: Str) -> List<Offer> {
  firsts.flat_map(first => seconds.map(second => joined(first, second, separator)))
}

fn joined(first: Offer, second: Offer, separator: Str) -> Offer {
  between = if first.name.is_empty() or second.name.is_empty() { "" } else { separator }
  Offer {
    name: "{first.name}{between}{second.name}",
    price: first.price + second.price,
    picks: first.picks + second.picks,
    groups: first.groups + second.groups,
  }
}

// How many picks a variant takes from one source: a settled option, or after those, a list.
data Share { source: Size, picks: Size }

// The most picks that each source can give. The last list isn't a source, since its group's own min
// and max can take whatever the others leave.
fn Split.capacities(self) -> List<Int> {
  List.filled(@settled.size, 1) + @lists[..max(@lists.size - 1, 0)].map(list => Int(list.size))
}

fn Split.fewest_shared(self) -> Int { max(@min - (@lists.last()?.size else 0), 0) }

fn Split.count(self) -> Int {
  claim if @settled.is_empty() and @lists.size <= 1 { result <= 1 }

  var ways = List.filled(@max + 1, 0)  // By the number of picks from the sources so far.
  ways[0] = 1
  for source, capacity in @capacities() {
    variants = if source < @settled.size { @settled[source].count } else { 1 }
    for total in reverse 1..=@max {
      for picks in 1..=min(capacity, total) {
        ways[total] = ways[total].saturating_add(ways[total - picks].saturating_mul(variants))
      }
    }
  }

  // With no sources, the only way is to take nothing from them.
  prove if @settled.is_empty() and @lists.size <= 1 {
    ways[0] == 1 and every at in 1..ways.size { ways[at] == 0 }
  }

  var count = 0
  for each in ways[@fewest_shared()..] { count = count.saturating_add(each) }

  count
}

// Lists the ways to take from `least` to `most` picks from the sources that start at `first`.
fn sharings(capacities: [Int], first: Size, least: Int, most: Int) -> List<List<Share>> {
  var found: List<List<Share>> = if least <= 0 { [[]] } else { [] }
  if most == 0 or capacities[first..].sum() < least { return found }
  for source in first..capacities.size {
    for picks in 1..=min(capacities[source], most) {
      for rest in take sharings(capacities, source + 1, least - picks, most - picks) {
        found.push([Share { source, picks }] + rest)
      }
    }
  }

  found
}

fn Split.variants(self, name: Str, is_alone: Bool) -> List<Offer> {
  var ways = sharings(@capacities(), 0, @fewest_shared(), @max)

  // The variants that leave most to the last list go last, to keep the kitchen's order.
  if not @lists.is_empty() { ways.sort_by(shares => -shares.sum(share => share.picks)) }

  ways.flat_map(shares => {
    var variants: List<Offer> = [Offer {}]
    for share in shares {
      variants = pair_up(variants, @share_variants(name, share), " + ")
    }

    taken = shares.sum(share => share.picks)
    if @lists.last() is some(list) and taken < @max {
      var rest = @listed(name, list, max(@min - taken, 0), min(@max - taken, list.size))
      if is_alone { rest.name = "" }
      variants = pair_up(variants, [rest], " + ")
    }

    variants
  })
}

fn Split.share_variants(self, name: Str, share: Share) -> List<Offer> {
  if share.source >= @settled.size {
    return [@listed(name, @lists[share.source - @settled.size], share.picks, share.picks)]
  }

  // A settled option's groups move up a level, so their names have to say what they're for.
  option = @settled[share.source]
  var variants = option.variants()
  for edit variant in variants {
    for edit group in variant.groups {
      group.full_name = "{@choice}: {option.name} / {group.full_name else group.name}"
      group.name = "{option.name} / {group.name}"
    }
  }

  variants
}

fn Split.listed(self, name: Str, list: [Layout], least: Size, most: Size) -> Offer {
  title = if @lists.size == 1 { name } else { "{name} ({span(list)})" }
  var offer = some_of(list, title, least, most)
  if @max == 1 {
    offer.name = if least == 0 { "{span(list)} or None" } else { span(list) }
  }

  offer
}

// Shows a run of options as a group with this title, in a variant such as "1 to 3 of Bean to Corn".
fn some_of(run: [Layout], title: Str, least: Size, most: Size) -> Offer {
  options = run.flat_map(option => option.variants())
  group = Group { name: title, min: least, max: most, options }
  amount = if least == most { "{most}" } else { "{least} to {most}" }
  Offer { name: "{amount} of {span(run)}", groups: [group] }
}

// Names a run of options by its ends.
pub fn span(options: [Layout]) -> Text {
  match options {
    [only] => only.name
    [first, second] => "{first.name} or {second.name}"
    else => "{options[0].name} to {options[options.size - 1].name}"
  }
}
