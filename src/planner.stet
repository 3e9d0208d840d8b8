// Decides how each choice of a dish is shown on a service.
//
// A dish's choices multiply its items independently, so each takes the layout with the fewest
// variants. Of equals it takes the one that staggers most, and then the first, which is the one
// closest to the kitchen's own menu. The module staggering has the rule for when to stagger.
import ./kitchen { Choice, Dish, Part, PartId, whole_dish }
import ./ladders { Ladder, better, height, is_better, is_unsplit }
import ./layouts { Layout, PickOne, Section, Split, even_pieces }
import ./services { Depth, Limits }
import ./staggering { Plans, Policy, can_stagger, has_nothing_to_stagger }
import ./stock

// Says whether the service would accept the part's choices just as the kitchen wrote them, but
// without the options that can't be ordered.
pub spec fn fits_as_written(dish: Dish, id: Int, max_depth: Int, max_options: Int) -> Bool {
  decreases (max(max_depth, 0), 1)

  dish.parts.get(id) is some(part) and every choice in part.choices {
    stock.with_orders(dish, choice).is_empty()
      or options_fit(dish, stock.with_orders(dish, choice), max_depth, max_options)
  }
}

spec fn options_fit(dish: Dish, options: [PartId], max_depth: Int, max_options: Int) -> Bool {
  decreases (max(max_depth, 0), 0)

  max_depth >= 1
    and options.size <= max_options
    and every id in options { fits_as_written(dish, id, max_depth - 1, max_options) }
}

// The layout keeps to the limits on nesting and options, but may have too many items. The dish has
// to be one that can be ordered, and just what's left of it is laid out.
pub fn plan(dish: Dish, limits: Limits) -> Layout {
  claim if fits_as_written(dish, whole_dish, limits.max_depth, limits.max_options) {
    result.count <= 1
  }

  // A name such as "Meal (Side: list 1 of 2)" tells a customer little, so pages are a last resort.
  planner = Planner { max_options: limits.max_options, may_page: false }
  unpaged = planner.plan(dish, limits.max_depth)
  if unpaged.count <= limits.max_items_per_dish { return unpaged }
  Planner { ..planner, may_page: true }.plan(dish, limits.max_depth)
}

data Planner { max_options: Int, may_page: Bool }

// A choice whose options have been planned. A section of one has a `name` of its own.
data Question {
  name: Text,
  choice: Text,
  min: Size,
  max: Size,
  options: List<Ladder>,
  staggering: Policy = :ruled_out,
}

spec fn fits_one_group(options: [Ladder], depth: Int, max_options: Int) -> Bool {
  depth >= 1
    and options.size <= max_options
    and every option in options { is_unsplit(option, depth - 1) }
}

fn Planner.plan(self, dish: Dish, max_depth: Int) -> Layout {
  @plan_part(dish, whole_dish, max_depth).best.at(max_depth)
}

fn Planner.plan_part(self, dish: Dish, id: PartId, max_depth: Int) -> Plans {
  claim every depth in 0..=max_depth {
    if fits_as_written(dish, id, depth, @max_options) { is_unsplit(result.best, depth) }
  }

  part = dish.parts[id]
  asked = stock.choices_left(dish, id)
  choices = asked.map(choice => @plan_choice(dish, choice, max_depth))
  best_choices = choices.map(choice => copy choice.best)

  // What's claimed of each choice's best ladder holds of its copy.
  prove every at, choice in asked {
    every depth in 0..=max_depth {
      if options_fit(dish, choice.options, depth, @max_options) {
        is_unsplit(best_choices[at], depth)
      }
    }
  }

  best = part_ladder(id, part, best_choices)
  if has_nothing_to_stagger(choices) { return Plans { best, alternatives: :nothing_to_stagger } }

  baseline = part_ladder(id, part, choices.map(choice => copy choice.under(:ruled_out)))
  most_staggered = part_ladder(id, part, choices.map(choice => copy choice.under(:insisted_on)))
  Plans { best, alternatives: :weighed(baseline, most_staggered) }
}

fn part_ladder(id: PartId, part: Part, choices: [Ladder]) -> Ladder {
  claim every depth: Depth {
    if every choice in choices { is_unsplit(choice, depth) } { is_unsplit(result, depth) }
  }

  rungs = List.filled_by(height(choices), depth => {
    layouts.of_part(id, part, choices.map(choice => copy choice.at(depth)))
  })

  Ladder { rungs }
}

fn Planner.plan_choice(self, dish: Dish, choice: Choice, max_depth: Int) -> Plans {
  claim every depth in 0..=max_depth {
    if options_fit(dish, choice.options, depth, @max_options) { is_unsplit(result.best, depth) }
  }

  options = choice.options.map(option => @plan_part(dish, option, max_depth))
  allowed = @plan_question(@question(choice, options, :allowed), max_depth)
  if not can_stagger(choice, @max_options) and has_nothing_to_stagger(options) {
    return Plans { best: allowed, alternatives: :nothing_to_stagger }
  }

  ruled_out = @plan_question(@question(choice, options, :ruled_out), max_depth)
  insisted_on = @plan_question(@question(choice, options, :insisted_on), max_depth)
  staggering.weigh(ruled_out, allowed, insisted_on)
}

// The policy holds for the choice itself, and for every list below it.
fn Planner.question(self, choice: Choice, options: [Plans], policy: Policy) -> Question {
  Question {
    name: choice.name,
    choice: choice.name,
    min: choice.min,
    max: choice.max,
    options: options.map(option => copy option.under(policy)),
    staggering: if can_stagger(choice, @max_options) { policy } else { :ruled_out },
  }
}

fn Planner.plan_question(self, question: Question, max_depth: Int) -> Ladder {
  claim every depth in 0..=max_depth {
    if fits_one_group(question.options, depth, @max_options) { is_unsplit(result, depth) }
  }

  var rungs: List<Layout> = [question.settled(0)]
  for depth in 1..=max_depth {
    var best = @asked_directly(question, depth)
    if best.count > 1 and depth >= 2 { best = better(best, @under_headings(question, depth)) }

    if depth > height(question.options) and not is_better(best, than: rungs[depth - 1]) { break }

    // A level can go unused. Using it may add items, if an option moves into a list that's full.
    rungs.push(better(best, rungs[depth - 1]))
  }

  Ladder { rungs }
}

fn Planner.asked_directly(self, question: Question, depth: Int) -> Layout {
  claim if fits_one_group(question.options, depth, @max_options) { result.count <= 1 }

  listed = @listed(question, depth)
  if listed.count == 1 { return listed }

  var best = better(question.settled(depth), listed)
  if question.max == 1 {
    best = better(best, @combined(question, depth))
  } else if question.min == 0 and question.max == question.options.size {
    best = better(best, @divided(question, depth))
  }

  best = better(best, @spelled_out(question, depth))
  better(best, @staggered(question, depth))
}

// Makes a variant for each answer, so the choice needs no group, and frees a level for those below.
fn Question.settled(self, depth: Int) -> Layout {
  settled = @options.map(option => copy option.at(depth))
  layouts.of_split(@name, Split { choice: @choice, min: @min, max: @max, settled })
}

// Shows in groups the options that need just one entry, and settles the others. If they all fit in
// one group, this is the choice as the kitchen wrote it.
fn Planner.listed(self, question: Question, depth: Int) -> Layout {
  claim if fits_one_group(question.options, depth, @max_options) { result.count <= 1 }

  question.split(depth, 1, shown => even_pieces(shown, @max_options))
}

// Gives an option an entry for each of its variants, as in "Fries (Size: Large)".
fn Planner.combined(self, question: Question, depth: Int) -> Layout {
  require question.max == 1

  question.split(depth, @max_options, shown => pack(shown, @max_options))
}

// Lists the options that need at most `max_entries`, and settles the others.
fn Question.split(
  self,
  depth: Int,
  max_entries: Int,
  arrange: fn([Layout]) -> List<List<Layout>>,
) -> Layout {
  var shown = List<Layout>(), settled = List<Layout>()
  for option in @options {
    below = option.at(depth - 1)
    if below.count <= max_entries {
      shown.push(copy below)
    } else {
      settled.push(copy option.at(depth))
    }
  }

  lists = arrange(shown)
  layouts.of_split(@name, Split { choice: @choice, min: @min, max: @max, settled, lists })
}

// Fills lists in order, keeping each option's variants together.
fn pack(options: [Layout], max_entries: Int) -> List<List<Layout>> {
  var lists = List<List<Layout>>(), room = 0
  for option in options {
    if option.count > room {
      lists.push([])
      room = max_entries
    }

    lists[lists.size - 1].push(option)
    room -= option.count
  }

  lists
}

// If any number of options may be picked, they don't limit each other, so they can be asked about
// in separate groups.
fn Planner.divided(self, question: Question, depth: Int) -> Layout {
  simple = question.options.filter(option => option.at(depth - 1).count == 1)
  deep = question.options.filter(option => option.at(depth - 1).count > 1)
  pieces = even_pieces(simple, @max_options) + even_pieces(deep, 1)
  sections = pieces.map(options => {
    title = layouts.span(options.map(option => copy option.at(0)))
    name = "{question.name} ({title})"
    piece = Question { name, choice: question.choice, min: 0, max: options.size, options }
    Section { title, layout: @plan_question(piece, depth).at(depth) }
  })

  layouts.of_sections(question.name, sections)
}

// For "at least one" of a long list, makes a variant for each run of it. That requires one or more
// from its own run, and offers any from the later runs.
fn Planner.staggered(self, question: Question, depth: Int) -> Layout? {
  if question.staggering is :ruled_out { return none }
  shown = question.options.map(option => copy option.at(depth - 1))
  if shown.any(option => option.count > 1) { return none }
  layouts.of_staggered(question.name, even_pieces(shown, @max_options))
}

// Gives each whole answer an entry, as in "Egg (Style: Fried) + Ham".
fn Planner.spelled_out(self, question: Question, depth: Int) -> Layout? {
  answers = Question { ..question, min: max(question.min, 1) }.settled(depth - 1)
  @pick_one(answers, is_required: question.min > 0)
}

// A spare level can ask first which part of the choice the customer wants.
fn Planner.under_headings(self, question: Question, depth: Int) -> Layout? {
  // Headings can bring any layout down to one variant. An unstaggered one would then beat staggered
  // runs that don't fit under headings here, though a group above might have had room for them.
  parts = if question.staggering is :insisted_on {
    try @staggered(question, depth - 1)
  } else {
    @asked_directly(question, depth - 1)
  }

  @pick_one(parts, is_required: true)
}

fn Planner.pick_one(self, take of: Layout, is_required: Bool) -> Layout? {
  if of.count > @max_options and not @may_page { return none }
  layouts.of_pick_one(PickOne { of, is_required, page_size: @max_options })
}
