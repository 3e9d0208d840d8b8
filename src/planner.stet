// Decides how each choice of a dish is shown on a service.
//
// A dish's choices multiply its items independently, so each takes the layout with the fewest
// variants. Of equals it takes the first, which is the one closest to the kitchen's own menu.
import ./kitchen { Dish, PartId, whole_dish }
import ./layouts { Layout, Split, even_pieces }
import ./services { Limits }

// The layout keeps to the limits on nesting and options, but may have too many items.
pub fn plan(dish: Dish, limits: Limits) -> Layout {
  Planner { max_options: limits.max_options }.plan(dish, limits.max_depth)
}

data Planner { max_options: Int }

// The best layout for each number of levels of groups, from none until more wouldn't help.
data Ladder { rungs: List<Layout> }

fn Ladder.at(self, depth: Int) -> read Layout { @rungs[min(depth, @rungs.size - 1)] }

fn height(ladders: [Ladder]) -> Int { ladders.map(ladder => ladder.rungs.size).max() else 1 }

// A choice whose options have been planned.
data Question { name: Text, min: Size, max: Size, options: List<Ladder> }

fn Planner.plan(self, dish: Dish, max_depth: Int) -> Layout {
  @plan_part(dish, whole_dish, max_depth).at(max_depth)
}

fn Planner.plan_part(self, dish: Dish, id: PartId, max_depth: Int) -> Ladder {
  part = dish.parts[id]
  choices = part.choices.map(choice => {
    options = choice.options.map(option => @plan_part(dish, option, max_depth))
    question = Question { name: choice.name, min: choice.min, max: choice.max, options }
    @plan_question(question, max_depth)
  })

  rungs = List.filled_by(height(choices), depth => {
    layouts.of_part(id, part, choices.map(choice => copy choice.at(depth)))
  })

  Ladder { rungs }
}

fn Planner.plan_question(self, question: Question, max_depth: Int) -> Ladder {
  var rungs: List<Layout> = [question.settled(0)]
  for depth in 1..=max_depth {
    candidates = @candidates(question, depth)
    best = candidates.min_by(layout => layout.count) else panic("any choice can be settled")
    if depth > height(question.options) and best.count >= rungs[depth - 1].count { break }
    rungs.push(best)
  }

  Ladder { rungs }
}

fn Planner.candidates(self, question: Question, depth: Int) -> List<Layout> {
  listed = @listed(question, depth)
  if listed.count == 1 { return [listed] }
  [question.settled(depth), listed]
}

// Makes a variant for each answer, so the choice needs no group, and frees a level for those below.
fn Question.settled(self, depth: Int) -> Layout {
  settled = @options.map(option => copy option.at(depth))
  layouts.of_split(@name, Split { min: @min, max: @max, settled })
}

// Shows the options that fit in a group, and settles the others. If they all fit in one group, this
// is the choice just as the kitchen wrote it.
fn Planner.listed(self, question: Question, depth: Int) -> Layout {
  settled = question.too_deep(depth).map(option => copy option.at(depth))
  lists = @lists(question, depth)
  layouts.of_split(question.name, Split { min: question.min, max: question.max, settled, lists })
}

fn Planner.lists(self, question: Question, depth: Int) -> List<List<Layout>> {
  options = question.options.map(option => copy option.at(depth - 1))
  even_pieces(options.filter(option => option.count == 1), @max_options)
}

// The options that would need several entries in a group.
fn Question.too_deep(self, depth: Int) -> List<Ladder> {
  @options.filter(option => option.at(depth - 1).count > 1)
}
