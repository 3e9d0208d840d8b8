// The planner's answer for a part or a choice, at each depth that it might be given.
import ./layouts { Layout }

// The best layout for each number of levels of groups, from none until more wouldn't help. No
// rung has more variants than the one before it.
pub data Ladder { rungs: List<Layout> } where rungs.size > 0

pub fn Ladder.at(self, depth: Int) -> read Layout { @rungs[min(depth, @rungs.size - 1)] }

pub fn height(ladders: [Ladder]) -> Int {
  claim every ladder in ladders { ladder.rungs.size <= result }

  ladders.map(ladder => ladder.rungs.size).max() else 1
}

// At this depth, the part or the choice adds no items.
pub spec fn is_unsplit(ladder: Ladder, depth: Int) -> Bool {
  depth >= 0 and ladder.rungs[min(depth, ladder.rungs.size - 1)].count <= 1
}

// A better layout has fewer variants, or as many and staggers more.
pub fn is_better(layout: Layout, than: Layout) -> Bool {
  layout.count < than.count or (layout.count == than.count and layout.staggers > than.staggers)
}

pub fn better(take preferred: Layout, take other: Layout?) -> Layout {
  if other is some(layout) and is_better(layout, than: preferred) { layout } else { preferred }
}
