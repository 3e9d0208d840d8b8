// A choice that can be staggered is, unless that takes more items.
//
// A choice can count its own variants, but only the choices above it can tell how many items those
// take. More variants take no more items if a group above has room for them, and fewer can take
// more, if their option then comes to fill a list. So a list that can be staggered is planned under
// each of three policies, as is every choice above it, and `weigh` decides among the results.
import ./kitchen { Choice }
import ./ladders { Ladder, better, height, is_unsplit }
import ./layouts { Layout }

// Says whether the choice is "at least one" of a long list, with a max that lets all be picked.
pub fn can_stagger(choice: Choice, max_options: Int) -> Bool {
  choice.min == 1 and choice.max == choice.options.size and choice.max > max_options
}

// What the planner does about staggering a list.
pub type Policy =
  | ruled_out
  | allowed      // It's one layout among the others.
  | insisted_on  // It's also the only one that may go under headings.

// What a part or a choice hands to the choice above it. A whole dish just takes the best.
pub data Plans { best: Ladder, alternatives: Alternatives }

// The baseline has as many variants as if nothing were staggered. The most staggered ladder is the
// one that was planned with staggering insisted on, and may have more variants than the best.
pub type Alternatives = nothing_to_stagger | weighed(baseline: Ladder, most_staggered: Ladder)

pub fn has_nothing_to_stagger(below: [Plans]) -> Bool {
  below.all(plans => plans.alternatives is :nothing_to_stagger)
}

// Returns the ladder to build on, for a choice above that's planned under this policy.
pub fn Plans.under(self, policy: Policy) -> read Ladder {
  claim if policy is :allowed { result == @best }

  :weighed(baseline, most_staggered) = @alternatives else return @best
  match policy {
    :ruled_out => baseline
    :allowed => @best
    :insisted_on => most_staggered
  }
}

// Takes a choice's ladder under each policy. The first two settle how many variants it has, and
// the layout is then the most staggered of those with that many.
pub fn weigh(ruled_out: Ladder, allowed: Ladder, take insisted_on: Ladder) -> Plans {
  claim every depth: Size {
    if is_unsplit(allowed, depth) { is_unsplit(result.best, depth) }
  }

  best = List.filled_by(height([ruled_out, allowed, insisted_on]), depth => {
    fewest = better(ruled_out.at(depth), allowed.at(depth))
    stagger_at_no_cost(fewest, insisted_on.at(depth))
  })

  baseline = List.filled_by(ruled_out.rungs.size, depth => {
    stagger_at_no_cost(ruled_out.at(depth), best[depth])
  })

  Plans {
    best: Ladder { rungs: best },
    alternatives: :weighed(Ladder { rungs: baseline }, insisted_on),
  }
}

// Swaps the layout for a rival that staggers more in just as many variants, which can't change the
// number of items. `better` would also swap it for one with fewer, and that could take more items.
fn stagger_at_no_cost(layout: Layout, rival: Layout) -> Layout {
  if rival.count == layout.count { better(layout, rival) } else { layout }
}
