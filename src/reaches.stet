// An index of the parts that each of an item's groups can pick, so the audit can skip the others.
//
// A dish's parts are numbered depth first, so those below one group lie close together.
import ./offers { Group, Offer }

// Every pick in one group, at any depth, is from `low` to `high`. For each of the group's options,
// `below` has the reach of each of that option's groups.
pub data Reach { low: Int, high: Int, below: List<List<Reach>> }

pub spec fn cover(reaches: [Reach], offer: Offer) -> Bool {
  reaches.size == offer.groups.size
    and every i in 0..offer.groups.size { covers(reaches[i], offer.groups[i]) }
}

pub spec fn covers(reach: Reach, group: Group) -> Bool {
  reach.below.size == group.options.size and every i in 0..group.options.size {
    cover(reach.below[i], group.options[i])
      and lies_between(group.options[i], reach.below[i], reach.low, reach.high)
  }
}

pub spec fn lies_between(offer: Offer, reaches: [Reach], low: Int, high: Int) -> Bool {
  every pick in offer.picks { low <= pick <= high }
    and every reach in reaches { low <= reach.low and reach.high <= high }
}

pub fn of_groups(offer: Offer) -> List<Reach> {
  claim cover(result, offer)

  offer.groups.map(group => of_group(group))
}

fn of_group(group: Group) -> Reach {
  claim covers(result, group)

  below = group.options.map(option => of_groups(option))
  var low = Int.max_value(), high = Int.min_value()
  for at, option in group.options {
    invariant every i in 0..at { lies_between(group.options[i], below[i], low, high) }

    if option.picks.min() is some(pick) { low = min(low, pick) }
    if option.picks.max() is some(pick) { high = max(high, pick) }
    if below[at].min_by(inner => inner.low) is some(inner) { low = min(low, inner.low) }
    if below[at].max_by(inner => inner.high) is some(inner) { high = max(high, inner.high) }
  }

  Reach { low, high, below }
}
