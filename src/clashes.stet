// Renames the things that a customer would otherwise see side by side under one name.
import ./offers { Group, Offer, has_clear_names }

// The items keep their own names, which can only be settled for a whole menu.
pub fn resolve_below(edit items: [Offer]) {
  claim every item in items { has_clear_names(item) }

  for edit item in items { resolve(edit item) }
}

fn resolve(edit offer: Offer) {
  claim has_clear_names(offer)
  claim offer.name == old offer.name

  use_full_names(edit offer.groups)
  names = numbered(offer.groups.map(group => group.name))
  for at, name in names {
    invariant every done in 0..at { offer.groups[done].name == names[done] }
    invariant every group in offer.groups[..at] {
      group.options.all_distinct(option => option.name)
        and every option in group.options { has_clear_names(option) }
    }

    offer.groups[at].name = name
    resolve_options(edit offer.groups[at].options)
  }
}

// Has each group that shares its name give the choice before every option in that name.
fn use_full_names(edit groups: [Group]) {
  var counts = Map<Text, Int>()
  for group in groups { counts.increment(group.name) }

  for edit group in groups {
    if counts.get(group.name) != 1 and group.full_name is some(full_name) {
      group.clashing_name = replace(edit group.name, full_name)
    }
  }
}

fn resolve_options(edit options: [Offer]) {
  claim options.all_distinct(option => option.name)
  claim every option in options { has_clear_names(option) }

  names = numbered(options.map(option => option.name))
  for at, name in names {
    options[at].name = name
    resolve(edit options[at])
  }
}

// The first to have a name keeps it. Each later one gets the lowest number, from 2, that gives a
// name which none of the others has.
pub fn numbered(names: [Text]) -> List<Text> {
  claim result.size == names.size
  claim result.all_distinct(name => name)
  claim every at in 0..names.size { result[at] == names[at] or names[..at].has(names[at]) }

  // Each name's search resumes from its last number, since thousands of items may share one.
  var taken = Set.of(names), last_numbers = Map<Text, Int>(), given = List<Text>()
  for at, name in names {
    invariant given.size == at, given.all_distinct(each => each)
    invariant every done in 0..at { given[done] == names[done] or names[..done].has(names[done]) }
    invariant every each in names { taken.has(each) }

    // A numbered name is never one of the originals, so it can't clash with one that comes later.
    invariant every each in given {
      taken.has(each) and (last_numbers.has(each) or not names.has(each))
    }

    invariant every each, _ in last_numbers { names[..at].has(each) }

    var new_name = copy name, number = 1
    if last_numbers.get(name) is some(last) {
      number = last
      while taken.has(new_name) {
        number += 1
        new_name = "{name} #{number}"
      }

      taken.add(new_name)
    }

    last_numbers[name] = number
    given.push(new_name)
  }

  given
}
