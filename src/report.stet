// Tells the kitchen what became of each dish on each service, and which options are off.
// All of the report's wording is here.
import ./kitchen { Mark }
import ./layouts
import ./listings { LeftOut, Outcome }
import ./reasons { Excess, Reason, ShortPart, Splitter }
import ./service_menus { ServiceMenu }
import ./stock { Loss, Shortage }

spec fn explains(text: [u8], outcome: Outcome) -> Bool {
  :left_out(LeftOut { dish, reason }) = outcome else return true
  match reason {
    :sold_out(_) => text.contains("  {dish} is LEFT OUT: too many of its options are sold out.\n")
    :too_many_items(count, limit, _) => text.contains(
      "  {dish} is LEFT OUT: it would take {in_words(count)} items (the limit is {limit}).\n"
    )
  }
}

pub fn describe(menus: [ServiceMenu], marks: [Mark], losses: [Loss]) -> Text {
  // Each dish that's left out is named, with the reason.
  claim every menu in menus {
    every outcome in menu.outcomes { explains(result, outcome) }
  }

  // So is each option that's marked, and each that's lost with a choice that it asks.
  claim every mark in marks { result.contains("Sold out: {mark.choice}: {mark.option}\n") }
  claim every loss in losses {
    result.contains("Also off: {loss.choice}: {loss.option} {need(loss.shortage)}.\n")
  }

  var text = ""
  for menu in menus { text.add(describe_menu(menu)) }
  for mark in marks { text.add("Sold out: {mark.choice}: {mark.option}\n") }
  for loss in losses {
    text.add("Also off: {loss.choice}: {loss.option} {need(loss.shortage)}.\n")
  }

  text
}

fn describe_menu(menu: ServiceMenu) -> Text {
  claim every outcome in menu.outcomes { explains(result, outcome) }

  listed = menu.outcomes.count(outcome => outcome is :listed(_))
  dishes = menu.outcomes.size.with_noun("dish", "dishes")
  var text = "{menu.service}/{menu.key}: {listed} of {dishes} exported\n"
  for outcome in menu.outcomes { text.add(remarks(outcome)) }

  text
}

fn remarks(outcome: Outcome) -> Text {
  claim explains(result, outcome)

  match outcome {
    :listed(listing) if listing.items.size == 1 => ""
    :listed(listing) => "  {listing.dish.name()} became {listing.items.size.with_commas()} items.\n"
    :left_out(left_out) => {
      causes = causes_of(left_out.reason).map(cause => "    {cause}\n").join("")
      "  {left_out.dish} is LEFT OUT: {in_brief(left_out.reason)}.\n{causes}"
    }
  }
}

fn in_brief(reason: Reason) -> Text {
  match reason {
    :sold_out(_) => "too many of its options are sold out"
    :too_many_items(count, limit, _) =>
      "it would take {in_words(count)} items (the limit is {limit})"
  }
}

fn causes_of(reason: Reason) -> List<Text> {
  match reason {
    // Odd names can make two different shortages read the same.
    :sold_out(short) => Set.of(short.map(part => describe_short_part(part))).keys()
    :too_many_items(_, _, splitters) => splitters.map(splitter => describe_splitter(splitter))
  }
}

fn describe_short_part(part: ShortPart) -> Text { "{part.name} {need(part.shortage)}." }

fn need(shortage: Shortage) -> Text {
  "needs {shortage.min} from {shortage.choice}, which has {shortage.left} left"
}

fn describe_splitter(splitter: Splitter) -> Text {
  excesses = splitter.excesses.map(excess => describe_excess(excess)).join(", and ")
  "{splitter.choice} splits it {in_words(splitter.ways)} ways, because {excesses}."
}

fn describe_excess(excess: Excess) -> Text {
  match excess {
    :no_options_allowed => "the service has no options"
    :too_deep(chain, limit) =>
      "{chain.join(" > ")} is {chain.size} levels deep (the limit is {limit})"
    :too_long(choice, options, limit) => "{choice} has {options} options (the limit is {limit})"
  }
}

fn in_words(count: Int) -> Text {
  if count == layouts.countless { "over 9 quintillion" } else { count.with_commas() }
}
