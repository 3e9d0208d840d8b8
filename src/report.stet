// Tells the kitchen what became of each dish on each service, and which options are off.
import ./kitchen { Mark }
import ./listings { Outcome }
import ./service_menus { ServiceMenu }
import ./stock { Loss }

spec fn explains(text: [u8], outcome: Outcome) -> Bool {
  if outcome is :left_out(left_out) {
    text.contains("  {left_out.dish} is LEFT OUT: {left_out.reason}.\n")
  }
}

pub fn describe(menus: [ServiceMenu], marks: [Mark], losses: [Loss]) -> Text {
  // Each dish that's left out is named, with the reason.
  claim every menu in menus {
    every outcome in menu.outcomes { explains(result, outcome) }
  }

  // So is each option that's marked, and each that's lost with a choice that it asks.
  claim every mark in marks { result.contains("Sold out: {mark.choice}: {mark.option}\n") }
  claim every loss in losses {
    result.contains("Also off: {loss.choice}: {loss.option} {loss.shortage}.\n")
  }

  var text = ""
  for menu in menus { text.add(describe_menu(menu)) }
  for mark in marks { text.add("Sold out: {mark.choice}: {mark.option}\n") }
  for loss in losses {
    text.add("Also off: {loss.choice}: {loss.option} {loss.shortage}.\n")
  }

  text
}

fn describe_menu(menu: ServiceMenu) -> Text {
  claim every outcome in menu.outcomes { explains(result, outcome) }

  listed = menu.outcomes.count(outcome => outcome is :listed(_))
  dishes = menu.outcomes.size.with_noun("dish", "dishes")
  var text = "{menu.service}/{menu.key}: {listed} of {dishes} exported\n"
  for outcome in menu.outcomes { text.add(remarks(outcome)) }

  text
}

fn remarks(outcome: Outcome) -> Text {
  claim explains(result, outcome)

  match outcome {
    :listed(listing) if listing.items.size == 1 => ""
    :listed(listing) => "  {listing.dish.name()} became {listing.items.size.with_commas()} items.\n"
    :left_out(left_out) => {
      causes = left_out.causes.map(cause => "    {cause}\n").join("")
      "  {left_out.dish} is LEFT OUT: {left_out.reason}.\n{causes}"
    }
  }
}
