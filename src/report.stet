// Tells the kitchen what became of each dish on each service.
import ./listings { Outcome, ServiceMenu }

pub fn describe(menus: [ServiceMenu]) -> Text {
  var text = ""
  for menu in menus {
    listed = menu.outcomes.count(outcome => outcome is :listed(_))
    dishes = menu.outcomes.size.with_noun("dish", "dishes")
    text.add("{menu.service}/{menu.key}: {listed} of {dishes} exported\n")
    for outcome in menu.outcomes { text.add(remarks(outcome)) }
  }

  text
}

fn remarks(outcome: Outcome) -> Text {
  match outcome {
    :listed(listing) if listing.items.size == 1 => ""
    :listed(listing) => "  {listing.dish.name()} became {listing.items.size.with_commas()} items.\n"
    :left_out(left_out) => {
      causes = left_out.causes.map(cause => "    {cause}\n").join("")
      "  {left_out.dish} is LEFT OUT: {left_out.reason}.\n{causes}"
    }
  }
}
