import ./documents
import ./helpers { fit_lunch }
import ./kitchen { Money }
import ./model { meal }
import ./services { Limits }

// The meal is on the lunch menu of the services a and "a b".
fn counters(price: Money) -> Map<MenuKey, Counter> {
  var dish = meal()
  model.change_part(edit dish, 0, part => part.price = price)
  limits = Limits { max_depth: 3, max_options: 9, max_items_per_dish: 1 }
  counter = Counter(documents.write(fit_lunch([dish], limits, service: "a")).catalog)
  Map.of(["a", "a b"], service => (MenuKey { service, menu: "lunch" }, counter))
}

fn salad() -> Line { Line { item: "Meal", options: ["Side: Salad"] } }

fn order_of(take lines: orders_file.Lines) -> Order {
  Order { service: "a", ref: "1", menu: "lunch", paid: 9.20, lines }
}

fn described(orders: [Order], price: Money = 9) -> List<Text> {
  verdicts = judge(orders, counters(price))
  List.filled_by(orders.size, at => describe(orders[at], verdicts[at]))
}

const salad_ticket = "a 1: Lunch\n1 x Meal\n  Side: Salad\nTotal 9.20"

test "a ticket has each line in turn, and the total of their quantities" {
  fries = Line { item: "Meal", options: ["Side: Fries > Size: Large", "Side: Fries"], quantity: 2 }
  expected = """
    a 1: Lunch
    1 x Meal
      Side: Salad
    2 x Meal
      Side: Fries
        Size: Large
      NOTE: No salt
    1 x Meal
      Side: Salad
    Total 37.40, but PAID 9.20
    """
  expect described([order_of([salad(), Line { ..fries, note: "No salt" }, salad()])]) == [expected]
}

test "a note stays on its line, and a blank one prints nothing" {
  expect described([order_of([Line { ..salad(), note: " a\r\nb\u{2028}" }])])
    == [salad_ticket.replace("Total", "  NOTE:  a  b \nTotal")]
  blank = each("", " \t", "\u{0}\u{1b}", "\u{a0}\u{ffff}")
  expect described([order_of([Line { ..salad(), note: blank }])]) == [salad_ticket]
}

test "only a ticket uses up a ref, and only on its own service" {
  order = order_of([salad()])
  wrong = order_of([salad(), Line { item: "Toast" }])
  other = Order { ..order, service: "a b" }
  expect described([wrong, order, wrong, Order { ..order, menu: "tea" }, other]) == [
    `a 1: REFUSED, line 2: unknown "Toast"`,
    salad_ticket,
    "a 1: REFUSED, already has a ticket",
    "a 1: REFUSED, no menu a/tea",
    salad_ticket.replace("a 1", "a b 1"),
  ]
}

test "a total that's too large for Money is still exact" {
  line = Line { ..salad(), quantity: 999 }
  expect described([order_of([line, line])], price: 90_000_000_000_000_000.01)[0]
    .ends_with("Total 179820000000000000419.58, but PAID 9.20")
}

test "a total is written as any other price is" (cents: Int) {
  expect amount(cents) == "{Money.units(cents)}"
}
