// Gives each order a ticket for the cooks, or else the reason that it's refused.
import ./catalog_files { MenuKey }
import ./names
import ./orders_file { Line, Order }
import ./sales { Counter, Refusal, Sale }

// There's a sale for each of the order's lines. Quantities can take a total past what Money holds.
pub data Ticket { menu_name: Text, sales: List<Sale>, cents: i128 }
pub type Verdict = ticket(Ticket) | refused(reason: Text)

pub fn judge(orders: [Order], counters: Map<MenuKey, Counter>) -> List<Verdict> {
  var verdicts = List<Verdict>(), ticketed = Set<(Text, Text)>()
  for order in orders {
    key: (Text, Text) = (order.service, order.ref)
    verdict = judge_one(order, counters, has_ticket: ticketed.has(key))
    if verdict is :ticket(_) { ticketed.add(key) }
    verdicts.push(verdict)
  }

  verdicts
}

fn judge_one(order: Order, counters: Map<MenuKey, Counter>, has_ticket: Bool) -> Verdict {
  counter =
    counters.get(order.menu_key()) else return :refused("no menu {order.service}/{order.menu}")
  if has_ticket { return :refused("already has a ticket") }

  var sold = List<Sale>(), cents: i128 = 0
  for at, line in order.lines {
    sale = counter.sell(line) catch e { return :refused("line {at + 1}: {e.reason}") }
    cents += sale.cents * line.quantity
    sold.push(sale)
  }

  :ticket(Ticket { menu_name: counter.catalog.name, sales: sold, cents })
}

// Says whether the order got a ticket and was paid exactly.
pub fn is_settled(order: Order, verdict: Verdict) -> Bool {
  verdict is :ticket(ticket) and ticket.cents == order.paid.units
}

pub fn describe(order: Order, verdict: Verdict) -> Text {
  heading = "{order.service} {order.ref}"
  match verdict {
    :refused(reason) => "{heading}: REFUSED, {reason}"
    :ticket(ticket) => {
      var text = "{heading}: {ticket.menu_name}\n"
      for at, line in order.lines { text.add(describe_line(line, ticket.sales[at])) }

      text.add("Total {amount(ticket.cents)}")
      if not is_settled(order, verdict) { text.add(", but PAID {order.paid}") }
      text
    }
  }
}

fn describe_line(line: Line, sale: Sale) -> Text {
  var text = ""
  for label in sale.food {
    if label.level == 0 {
      text.add("{line.quantity} x {label.name}\n")
    } else {
      text.add("{"  ".repeat(label.level)}{label.choice}: {label.name}\n")
    }
  }

  note = names.on_one_line(line.note)
  if not note.is_blank() { text.add("  NOTE: {note}\n") }
  text
}

fn amount(cents: i128) -> Text {
  sign = if cents < 0 { "-" } else { "" }
  "{sign}{cents.abs() / 100}.{Int(cents.abs() % 100).zero_pad(2)}"
}
