// Gives each order a ticket for the cooks, or else the reason that it's refused.
import ./catalog_files { MenuKey }
import ./catalogs { Catalog }
import ./names
import ./orders_file { Line, Order }
import ./sales { Counter, Sale, is_sale }
import ./selections { can_be_ordered }

// There's a sale for each of the order's lines. Quantities can take a total past what Money holds.
pub data Ticket { menu_name: Text, sales: List<Sale>, cents: i128 }
pub type Verdict = ticket(Ticket) | refused(reason: Text)

spec fn is_ticket_for(order: Order, counters: Map<MenuKey, Counter>, ticket: Ticket) -> Bool {
  counters.get(MenuKey { service: order.service, menu: order.menu }) is some(counter)
    and ticket.menu_name == counter.catalog.name
    and are_sales(counter.catalog, order.lines, ticket.sales)
    and ticket.cents == total(order.lines, ticket.sales)
}

spec fn are_sales(catalog: Catalog, lines: [Line], sold: [Sale]) -> Bool {
  sold.size == lines.size and every at, line in lines { is_sale(catalog, line, sold[at]) }
}

spec fn total(lines: [Line], sold: [Sale]) -> Int {
  if lines.size == 0 or sold.size != lines.size { return 0 }
  last = lines.size - 1
  total(lines[..last], sold[..last]) + lines[last].quantity * sold[last].cents
}

spec fn is_on_menu(order: Order, counters: Map<MenuKey, Counter>) -> Bool {
  counters.get(MenuKey { service: order.service, menu: order.menu }) is some(counter)
    and every line in order.lines { can_be_ordered(counter.catalog, line) }
}

// A service may number each menu's orders separately.
data OrderKey { service: Text, menu: Text, ref: Text }

// One of the orders that have a verdict so far got a ticket with this key.
spec fn is_ticketed(key: OrderKey, orders: [Order], verdicts: [Verdict]) -> Bool {
  any at, verdict in verdicts {
    verdict is :ticket(_) and orders.get(at) is some(order) and key_of(order) == key
  }
}

spec fn is_repeat(order: Order, earlier: Order) -> Bool {
  order.service == earlier.service and order.menu == earlier.menu and order.ref == earlier.ref
}

fn key_of(order: Order) -> OrderKey {
  OrderKey { service: order.service, menu: order.menu, ref: order.ref }
}

pub fn judge(orders: [Order], counters: Map<MenuKey, Counter>) -> List<Verdict> {
  claim result.size == orders.size
  claim every at, order in orders {
    if result[at] is :ticket(ticket) { is_ticket_for(order, counters, ticket) }
  }

  // Nothing is cooked twice.
  claim every at, order in orders {
    every earlier in 0..at {
      if result[earlier] is :ticket(_) and is_repeat(order, orders[earlier]) {
        result[at] is :refused(_)
      }
    }
  }

  // An order that the menu allows goes without a ticket only if the cooks have one for it already.
  claim every at, order in orders {
    if is_on_menu(order, counters) {
      any done in 0..=at {
        result[done] is :ticket(_) and is_repeat(order, orders[done])
      }
    }
  }

  var verdicts = List<Verdict>(), ticketed = Set<OrderKey>()
  for done, order in orders {
    invariant verdicts.size == done
    invariant every key: OrderKey { ticketed.has(key) == is_ticketed(key, orders, verdicts) }

    key = key_of(order)
    verdict = judge_one(order, counters, has_ticket: ticketed.has(key))
    if verdict is :ticket(_) { ticketed.add(key) }
    verdicts.push(verdict)
  }

  verdicts
}

fn judge_one(order: Order, counters: Map<MenuKey, Counter>, has_ticket: Bool) -> Verdict {
  claim if result is :ticket(ticket) { not has_ticket and is_ticket_for(order, counters, ticket) }
  claim if is_on_menu(order, counters) and not has_ticket { result is :ticket(_) }

  counter =
    counters.get(order.menu_key()) else return :refused("no menu {order.service}/{order.menu}")
  if has_ticket { return :refused("already has a ticket") }

  var sold = List<Sale>(), cents: i128 = 0
  for at, line in order.lines {
    invariant are_sales(counter.catalog, order.lines[..at], sold)
    invariant cents == total(order.lines[..at], sold)

    sale = counter.sell(line) catch e { return :refused("line {at + 1}: {e.reason}") }
    cents += sale.cents * line.quantity
    sold.push(sale)
  }

  :ticket(Ticket { menu_name: counter.catalog.name, sales: sold, cents })
}

// Says whether the order got a ticket and was paid exactly.
pub fn is_settled(order: Order, verdict: Verdict) -> Bool {
  verdict is :ticket(ticket) and ticket.cents == order.paid.units
}

pub fn describe(order: Order, verdict: Verdict) -> Text {
  heading = "{order.service} {order.ref}"
  match verdict {
    :refused(reason) => "{heading}: REFUSED, {reason}"
    :ticket(ticket) => {
      var text = "{heading}: {ticket.menu_name}\n"
      for at, line in order.lines { text.add(describe_line(line, ticket.sales[at])) }

      text.add("Total {amount(ticket.cents)}")
      if not is_settled(order, verdict) { text.add(", but PAID {order.paid}") }
      text
    }
  }
}

fn describe_line(line: Line, sale: Sale) -> Text {
  var text = ""
  for label in sale.food {
    if label.level == 0 {
      text.add("{line.quantity} x {label.name}\n")
    } else {
      text.add("{"  ".repeat(label.level)}{label.choice}: {label.name}\n")
    }
  }

  note = names.on_one_line(line.note)
  if not note.is_blank() { text.add("  NOTE: {note}\n") }
  text
}

fn amount(cents: i128) -> Text {
  sign = if cents < 0 { "-" } else { "" }
  "{sign}{cents.abs() / 100}.{Int(cents.abs() % 100).zero_pad(2)}"
}
