import ./helpers { mistake_in }

const soup_toml = """
  [[orders]]
  service = "flat"
  ref = "A17"
  menu = "burgers"
  paid = 10.60
  lines = [\{ item = "Soup", options = ["Bread: Rye"], quantity = 2, note = "Hot" }]
  """

// Returns what's wrong with the order after one edit.
fn mistake_after(original: Str, edited: Str) -> Text {
  mistake_in(soup_toml.replace(original, edited), parse)
}

test "an order is read as it's written" {
  line = Line { item: "Soup", options: ["Bread: Rye"], quantity: 2, note: "Hot" }
  expect parse(soup_toml)
    == [Order { service: "flat", ref: "A17", menu: "burgers", paid: 10.60, lines: [line] }]
}

test "a line needs only its item" {
  source = soup_toml.replace(`, options = ["Bread: Rye"], quantity = 2, note = "Hot"`, "")
  expect parse(source)[0].lines == [Line { item: "Soup", options: [], quantity: 1, note: "" }]
  expect mistake_after(`item = "Soup", `, "") == "orders[0].lines[0].item: is needed"
}

test "a file may have no orders" { expect parse(each("", "orders = []")).is_empty() }

test "an order needs all five keys and a line" {
  key = each("service", "ref", "menu", "paid", "lines")
  expect mistake_after("{key} = ", "# ") == "orders[0].{key}: is needed"
  expect mistake_after("lines = ", "lines = [] # ") == "orders[0].lines: needs at least one line"
}

test "a misspelled key is refused" {
  expect mistake_after("quantity", "quantty")
    == "orders[0].lines[0].quantty: isn't allowed here. Did you mean quantity?"
  expect mistake_after("[[orders]]", "[[order]]")
    == "order: isn't allowed here. Did you mean orders?"
}

test "paid is whole cents, and can't be negative" {
  expect mistake_after("10.60", each("0", "-0.0")) == "no mistake"
  expect mistake_after("10.60", "-0.01") == "orders[0].paid: can't be negative"
  expect mistake_after("10.60", "10.605").starts_with("orders[0].paid: ")
}

test "a quantity is a whole number from 1 to 999" {
  expect mistake_after("= 2", each("= 1", "= 999")) == "no mistake"
  expect mistake_after("= 2", each("= 0", "= 1000", "= -1"))
    == "orders[0].lines[0].quantity: has to be from 1 to 999"
  expect mistake_after("= 2", each("= 1.5", "= 2.0", "= true", `= "2"`))
    .starts_with("orders[0].lines[0].quantity: ")
}

test "all text but a note follows the rule for names" {
  text = each("flat", "A17", "burgers", "Soup", "Bread: Rye")
  expect mistake_after(text, " ").ends_with(": can't be blank")
  expect mistake_after(text, `a\nb`).ends_with(": has to be one line, with no control characters")
  expect mistake_after("Hot", each("", `a\nb\u0000\uffff`)) == "no mistake"
}
