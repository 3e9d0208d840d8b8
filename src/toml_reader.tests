import ./helpers { mistake_in }

type Amount = Decimal(2)
data Sample is Json { amount: Amount }

fn parse(source: Str) -> Sample { decode<Sample>(source) }

fn cents(amount: Str) -> Int { parse("amount = {amount}").amount.units }

test "amounts are exact, however TOML spells them" {
  expect cents("0.29") == 29
  expect cents("7") == 700
  expect cents("+1_000.5") == 100_050
  expect cents("-0.50") == -50
  expect cents("15e-1") == 150
  expect cents("90071992547409.93") == 9_007_199_254_740_993  // No float holds this.
}

test "an amount that isn't whole cents is refused" {
  expect cents(each("0.295", "1e400", "nan", "-inf", "true", "2027-01-08")) fails Mistake { .. }
}

test "a mistake says where it is" {
  expect mistake_in("\namount = ?", parse) == "Invalid value (at line 2, column 10)"
  expect mistake_in("[services]", parse) == "services: isn't allowed here"
  expect mistake_in("", parse) == "amount: is needed"
  expect mistake_in("amount = 1\namonut = 2", parse)
    == "amonut: isn't allowed here. Did you mean amount?"
}

test "a byte-order mark is skipped" { expect decode<Sample>("\u{feff}amount = 1").amount == 1 }

test "nesting that would overflow Python's stack is refused" {
  expect mistake_in("amount = {"[".repeat(5000)}", parse)
    == "its tables or arrays are nested too deeply"
}
