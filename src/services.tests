import ./helpers { mistake_in }

const dashly = "[services.dashly]\nmax_depth = 2\nmax_options = 10\nmax_items_per_dish = 4"

test "a service's limits are read" {
  expect parse(dashly).get("dashly")
    == Limits { max_depth: 2, max_options: 10, max_items_per_dish: 4 }
}

test "limits that make no sense are refused" {
  expect mistake_in(dashly.replace("2", "-1"), parse)
    == "services.dashly.max_depth: can't be negative"
  expect mistake_in(dashly.replace("10", "0"), parse)
    == "services.dashly.max_options: has to be at least 1"
  expect mistake_in("[services]", parse) == "services: needs at least one service"
}

test "a service's key can't lead out of the output folder" {
  expect mistake_in(dashly.replace("dashly", `"../up"`), parse)
    == "services.../up: its name has to be made of a-z, 0-9, - and _"
}
