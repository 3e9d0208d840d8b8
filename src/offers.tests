fn with_group(take options: List<Offer>) -> Offer {
  Offer { groups: [Group { name: "Group", min: 0, max: 1, options }] }
}

test "each limit is checked, at every level" {
  items = [Offer {}, with_group([with_group([Offer {}, Offer {}, Offer {}])])]
  exact = Limits { max_depth: 2, max_options: 3, max_items_per_dish: 2 }
  expect fit_within(items, exact)
  expect not fit_within(items, Limits { ..exact, max_depth: 1 })
  expect not fit_within(items, Limits { ..exact, max_options: 2 })
  expect not fit_within(items, Limits { ..exact, max_items_per_dish: 1 })
  expect not fit_within([], exact)
}
