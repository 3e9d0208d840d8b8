[services.deep]
max_depth = 3
max_options = 3
max_items_per_dish = 1

[services.flat]
max_depth = 1
max_options = 3
max_items_per_dish = 12

[services.text]
max_depth = 0
max_options = 1
max_items_per_dish = 3
